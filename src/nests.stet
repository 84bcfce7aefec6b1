// One breeding attempt, and what became of each of its eggs. A record is refused only if it can't
// be true, and never because it's earlier or later than expected.
import json { Json }
import ./days { Day, Span, Wait, earlier_of, later_of }
import ./names { Band, SpeciesName }

// A nest's number in the diary, or an egg's in its nest.
pub type Number = Int where it >= 1

// The lowest free number, so that one that was undone is used again.
pub fn next_number<T>(numbered: Map<Number, T>) -> Number {
  var number: Number = 1
  while numbered.has(number) { number += 1 }
  number
}

pub data Pair { father: Band, mother: Band }

pub fn Pair.has(self, band: Band) -> Bool { @father == band or @mother == band }

pub fn Pair.name(self) -> Text { "{@father} x {@mother}" }

pub fn Pair.rebanded(self, from: Band, to: Band) -> Pair {
  Pair { father: @father.rebanded(from, to), mother: @mother.rebanded(from, to) }
}

pub data Egg { laid: Span, fate: Fate }

// The hen may have sat before the keeper noticed, so this counts from the laying.
pub fn Egg.first_due(self, incubation: Wait) -> Day { @laid.first.plus(incubation.least) }

pub type Fate = incubating(last_seen: Day) | failed(Loss) | hatched(Chick)

// A found chick's hatch days have three forms, which all end on the day of its find:
// - Its saved days, in Entry.found, are those that it had when it was entered. They only count if
//   it's no longer due, as an earlier version's undo could leave it.
// - Its dated days, here, are worked out on each replay from the entries before its find. A new
//   loss or band can't be before them.
// - Its widened days, from windows.widened_days, also allow for what's been learned since. The
//   checks, the reports and the family tree go by those.
// If the keeper gave a chick's days, it's dated by them, and they're never widened.
pub data Chick {
  dated: Span,               // never from before its egg was last seen whole
  found_after: Day? = none,  // if nobody saw it hatch, when its egg was last seen whole
  state: ChickState = :unbanded,
}

// A chick that was found may be older than it seemed, if the incubation turns out to be shorter.
pub fn Chick.widened(self, egg: Egg, incubation: Wait) -> Span {
  last_seen = @found_after else return @dated
  earliest = later_of(egg.first_due(incubation), last_seen)
  Span { first: earlier_of(earliest, @dated.first), last: @dated.last }
}

// Refuses a loss or a band on this day, if the chick wasn't there yet.
pub fn Chick.check_hatched_by(self, day: Day) { check_not_before(day, :hatched, @dated.first) }

// An earlier version's undo could leave a loss or a band on any day since a found chick's egg was
// last seen whole. Those diaries have to open, so only hatch_order.check refuses such a day.
fn Chick.is_excused_in_replay(self, day: Day) -> Bool { @found_after is some(seen) and seen <= day }

pub type ChickState = unbanded | banded(Band) | lost(Loss)

// Whether the egg's records leave this day open for its hatching. For a chick that was found, that
// takes for granted that it didn't hatch sooner than this incubation.
pub spec fn Egg.allows_hatching(self, day: Day, incubation: Wait) -> Bool {
  match @fate {
    :incubating(last_seen) => last_seen <= day
    :failed(_) => false
    :hatched(chick) => chick.dated.first <= day <= chick.dated.last
      or (chick.found_after is some(last_seen)
        and last_seen <= day <= chick.dated.last
        and day.number - @laid.first.number >= incubation.least)
  }
}

pub data Loss { day: Day, why: Text? = none }

pub type Count = Int where 0 <= it <= 30

// What the keeper counted in a nest, without telling its eggs apart.
pub data Visit {
  day: Day,
  eggs: Count,    // whole
  chicks: Count,  // living and unbanded
  lost: Count,    // eggs that are newly missing, or were thrown out

  // Only for a visit that was saved as version 1, which took no new egg to be older than one on
  // record. Dating those earlier would change which of its nest's eggs hatched or were lost.
  follows_newest_egg: Bool = false,
}

pub Visit is Json {
  version = 2

  fn upgrade(take old: VisitV1) -> Visit {
    Visit {
      day: old.day,
      eggs: old.eggs,
      chicks: old.chicks,
      lost: old.lost,
      follows_newest_egg: true,
    }
  }
}

data VisitV1 { day: Day, eggs: Count, chicks: Count, lost: Count }

pub VisitV1 is Json

pub type Nest {
  pub readonly pair: Pair,
  pub readonly species: SpeciesName,
  pub readonly opened: Day,
  pub readonly sitting_since: Day? = none,
  pub readonly closed: Day? = none,
  pub readonly eggs: Map<Number, Egg> = Map(),
  pub readonly visited: List<Day> = [],
  latest_record: Day,
}
  // No egg is left behind in a closed nest.
  claim if @closed is not none {
    every _, egg in @eggs { egg.fate is not :incubating(_) }
  }

  // No egg disappears, and none has two endings.
  claim every method except [reband] { keeps_eggs(old self, self) }

pub spec fn keeps_eggs(before: Nest, after: Nest) -> Bool {
  every number, was in before.eggs {
    after.eggs.get(number) is some(now) and now.laid == was.laid and can_become(was.fate, now.fate)
  }
}

spec fn can_become(was: Fate, now: Fate) -> Bool {
  match was {
    :incubating(_) => true
    :hatched(chick) if chick.state is :unbanded => now is :hatched(later)
      and later == Chick { ..chick, state: later.state }
    else => now == was
  }
}

// Whether the nests are the same, but that one band has replaced another.
pub spec fn only_band_differs(before: Nest, after: Nest, from: Band, to: Band) -> Bool {
  after.pair.father == before.pair.father.rebanded(from, to)
    and after.pair.mother == before.pair.mother.rebanded(from, to)
    and after.species == before.species
    and after.opened == before.opened
    and after.sitting_since == before.sitting_since
    and after.closed == before.closed
    and after.visited == before.visited
    and after.latest_record == before.latest_record
    and every number: Number {
      after.eggs.get(number) == before.eggs.get(number).map(egg => egg.rebanded(from, to))
    }
}

spec fn Egg.rebanded(self, from: Band, to: Band) -> Egg {
  if @fate is :hatched(chick) and chick.state == :banded(from) {
    Egg { ..self, fate: :hatched(Chick { ..chick, state: :banded(to) }) }
  } else {
    self
  }
}

// Whether the egg is as it was, or has gone from incubating to a chick that was found that day.
pub spec fn same_or_found(was: Egg, now: Egg, day: Day) -> Bool {
  now == was
    or (now.laid == was.laid
      and was.fate is :incubating(seen)
      and now.fate is :hatched(chick)
      and chick.state is :unbanded
      and chick.found_after == seen
      and chick.dated.last == day)
}

// Whether the egg was incubating, and has now failed or was seen whole that day.
pub spec fn lost_or_seen(was: Egg, now: Egg, day: Day) -> Bool {
  now.laid == was.laid
    and was.fate is :incubating(_)
    and (now.fate is :failed(_) or now.fate == :incubating(day))
}

pub type NestError =
  | closed
  | no_such_egg(Number)
  | egg_exists(Number)
  | not_incubating(Number)
  | no_chick(Number)
  | already_lost(Number)
  | already_banded(Band)
  | already_sitting(Day)
  | hatched_already(Number, Day)
  | nothing_incubating
  | still_incubating
  | too_early(Milestone, Day)
  | chicks_missing(Int)
  | eggs_missing(Int)
  | chick_not_due

pub table Milestone | description: Str {
  opened            | "the nest was opened"
  sitting           | "the hen started sitting"
  seen_unhatched    | "the egg was last recorded unhatched"
  hatched           | "the chick hatched"
  latest_record     | "the nest's latest record"
}

pub NestError is Shown {
  fn text(self) -> Text {
    match self {
      :closed => "that nest is closed"
      :no_such_egg(egg) => "that nest has no egg {egg}"
      :egg_exists(egg) => "that nest already has an egg {egg}"
      :not_incubating(egg) => "egg {egg} has already hatched or failed"
      :no_chick(egg) => "egg {egg} has no living chick"
      :already_lost(egg) => "egg {egg} is already recorded as a loss"
      :already_banded(band) => "that chick is already in the family tree, as {band}"
      :already_sitting(day) => "the hen has been sitting since {day}"
      :hatched_already(chick, day) => "that's after chick {chick} had hatched ({day})"
      :nothing_incubating => "no incubating egg in that nest had been laid by then"
      :still_incubating => "an egg is still incubating; record its hatching or its loss first"
      :too_early(milestone, day) => "that's before {milestone.description} ({day})"
      :chicks_missing(count) => "that leaves {count.with_noun("chick", "chicks")} missing; "
        + "first record a death with loss, or a banding with band"
      :eggs_missing(count) => "that leaves {count.with_noun("egg", "eggs")} missing; "
        + "count any that are gone or thrown out with --lost"
      :chick_not_due => "a chick wasn't due yet, so first say when it may have hatched, "
        + "with hatch --on FIRST..LAST (after egg, if its egg isn't on record)"
    }
  }
}

pub data Tally { incubating: Int, failed: Int, hatched: Int }

pub fn Nest.new(pair: Pair, species: SpeciesName, opened: Day) -> Nest {
  Nest { pair, species, opened, latest_record: opened }
}

pub spec fn Nest.spec_incubating(self) -> Int {
  @eggs.values().count(egg => egg.fate is :incubating(_))
}

pub spec fn Nest.spec_failed(self) -> Int { @eggs.values().count(egg => egg.fate is :failed(_)) }

pub fn Nest.tally(self) -> Tally {
  claim result.incubating + result.failed + result.hatched == @eggs.size
  claim result.incubating == @spec_incubating()
  claim result.failed == @spec_failed()
  claim result.hatched == @eggs.values().count(egg => egg.fate is :hatched(_))

  var tally = Tally { incubating: 0, failed: 0, hatched: 0 }
  for egg in @eggs.values() {
    match egg.fate {
      :incubating(_) => tally.incubating += 1
      :failed(_) => tally.failed += 1
      :hatched(_) => tally.hatched += 1
    }
  }

  tally
}

// This stays apart from the code below, so that one slip can't change both.
pub spec fn Nest.spec_unbanded_chicks(self) -> Int {
  @eggs.values().count(egg => egg.fate is :hatched(Chick { state: :unbanded, .. }))
}

pub fn Nest.unbanded_chicks(self) -> Int {
  claim result == @spec_unbanded_chicks()

  @eggs.values().count(egg => egg.fate is :hatched(chick) and chick.state is :unbanded)
}

// The numbers of the incubating eggs, with the oldest first.
pub fn Nest.incubating_by_age(self) -> List<Number> {
  claim every listed in result {
    @eggs.get(listed) is some(egg) and egg.fate is :incubating(_)
  }

  @eggs
    .filter_map((number, egg) => {
      if egg.fate is :incubating(_) { some((egg.laid.first, number)) } else { none }
    })
    .sorted()
    .map(((_, number)) => number)
}

pub fn Nest.egg(self, number: Number) -> read Egg {
  @eggs.get(number) else fail NestError.no_such_egg(number)
}

pub spec fn Nest.band_on(self, number: Number) -> Band? {
  :hatched(Chick { state: :banded(band), .. }) = (try @eggs.get(number)).fate else return none
  band
}

pub fn Nest.lay(edit self, number: Number, laid: Span) {
  claim if succeeds {
    @eggs.get(number) == Egg { laid, fate: :incubating(laid.first) }
  }

  @check_open(laid.first)
  if @eggs.has(number) { fail NestError.egg_exists(number) }
  @eggs[number] = Egg { laid, fate: :incubating(laid.first) }
  @note(laid.last)
}

pub fn Nest.start_sitting(edit self, day: Day) {
  @check_open(day)
  if @sitting_since is some(since) { fail NestError.already_sitting(since) }
  @sitting_since = day
  @note(day)
}

// The keeper looked, and none of the incubating eggs had hatched yet.
pub fn Nest.see_unhatched(edit self, day: Day) {
  claim every any_egg: Number { @band_on(any_egg) == (old self).band_on(any_egg) }
  claim every kept, was in old @eggs {
    @eggs.get(kept) is some(now)
      and (now.fate == was.fate or (was.fate is :incubating(_) and now.fate == :incubating(day)))
  }

  claim @spec_incubating() == (old self).spec_incubating()
    and @spec_failed() == (old self).spec_failed()
    and @spec_unbanded_chicks() == (old self).spec_unbanded_chicks()

  if not @eggs.any((_, egg) => egg.fate is :incubating(_) and egg.laid.first <= day) {
    fail NestError.nothing_incubating
  }

  for number in @eggs.keys() {
    egg = @egg(number)
    if egg.fate is :incubating(seen) and seen < day {
      @eggs[number] = Egg { ..egg, fate: :incubating(day) }
    }
  }

  @note(day)
}

pub fn Nest.hatch(edit self, number: Number, days: Span, was_found: Bool = false) {
  // A hatching is refused only if it can't be true.
  claim succeeds
    == ((old @eggs).get(number) is some(was)
      and was.fate is :incubating(whole)
      and whole <= days.last)

  // It changes no other egg, and drops only the days before this one was last seen whole.
  claim every other: Number {
    if fails or other != number { @eggs.get(other) == (old @eggs).get(other) }
  }

  claim if succeeds {
    (old @eggs).get(number) is some(Egg { laid, fate: :incubating(whole) })
      and @eggs.get(number) is some(now)
      and now.laid == laid
      and now.fate is :hatched(chick)
      and chick.state is :unbanded
      and chick.dated.first == later_of(days.first, whole)
      and chick.dated.last == days.last
      and chick.found_after == if was_found { some(whole) } else { none }
  }

  egg = @egg(number)
  :incubating(seen) = egg.fate else fail NestError.not_incubating(number)
  check_not_before(days.last, :seen_unhatched, seen)

  // An egg that was whole in the morning can still hatch that day.
  dated = Span { first: later_of(days.first, seen), last: days.last }
  found_after = if was_found { some(seen) } else { none }
  @eggs[number] = Egg { ..egg, fate: :hatched(Chick { dated, found_after }) }
  @note(days.last)
}

// An egg that's lost has failed. A chick that's lost still counts as a hatched egg.
pub fn Nest.lose(edit self, number: Number, loss: Loss) {
  egg = @egg(number)
  fate: Fate = match egg.fate {
    :incubating(seen) => {
      check_not_before(loss.day, :seen_unhatched, seen)
      :failed(loss)
    }
    :failed(_) | :hatched(Chick { state: :lost(_), .. }) => fail NestError.already_lost(number)
    :hatched(_) => :hatched(Chick { ..@unbanded_chick(number, loss.day), state: :lost(loss) })
  }

  @eggs[number] = Egg { ..egg, fate }
  @note(loss.day)
}

pub fn Nest.band(edit self, number: Number, band: Band, day: Day) {
  claim every other: Number {
    if fails or other != number { @eggs.get(other) == (old @eggs).get(other) }
  }

  chick = Chick { ..@unbanded_chick(number, day), state: :banded(band) }
  @eggs[number] = Egg { ..@egg(number), fate: :hatched(chick) }
  @note(day)
}

// The bird may be one of the pair, or a chick that was banded here.
pub fn Nest.reband(edit self, from: Band, to: Band) {
  claim only_band_differs(old self, self, from, to)

  if @pair.has(from) { @pair = @pair.rebanded(from, to) }
  for _, edit egg in @eggs {
    if edit egg.fate is :hatched(chick) and chick.state is :banded(worn) and worn == from {
      chick.state = :banded(to)
    }
  }
}

// Fails unless the egg's chick can be lost or banded on this day.
pub fn Nest.unbanded_chick(self, number: Number, day: Day) -> Chick {
  :hatched(chick) = @egg(number).fate else fail NestError.no_chick(number)
  match chick.state {
    :unbanded => if not chick.is_excused_in_replay(day) { chick.check_hatched_by(day) }
    :banded(band) => fail NestError.already_banded(band)
    :lost(_) => fail NestError.no_chick(number)
  }

  chick
}

// Checks a visit's counts, and adds an egg for each one that's more than the nest had.
pub fn Nest.begin_visit(edit self, visit: Visit) {
  claim every kept, was in old @eggs { @eggs.get(kept) == was }
  claim every any_egg: Number { @band_on(any_egg) == (old self).band_on(any_egg) }
  claim @spec_failed() == (old self).spec_failed()
  claim if succeeds {
    @spec_unbanded_chicks() <= visit.chicks
      and @spec_incubating() + @spec_unbanded_chicks() == visit.eggs + visit.chicks + visit.lost
  }

  // A new egg may have been laid on any day since the nest was last counted.
  claim every added, now in @eggs {
    if not (old @eggs).has(added) and not visit.follows_newest_egg {
      now.laid.first == (@visited.last() else @opened) and now.laid.last == visit.day
    }
  }

  if @closed is not none { fail NestError.closed }
  check_not_before(visit.day, :latest_record, @latest_record)

  chicks = @unbanded_chicks()
  if visit.chicks < chicks { fail NestError.chicks_missing(chicks - visit.chicks) }
  new_eggs = visit.eggs + visit.chicks + visit.lost - @tally().incubating - chicks
  if new_eggs < 0 { fail NestError.eggs_missing(-new_eggs) }

  var first = @visited.last() else @opened
  if visit.follows_newest_egg {
    for _, egg in @eggs { first = later_of(first, egg.laid.first) }
  }

  for _ in 0..new_eggs { @lay(next_number(@eggs), Span { first, last: visit.day }) }
}

// Once the visit's chicks have hatched, the newest eggs are the lost ones, and the rest are whole.
pub fn Nest.end_visit(edit self, visit: Visit) {
  claim every any_egg: Number { @band_on(any_egg) == (old self).band_on(any_egg) }
  claim every kept, was in old @eggs {
    @eggs.get(kept) is some(now) and (now == was or lost_or_seen(was, now, visit.day))
  }

  claim if succeeds {
    @visited.has(visit.day)
      and @spec_incubating() == (old self).spec_incubating() - visit.lost
      and @spec_failed() == (old self).spec_failed() + visit.lost
      and @spec_unbanded_chicks() == (old self).spec_unbanded_chicks()
  }

  for lost in 0..visit.lost {
    invariant @spec_incubating() == (old self).spec_incubating() - lost
      and @spec_failed() == (old self).spec_failed() + lost
      and @spec_unbanded_chicks() == (old self).spec_unbanded_chicks()

    newest = @incubating_by_age().last() else panic("the visit began with an egg for each loss")
    @lose(newest, Loss { day: visit.day })
  }

  if visit.eggs > 0 { @see_unhatched(visit.day) }
  @visited.push(visit.day)
  @note(visit.day)
}

pub fn Nest.close(edit self, day: Day) {
  @check_open(day)
  if @eggs.any((_, egg) => egg.fate is :incubating(_)) { fail NestError.still_incubating }
  check_not_before(day, :latest_record, @latest_record)
  @closed = day
}

fn Nest.note(edit self, day: Day) { @latest_record = later_of(@latest_record, day) }

fn Nest.check_open(self, day: Day) {
  if @closed is not none { fail NestError.closed }
  check_not_before(day, :opened, @opened)
}

fn check_not_before(day: Day, milestone: Milestone, reached: Day) {
  if day < reached { fail NestError.too_early(milestone, reached) }
}
