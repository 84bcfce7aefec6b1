// What the diary's entries add up to: its species, its nests and its family tree.
import ./days { Day, Span, Wait, later_of }
import ./entries { EggId, Entry, Limit, Timings }
import ./family { Facts, Family, FamilyError }
import ./names { Band, SpeciesName }
import ./nests {
  Chick, Egg, Fate, Nest, NestError, Number, Pair, Visit, keeps_eggs, lost_or_seen,
  only_band_differs, same_or_found,
}
import ./windows { FoundEarly }

const first_cousins: Limit = 12.5

pub type Diary {
  pub readonly species: Map<SpeciesName, Timings> = Map(),
  pub readonly limit: Limit = first_cousins,
  pub readonly family: Family,
  pub readonly nests: Map<Number, Nest> = Map(),

  // Each find looks at its pair's nests, and a replay would be slow if it had to search for them.
  pub readonly nests_by_pair: Map<Pair, List<Number>> = Map(),

  // The eggs whose saved finds aren't due by the entries that stand before them.
  pub readonly found_early: Set<EggId> = Set(),
}
  // Each nest is listed under its pair.
  claim every number, nest in @nests {
    @nests_by_pair.get(nest.pair) is some(listed) and listed.has(number)
  }

  // A nest's pair go by the bands that they wear.
  claim every _, nest in @nests {
    @family.birds.has(nest.pair.father) and @family.birds.has(nest.pair.mother)
  }

  // Every banded chick is in the family tree.
  claim every id: EggId {
    if band_on(@nests, id) is some(band) { @family.birds.has(band) }
  }

  // No two chicks wear the same band.
  claim every one: EggId, other: EggId {
    if band_on(@nests, one) is some(band) and band_on(@nests, other) == band { one == other }
  }

spec fn band_on(all: Map<Number, Nest>, id: EggId) -> Band? {
  (try all.get(id.nest)).band_on(id.egg)
}

spec fn egg_at(all: Map<Number, Nest>, id: EggId) -> Egg? {
  (try all.get(id.nest)).eggs.get(id.egg)
}

spec fn facts_of(family: Family, band: Band) -> Facts {
  family.birds.get(band)?.facts else Facts {}
}

spec fn awaits_band(all: Map<Number, Nest>, id: EggId) -> Bool {
  egg_at(all, id) is some(egg) and egg.fate is :hatched(chick) and chick.state is :unbanded
}

// Whether the entry fits with this egg's really hatching on this day. A visit names no egg, so it's
// judged by what it made of this one.
spec fn is_truthful(
  entry: Entry,
  id: EggId,
  egg: Egg,
  became: Fate,
  day: Day,
  incubation: Wait,
) -> Bool {
  match entry {
    :visit(nest, visit) if nest == id.nest and egg.fate is :incubating(_) => match became {
      :incubating(_) => visit.day <= day
      :hatched(_) => day <= visit.day and day.number - egg.laid.first.number >= incubation.least
      :failed(_) => false
    }
    :unhatched(nest, seen) if nest == id.nest and egg.fate is :incubating(_) => seen <= day
    :hatch(named, days) if named == id => days.first <= day <= days.last
    :found(named, days) if named == id =>
      day <= days.last and day.number - egg.laid.first.number >= incubation.least
    :loss(named, _) if named == id => egg.fate is :hatched(_)
    else => true
  }
}

// Whether the diary has what the entry recorded, as far as no later entry may replace that.
pub spec fn Diary.shows(self, entry: Entry) -> Bool {
  match entry {
    :species(name, _) => @species.has(name)
    :bird(band, species, _) =>
      @family.birds.get(@family.band_now(band)) is some(bird) and bird.species == species
    :gone(band, day) => @family.birds.get(@family.band_now(band)) is some(bird) and bird.gone == day
    :nest(number, pair, day) => @nests.get(number) is some(nest)
      and nest.pair.father == @family.band_now(pair.father)
      and nest.pair.mother == @family.band_now(pair.mother)
      and nest.opened == day
    :egg(id, laid) => egg_at(@nests, id) is some(egg) and egg.laid == laid
    :sitting(number, day) => @nests.get(number) is some(nest) and nest.sitting_since == day
    :hatch(id, days) | :found(id, days) => egg_at(@nests, id)
        is some(Egg { fate: :hatched(chick), .. })
      and chick.dated.last == days.last
    :loss(id, loss) => egg_at(@nests, id) is some(egg)
      and egg.fate is :failed(noted) | :hatched(Chick { state: :lost(noted), .. })
      and noted == loss
    :band(id, band, _) => band_on(@nests, id) == @family.band_now(band)
    :close(number, day) => @nests.get(number) is some(nest) and nest.closed == day
    :visit(number, visit) => @nests.get(number) is some(nest) and nest.visited.has(visit.day)
    :reband(from, to, _) => @family.replaced.get(from) == @family.band_now(to)
    :limit(_) | :update(_, _) | :unhatched(_, _) => true
  }
}

pub type DiaryError = no_such_species(SpeciesName) | no_such_nest(Number) | nest_exists(Number)

pub DiaryError is Shown {
  fn text(self) -> Text {
    match self {
      :no_such_species(name) => "there's no species {name}; add it with the species command"
      :no_such_nest(number) => "there's no nest {number}"
      :nest_exists(number) => "there's already a nest {number}"
    }
  }
}

pub fn Diary.new() -> Diary { Diary { family: Family.new() } }

pub fn Diary.nest(self, number: Number) -> read Nest {
  @nests.get(number) else fail DiaryError.no_such_nest(number)
}

pub fn Diary.check_species(self, name: SpeciesName) {
  if not @species.has(name) { fail DiaryError.no_such_species(name) }
}

// Looks up the species of a recorded bird or nest.
pub fn Diary.timings(self, name: SpeciesName) -> Timings {
  @species.get(name) else panic("a species is recorded before its birds")
}

pub fn Diary.apply(edit self, entry: Entry) {
  // No entry loses a nest or any of its eggs.
  claim every kept, was in old @nests {
    @nests.get(kept) is some(now)
      and if succeeds and entry is :reband(was_worn, new, _) {
        only_band_differs(was, now, was_worn, new)
      } else {
        keeps_eggs(was, now)
      }
  }

  // A reband changes nothing but the band, and no other entry replaces one.
  claim if succeeds and entry is :reband(was_worn, new, _) {
    is_rebanded(old self, self, was_worn, new)
  } else {
    identical(@family.replaced, old @family.replaced)
  }

  // No entry is accepted that names a band that was replaced.
  claim every retired, _ in old @family.replaced {
    if entry.names(retired) { fails }
  }

  // An accepted entry takes effect, and no later one takes that away.
  claim if succeeds { @shows(entry) }
  claim every earlier: Entry {
    if (old self).shows(earlier) { @shows(earlier) }
  }

  // A bird has the parents that the keeper gave, or those of its nest, and none is ever guessed.
  claim if succeeds and entry is :bird(new, _, given) { facts_of(@family, new) == given }
  claim if succeeds and entry is :band(chick, new, _) {
    @nests.get(chick.nest) is some(home)
      and facts_of(@family, new).father == home.pair.father
      and facts_of(@family, new).mother == home.pair.mother
  }

  claim if succeeds and entry is :update(named, given) {
    facts_of(@family, named).father == (given.father else facts_of(old @family, named).father)
      and facts_of(@family, named).mother == (given.mother else facts_of(old @family, named).mother)
  }

  claim every any_band: Band {
    if facts_of(@family, any_band) != facts_of(old @family, any_band) {
      (entry is :bird(named, _, _) | :band(_, named, _) | :update(named, _) and named == any_band)
        or (succeeds and entry is :reband(_, _, _))
    }
  }

  // The limit and the timings are the keeper's latest.
  claim @limit == if entry is :limit(chosen) { chosen } else { old @limit }
  claim every any_name: SpeciesName {
    @species.get(any_name)
      == if entry is :species(named, given) and named == any_name {
        some(given)
      } else {
        (old @species).get(any_name)
      }
  }

  // A new egg may hatch on any day from its laying, and no truthful entry rules out the real one.
  claim if succeeds and entry is :egg(new, days) {
    egg_at(@nests, new) == Egg { laid: days, fate: :incubating(days.first) }
  }

  claim every one: EggId, real: Day, incubation: Wait {
    if egg_at(old @nests, one) is some(was) and was.allows_hatching(real, incubation) {
      egg_at(@nests, one) is some(now)
        and (now.allows_hatching(real, incubation)
          or not is_truthful(entry, one, was, now.fate, real, incubation))
    }
  }

  // A hatching gives a chick that waits for a band, until its own banding or loss is entered.
  claim if succeeds and entry is :hatch(new, _) | :found(new, _) { awaits_band(@nests, new) }
  claim every one: EggId {
    if awaits_band(old @nests, one) and not awaits_band(@nests, one) {
      entry is :band(named, _, _) | :loss(named, _) and named == one
    }
  }

  // After a visit, the nest has just what was counted, and only the lost eggs have failed.
  claim if succeeds and entry is :visit(visited, counted) {
    (old @nests).get(visited) is some(was)
      and @nests.get(visited) is some(now)
      and now.spec_incubating() == counted.eggs
      and now.spec_unbanded_chicks() == counted.chicks
      and now.spec_failed() == was.spec_failed() + counted.lost
  }

  match entry {
    :species(name, timings) => @species[name] = timings
    :limit(limit) => @limit = limit
    :bird(band, species, facts) => {
      @check_species(species)
      @family.add(band, species, facts)
    }
    :update(band, facts) => @update_bird(band, facts)
    :gone(band, day) => @family.mark_gone(band, day)
    :nest(number, pair, day) => @open_nest(number, pair, day)
    :egg(id, laid) => @change_nest(id.nest, nest => nest.lay(id.egg, laid))
    :sitting(number, day) => @change_nest(number, nest => nest.start_sitting(day))
    :unhatched(number, day) => @change_nest(number, nest => nest.see_unhatched(day))
    :hatch(id, days) => @change_nest(id.nest, nest => nest.hatch(id.egg, days))
    :found(id, days) => @enter_find(id, days)
    :loss(id, loss) => @change_nest(id.nest, nest => nest.lose(id.egg, loss))
    :band(id, band, day) => @band_chick(id, band, day)
    :close(number, day) => @change_nest(number, nest => nest.close(day))
    :visit(number, visit) => @visit_nest(number, visit)
    :reband(from, to, _) => @reband(from, to)
  }
}

fn Diary.update_bird(edit self, band: Band, news: Facts) {
  if @family.bird(band).is_resexed_by(news) and @nests.any((_, nest) => nest.pair.has(band)) {
    fail FamilyError.has_bred(band)
  }

  @family.update(band, news)
}

// Whether the diaries have the same birds and nests, but that one band has replaced another.
pub spec fn is_rebanded(before: Diary, after: Diary, from: Band, to: Band) -> Bool {
  before.family.birds.has(from)
    and not before.family.birds.has(to)
    and after.family.birds.has(to)
    and not after.family.birds.has(from)
    and (every band, was in before.family.birds {
      after.family.birds.get(band.rebanded(from, to)) == was.rebanded(from, to)
    })
    and (every band, _ in after.family.birds { before.family.birds.has(band.rebanded(to, from)) })
    and (every number, was in before.nests {
      after.nests.get(number) is some(now) and only_band_differs(was, now, from, to)
    })
    and every number, _ in after.nests { before.nests.has(number) }
}

fn Diary.reband(edit self, from: Band, to: Band) {
  claim if succeeds { is_rebanded(old self, self, from, to) } else { identical(self, old self) }
  claim every earlier: Entry {
    if (old self).shows(earlier) { @shows(earlier) }
  }

  @family.reband(from, to)
  for number, edit nest in @nests {
    invariant every kept, _ in @nests { (old @nests).has(kept) }
    invariant every kept, was in old @nests {
      @nests.get(kept) is some(now)
        and if _rest.has(kept) {
          identical(now, was)
        } else {
          only_band_differs(was, now, from, to)
        }
    }

    invariant every kept, now in @nests {
      now.pair.has(from) or (@nests_by_pair.get(now.pair) is some(listed) and listed.has(kept))
    }

    if nest.pair.has(from) {
      @nests_by_pair.swap_remove(nest.pair)
      @nests_by_pair.get_or_insert(nest.pair.rebanded(from, to), []).push(number)
    }

    nest.reband(from, to)
  }
}

fn Diary.change_nest<E>(edit self, number: Number, change: fn(edit Nest) fails E) {
  edit nest = @nests.get(number) else fail DiaryError.no_such_nest(number)
  change(edit nest)
}

fn Diary.open_nest(edit self, number: Number, pair: Pair, day: Day) {
  if @nests.has(number) { fail DiaryError.nest_exists(number) }
  species = @family.bird(pair.father).species
  @family.check_parent(pair.father, :male, species)
  @family.check_parent(pair.mother, :female, species)
  for band in [pair.father, pair.mother] {
    if @family.bird(band).gone is some(gone) and gone < day { fail FamilyError.gone(band, gone) }
  }

  @nests[number] = Nest.new(pair, species, day)
  @nests_by_pair.get_or_insert(pair, []).push(number)
}

// A find is dated on each replay, as a visit's are, so that it owes nothing to an undone entry.
fn Diary.enter_find(edit self, id: EggId, saved: Span) {
  // The chick has every day since its egg was both due and last seen whole, and no other. It only
  // goes by its saved days if it wasn't due.
  claim if succeeds {
    (old @nests).get(id.nest) is some(home)
      and home.eggs.get(id.egg) is some(Egg { laid, fate: :incubating(whole) })
      and egg_at(@nests, id) is some(Egg { fate: :hatched(chick), .. })
      and {
        due = laid.first.plus(windows.timing(old self, home).possible.least)
        if due <= saved.last {
          chick.dated.first == later_of(due, whole) and @found_early == old @found_early
        } else {
          chick.dated.first == later_of(saved.first, whole) and @found_early.has(id)
        }
      }
  }

  days = windows.days_until_found(self, id, saved.last) catch FoundEarly(_) {
    @found_early.add(id)
    saved
  }

  @change_nest(id.nest, nest => nest.hatch(id.egg, days, was_found: true))
}

// Whether the nests are the same, but for one's eggs and visits.
spec fn only_eggs_differ(
  before: Map<Number, Nest>,
  after: Map<Number, Nest>,
  number: Number,
) -> Bool {
  every kept, was in before {
    after.get(kept) is some(now)
      and if kept == number {
        now.pair == was.pair
          and now.opened == was.opened
          and now.sitting_since == was.sitting_since
          and now.closed == was.closed
          and every day in was.visited { now.visited.has(day) }
      } else {
        identical(now, was)
      }
  }
}

// Which eggs the counts stand for is worked out on each replay, so that a visit takes over the eggs
// and chicks of an earlier one that's undone.
fn Diary.visit_nest(edit self, number: Number, visit: Visit) {
  claim only_eggs_differ(old @nests, @nests, number)

  // The next claim covers this one, but Diary.apply's proof needs a long search without it.
  claim every kept, was in old @nests { @nests.get(kept) is some(now) and keeps_eggs(was, now) }

  // An egg is as it was, unless this visit found its chick, lost it or saw it whole.
  claim every one: EggId {
    if egg_at(old @nests, one) is some(was) {
      egg_at(@nests, one) is some(now)
        and (now == was
          or (one.nest == number
            and (same_or_found(was, now, visit.day) or lost_or_seen(was, now, visit.day))))
    }
  }

  claim every earlier: Entry {
    if (old self).shows(earlier) { @shows(earlier) }
  }

  claim if succeeds {
    (old @nests).get(number) is some(before)
      and @nests.get(number) is some(after)
      and after.visited.has(visit.day)
      and after.spec_incubating() == visit.eggs
      and after.spec_unbanded_chicks() == visit.chicks
      and after.spec_failed() == before.spec_failed() + visit.lost
  }

  @change_nest(number, nest => nest.begin_visit(visit))

  // One find can show that the nest is early, and so make the next egg due.
  for chicks in @nest(number).unbanded_chicks()..visit.chicks {
    invariant only_eggs_differ(old @nests, @nests, number)
    invariant (old @nests).get(number) is some(before)
      and @nests.get(number) is some(after)
      and after.spec_unbanded_chicks() == chicks
      and after.spec_incubating() + chicks == visit.eggs + visit.chicks + visit.lost
      and after.spec_failed() == before.spec_failed()
      and every kept, was in before.eggs {
        after.eggs.get(kept) is some(now) and same_or_found(was, now, visit.day)
      }

    @find_chick(number, visit.day)
  }

  @change_nest(number, nest => nest.end_visit(visit))
}

fn Diary.find_chick(edit self, number: Number, day: Day) {
  claim only_eggs_differ(old @nests, @nests, number)
  claim if (old @nests).get(number) is some(before) and @nests.get(number) is some(after) {
    every kept, was in before.eggs {
      after.eggs.get(kept) is some(now) and same_or_found(was, now, day)
    }
  }

  claim if succeeds {
    (old @nests).get(number) is some(before)
      and @nests.get(number) is some(after)
      and after.spec_incubating() == before.spec_incubating() - 1
      and after.spec_unbanded_chicks() == before.spec_unbanded_chicks() + 1
      and after.spec_failed() == before.spec_failed()
  }

  oldest = @nest(number).incubating_by_age().first()
    else panic("the visit began with an egg for each new chick")
  days = windows.days_until_found(
    self,
    EggId { nest: number, egg: oldest },
    day,
  ) catch FoundEarly(_) {
    fail NestError.chick_not_due
  }

  @change_nest(number, nest => nest.hatch(oldest, days, was_found: true))
}

fn Diary.band_chick(edit self, id: EggId, band: Band, day: Day) {
  // A chick only gets a band that no bird has had, and joins the tree under its nest's pair.
  claim if succeeds { not (old @family.birds).has(band) }
  claim if succeeds {
    @family.birds.get(band) is some(bird)
      and @nests.get(id.nest) is some(home)
      and bird.facts.father == home.pair.father
      and bird.facts.mother == home.pair.mother
  }

  claim every other: EggId {
    if other != id { egg_at(@nests, other) == egg_at(old @nests, other) }
  }

  before = @nest(id.nest)
  egg = before.egg(id.egg)
  chick = before.unbanded_chick(id.egg, day)
  hatched = windows.widened_days(self, before, egg, chick)

  edit nest = @nests.get(id.nest) else fail DiaryError.no_such_nest(id.nest)
  facts = Facts { hatched, father: nest.pair.father, mother: nest.pair.mother }
  @family.add(band, nest.species, facts)
  nest.band(id.egg, band, day)
}
