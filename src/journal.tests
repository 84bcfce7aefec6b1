import ./days { Span, Wait }
import ./entries { EggId, Timings }
import ./family { Facts }
import ./fixtures {
  band, between, day, egg_id, first_entries, on, pair, shama, shama_timings, species_name,
}
import ./nests { Chick, Egg, Loss, Nest, Visit }
import ./windows

// A journal with the first entries, and then these.
fn journal_of(entries: [Entry]) -> Journal {
  var journal = Journal.new()
  for entry in first_entries() + entries { _ = journal.add(day(15), _ => entry) }
  journal
}

fn journal_with_two_eggs() -> Journal {
  journal_of([
    :nest(1, pair("M", "F"), day(0)),
    :egg(EggId { nest: 1, egg: 1 }, on(1)),
    :egg(EggId { nest: 1, egg: 2 }, on(2)),
    :hatch(EggId { nest: 1, egg: 2 }, on(15)),
  ])
}

fn two_empty_nests() -> Journal {
  journal_of([:nest(1, pair("M", "F"), day(0)), :nest(2, pair("M", "F"), day(0))])
}

const four_eggs = [egg_id(1, 1), egg_id(1, 2), egg_id(2, 1), egg_id(2, 2)]

fn two_clutches() -> Journal {
  var journal = two_empty_nests()
  for id in four_eggs { expect journal.accepts(:egg(id, on(0))) }
  journal
}

fn Journal.accepts(edit self, entry: Entry) -> Bool {
  _ = @add(day(999), _ => entry) catch _ { return false }
  true
}

// Enters it as its command does, which works out a find's days from the diary.
fn Journal.accepts_typed(edit self, entry: Entry) -> Bool {
  :found(id, days) = entry else return @accepts(entry)
  due = windows.days_until_found(@replay(), id, days.last) catch _ { return false }
  @accepts(:found(id, due))
}

// The diary of a keeper who never typed this line, or none if a later one is then refused.
fn Journal.retyped_without(self, at: Size) -> Diary? {
  var without = Journal { lines: copy @lines[..at] }
  for later in @lines[at + 1..] {
    if not without.accepts_typed(later.entry) { return none }
  }

  without.replay()
}

test "an entry can't be about tomorrow" {
  var journal = journal_with_two_eggs()
  expect journal.add(day(15), _ => :unhatched(1, day(16))) fails JournalError.in_future(_)
}

test "undoing one egg leaves the other its number" {
  var journal = journal_with_two_eggs()
  expect journal.undo(5).diary.nest(1).eggs.keys() == [2]
  expect journal.undo(5) fails JournalError.already_undone(5)
  expect journal.undo(8) fails JournalError.no_such_entry(8)
}

test "an entry can't be undone while a later one depends on it" {
  var journal = journal_with_two_eggs()
  expect journal.undo(2) fails JournalError.needed_by(4)
  expect journal.undo(6) fails JournalError.needed_by(7)
  _ = journal.undo(7)
  _ = journal.undo(6)
}

test "a file that was edited to use a band twice is damaged" {
  edited = json.encode(journal_with_two_eggs()).replace(`"F"`, `"m"`)
  var journal = json.decode_saved<Journal>(edited)
  expect journal.replay() fails BadEntry { number: 3, .. }
  expect journal.undo(7) fails BadEntry { number: 3, .. }
}

// These files stand for keepers' diaries, so they mustn't be rewritten to suit a new rule or
// layout.
const saved_season: [u8] = embed "samples/season.json"
const saved_visits: [u8] = embed "samples/visits.json"

test "a diary from before visits and rebands is read, replayed and saved without loss" {
  journal = json.decode_saved<Journal>(saved_season)
  expect journal.lines.map(line => line.entry) == [
    :species(shama(), shama_timings),
    :limit(6.2501),
    :bird(band("M"), shama(), Facts { sex: :male }),
    :bird(band("F"), shama(), Facts {}),
    :update(band("F"), Facts { sex: :female, hatched: between(-400, -390), father: band("M") }),
    :nest(1, pair("M", "F"), day(0)),
    :egg(egg_id(1, 1), between(0, 1)),
    :egg(egg_id(1, 2), on(2)),
    :sitting(1, day(2)),
    :unhatched(1, day(12)),
    :found(egg_id(1, 1), between(11, 13)),
    :hatch(egg_id(1, 2), on(14)),
    :loss(egg_id(1, 2), Loss { day: day(15), why: `fell — "jatuh"` }),
    :band(egg_id(1, 1), band("C"), day(19)),
    :close(1, day(40)),
    :gone(band("M"), day(41)),
  ]
  expect journal.lines.find_where(line => line.is_undone) == 15
  expect journal.replay().family.bird(band("C")).facts.hatched == between(12, 13)
  expect json.decode_saved<Journal>(json.encode(journal)) == journal
}

test "a diary with both versions of visit and a reband is read, replayed and saved without loss" {
  journal = json.decode_saved<Journal>(saved_visits)
  expect journal.lines.map(line => line.entry)
    == first_entries() + [
      :nest(1, pair("M", "F"), day(0)),
      :visit(1, Visit { day: day(3), eggs: 3, chicks: 0, lost: 0, follows_newest_egg: true }),
      :visit(1, Visit { day: day(13), eggs: 1, chicks: 1, lost: 1 }),
      :reband(band("M"), band("N"), day(14)),
      :band(egg_id(1, 1), band("C"), day(18)),
    ]
  expect journal.replay().family.bird(band("C")).facts
    == Facts { hatched: between(11, 13), father: band("N"), mother: band("F") }
  expect json.decode_saved<Journal>(json.encode(journal)) == journal
}

test "a visit is saved as its date, its counts and how it dates new eggs" {
  saved = `{"lines":[{"entry":{"visit":[1,{"stet_version":2,"day":"1970-01-03","eggs":3,"chicks":2,`
    + `"lost":1,"follows_newest_egg":false}]},"is_undone":false}]}`
  journal = json.decode_saved<Journal>(saved)
  expect journal.lines[0].entry == :visit(1, Visit { day: day(2), eggs: 3, chicks: 2, lost: 1 })
  expect json.encode(journal) == saved
}

test "a visit that was saved as version 1 keeps its meaning when it's saved again" {
  saved = `{"lines":[{"entry":{"visit":[1,{"day":"1970-01-03","eggs":3,"chicks":2,"lost":1}]},`
    + `"is_undone":false}]}`
  journal = json.decode_saved<Journal>(saved)
  expect journal.lines[0].entry
    == :visit(1, Visit { day: day(2), eggs: 3, chicks: 2, lost: 1, follows_newest_egg: true })
  expect json.decode_saved<Journal>(json.encode(journal)) == journal
}

test "a reband is saved as its old band, its new one and its date" {
  saved = `{"lines":[{"entry":{"reband":["M","N","1970-01-03"]},"is_undone":false}]}`
  journal = json.decode_saved<Journal>(saved)
  expect journal.lines[0].entry == :reband(band("M"), band("N"), day(2))
  expect json.encode(journal) == saved
}

test "a species that was saved with a no-break space in its name keeps its birds" {
  saved = json.encode(journal_with_two_eggs()).replace("shama", "murai\u{a0}batu")
  diary = json.decode_saved<Journal>(saved).replay()
  expect diary.species.keys() == [species_name("murai-batu")]
  expect diary.family.bird(band("M")).species == species_name("murai-batu")
}

// The tests below draw a nest's entries from these.
type Record =
  | lay(days_ago: Gap)
  | sit
  | look
  | hatch(egg: Few, doubt: Gap)
  | find(egg: Few)
  | lose(egg: Few)
  | band(egg: Few)
  | count(Counting)
  | set_incubation(least: LateDay)

// A visit's counts are drawn as changes to what its nest has, so that most are accepted.
data Counting { more_eggs: Slip, more_chicks: Slip, lost: UpToTwo, is_version_1: Bool }

// With so few nests and eggs, random records often name the same one.
type Few = Int where 1 <= it <= 2
type Gap = Int where 0 <= it <= 6
type UpToTwo = Int where 0 <= it <= 2
type Slip = Int where -1 <= it <= 2
type LateDay = Int where 9 <= it <= 14  // around when the two clutches are first due

fn Record.entry(self, diary: Diary, nest: Number, date: Int) -> Entry {
  match self {
    :lay(days_ago) => :egg(egg_id(nest, diary.nest(nest).eggs.size + 1), on(date - days_ago))
    :sit => :sitting(nest, day(date))
    :look => :unhatched(nest, day(date))
    :hatch(egg, doubt) => :hatch(egg_id(nest, egg), between(date - doubt, date))
    :find(egg) => :found(egg_id(nest, egg), on(date))
    :lose(egg) => :loss(egg_id(nest, egg), Loss { day: day(date) })
    :band(egg) => :band(egg_id(nest, egg), band("C{nest}{egg}"), day(date))
    :count(counting) => :visit(nest, counting.visit(diary.nest(nest), date))
    :set_incubation(least) =>
      :species(shama(), Timings { ..shama_timings, incubation: Wait { least, most: 15 } })
  }
}

fn Counting.visit(self, nest: Nest, date: Int) -> Visit {
  chicks = nest.eggs.count((_, egg) => egg.fate is :hatched(Chick { state: :unbanded, .. }))
  Visit {
    day: day(date),
    eggs: (nest.tally().incubating + @more_eggs - @more_chicks - @lost).clamp(0, 30),
    chicks: (chicks + @more_chicks).clamp(0, 30),
    lost: @lost,
    follows_newest_egg: @is_version_1,
  }
}

// The records whose meaning goes by which eggs are incubating.
type EggRecord = Record where it is :hatch(_, _) | :find(_) | :lose(_) | :look

// After the record at this position, the keeper undoes one of his last few entries that stand.
data Undo { after: Position, back: Back }
type Position = Int where 0 <= it < 16
type Back = Int where 0 <= it <= 3

// What the keeper meant by an entry, when he made it.
type Meaning = hatched(EggId) | egg_lost(EggId) | chick_lost(EggId) | whole(Int, List<EggId>)
data Said { entry: Number, day: Int, meaning: Meaning }
type Stage = egg(last_seen: Int) | failed | chick | lost_chick

fn stage_meant(standing: [Said], id: EggId) -> Stage {
  var stage = Stage.egg(0)
  for said in standing {
    match said.meaning {
      :hatched(named) if named == id => stage = :chick
      :egg_lost(named) if named == id => stage = :failed
      :chick_lost(named) if named == id => stage = :lost_chick
      :whole(_, eggs) if eggs.has(id) => stage = :egg(said.day)
      else => {}
    }
  }

  stage
}

fn stage_shown(diary: Diary, id: EggId) -> Stage {
  match diary.nest(id.nest).egg(id.egg).fate {
    :incubating(seen) => :egg(seen.number)
    :failed(_) => :failed
    :hatched(chick) => if chick.state is :lost(_) { :lost_chick } else { :chick }
  }
}

// Whether the keeper could only have meant the later entry as he did because of the earlier one.
fn takes_for_granted(later: Meaning, earlier: Meaning) -> Bool {
  match (earlier, later) {
    (:hatched(id), :chick_lost(lost)) => id == lost
    (:hatched(id) | :egg_lost(id), :whole(nest, _)) => id.nest == nest
    else => false
  }
}

// Returns none if the keeper can't make that record.
fn meaning_of(record: EggRecord, nest: Number, standing: [Said]) -> Meaning? {
  match record {
    :hatch(egg, _) | :find(egg) => {
      id = egg_id(nest, egg)
      if stage_meant(standing, id) is :egg(_) { :hatched(id) } else { none }
    }
    :lose(egg) => {
      id = egg_id(nest, egg)
      match stage_meant(standing, id) {
        :egg(_) => :egg_lost(id)
        :chick => :chick_lost(id)
        else => none
      }
    }
    else => {
      eggs = [egg_id(nest, 1), egg_id(nest, 2)].filter(id => stage_meant(standing, id) is :egg(_))
      if eggs.is_empty() { none } else { :whole(nest, eggs) }
    }
  }
}

fn try_undo(edit journal: Journal, edit standing: List<Said>, place: Size) {
  mistake = standing[place]
  needing =
    standing[place + 1..].first_where(said => { takes_for_granted(said.meaning, mistake.meaning) })

  if needing?.entry is some(later) {
    expect journal.undo(mistake.entry) fails JournalError.needed_by(named) and named == later
  } else {
    _ = journal.undo(mistake.entry)
    _ = standing.remove(place)
  }
}

fn expect_as_meant(diary: Diary, standing: [Said]) {
  for id in four_eggs { expect stage_shown(diary, id) == stage_meant(standing, id) }
}

test "whatever is undone, the other entries keep the meaning that they had" (
  records: [(Few, EggRecord); 16],
  undos: [Undo; 8],
) {
  var journal = two_clutches(), standing = List<Said>()
  for at, (nest, record) in records {
    today = at + 11  // Every egg is due, so no find depends on an earlier hatching.
    if meaning_of(record, nest, standing) is some(meaning) {
      change = journal.add(day(today), diary => record.entry(diary, nest, today))
      standing.push(Said { entry: change.number, day: today, meaning })
      expect_as_meant(journal.replay(), standing)
    }

    for undo in undos {
      if undo.after != at or undo.back >= standing.size { continue }
      try_undo(edit journal, edit standing, standing.size - 1 - undo.back)
      expect_as_meant(journal.replay(), standing)
    }
  }
}

// A keeper who goes by visits, in order of date, and makes a few other records between them.
data Turn { nest: Few, days_later: Gap, record: VisitorsRecord }
type VisitorsRecord = Record where it is :count(_) | :lay(_) | :sit | :hatch(_, _) | :lose(_)

fn eggs_left(nest: Nest) -> List<(Day, Number)> {
  nest.eggs.filter_map((number, egg) => {
    if egg.fate is :incubating(_) { some((egg.laid.first, number)) } else { none }
  })
}

// Enters a visit egg by egg, with the older kinds of entry. Returns none if it should be refused.
fn by_hand(take diary: Diary, number: Number, visit: Visit, previous_visit: Day) -> Diary? {
  eggs = diary.nest(number).eggs.values()
  chicks = eggs.count(egg => egg.fate is :hatched(Chick { state: :unbanded, .. }))
  had = chicks + eggs.count(egg => egg.fate is :incubating(_))
  counted = visit.eggs + visit.chicks + visit.lost
  if visit.chicks < chicks or counted < had { return none }

  var first = previous_visit
  if visit.follows_newest_egg {
    first = try (eggs.map(egg => egg.laid.first) + [first]).max()
  }

  for new in 1..=counted - had {
    diary.apply(:egg(egg_id(number, eggs.size + new), Span { first, last: visit.day }))
  }

  for _ in chicks..visit.chicks {
    (_, oldest) = eggs_left(diary.nest(number)).min() else panic("there's an egg")
    id = egg_id(number, oldest)
    days = windows.days_until_found(diary, id, visit.day) catch _ { return none }
    diary.apply(:found(id, days))
  }

  for _ in 0..visit.lost {
    (_, newest) = eggs_left(diary.nest(number)).max() else panic("there's an egg")
    diary.apply(:loss(egg_id(number, newest), Loss { day: visit.day }))
  }

  if not eggs_left(diary.nest(number)).is_empty() { diary.apply(:unhatched(number, visit.day)) }
  diary
}

test "a visit does what its eggs, finds, losses and sighting would do by hand" (turns: [Turn; 14]) {
  var journal = two_empty_nests(), today = 0, last_visits = [day(0); 2]
  for turn in turns {
    today += turn.days_later
    before = journal.replay()
    entry = turn.record.entry(before, turn.nest, today)
    is_accepted = journal.accepts(entry)
    :visit(number, visit) = entry else continue

    model = by_hand(before, number, visit, last_visits[number - 1])
    expect is_accepted == (model is not none)
    expected = model else continue
    after = journal.replay()
    for nest in 1..=2 { expect after.nest(nest).eggs == expected.nest(nest).eggs }
    last_visits[number - 1] = visit.day

    (was, now) = (before.nest(number).tally(), after.nest(number).tally())
    expect (now.incubating, now.failed) == (visit.eggs, was.failed + visit.lost)
    expect after.nest(number).unbanded_chicks() == visit.chicks
  }
}

test "undoing a visit leaves the diary as if it had never been entered" (turns: [Turn; 10]) {
  var journal = two_empty_nests(), today = 0
  for turn in turns {
    today += turn.days_later
    _ = journal.accepts(turn.record.entry(journal.replay(), turn.nest, today))
  }

  for at, line in journal.lines {
    :visit(nest, _) = line.entry else continue
    is_built_on = journal.lines[at + 1..].any(later => {
      later.entry.nest_number() == nest and later.entry is not :visit(_, _) | :sitting(_, _)
    })

    var undone = copy journal
    if journal.retyped_without(at) is some(without) and not is_built_on {
      expect undone.undo(at + 1).diary == without
    } else {
      expect undone.undo(at + 1) fails JournalError.needed_by(_)
    }
  }
}

fn hatched_before_sitting(nest: Nest) -> Bool {
  sitting = nest.sitting_since else return false
  nest.eggs.any((_, egg) => egg.fate is :hatched(chick) and chick.dated.last < sitting)
}

// The pair's timing would leave such a chick out, however early it was.
test "no entry or undo leaves a chick that hatched before its hen sat" (
  records: [(Few, Record, LateDay); 18],
) {
  var journal = two_clutches()
  for (nest, record, date) in records {
    var unchecked = journal.replay(), is_possible = true
    entry = record.entry(unchecked, nest, date)
    unchecked.apply(entry) catch _ { is_possible = false }
    is_accepted = journal.accepts(entry)
    expect not hatched_before_sitting(journal.replay().nest(nest))
    if is_possible and record is :sit | :hatch(_, _) {
      expect is_accepted == not hatched_before_sitting(unchecked.nest(nest))
    }
  }

  for number in 1..=journal.lines.size {
    var undone = copy journal
    change = undone.undo(number) catch _ { continue }
    expect not change.diary.nests.any((_, nest) => hatched_before_sitting(nest))
  }
}

// These are typed in any order, and each has a date of its own.
fn two_clutches_with(records: [(Few, Record, LateDay)]) -> Journal {
  var journal = two_clutches()
  for (nest, record, date) in records {
    _ = journal.accepts_typed(record.entry(journal.replay(), nest, date))
  }

  journal
}

test "an undo leaves the diary as if the others had been typed without that entry" (
  records: [(Few, Record, LateDay); 16],
) {
  journal = two_clutches_with(records)
  for at, line in journal.lines {
    without = journal.retyped_without(at)
    var undone = copy journal
    change = undone.undo(at + 1) catch _ {
      // These only bear on dates, so nothing else can hold up their undo.
      if line.entry is :species(_, _) | :sitting(_, _) { expect without is none }
      continue
    }

    expect without == change.diary
  }
}

// When each egg was last seen whole, or what became of it. A find that's entered again is dated by
// more entries, so its first day is left out.
fn egg_records(nest: Nest) -> List<Egg> {
  nest.eggs.keys().sorted().map(number => {
    egg = nest.egg(number)
    :hatched(chick) = egg.fate else return egg
    seen = chick.found_after else return egg
    Egg { ..egg, fate: :hatched(Chick { ..chick, dated: Span { ..chick.dated, first: seen } }) }
  })
}

test "undoing a record of an egg and entering it again loses nothing that's known of any egg" (
  records: [(Few, Record, LateDay); 7],
) {
  journal = two_clutches_with(records)
  for at, line in journal.lines {
    if line.entry is not :egg(_, _) | :hatch(_, _) | :found(_, _) | :loss(_, _) | :band(_, _, _) {
      continue
    }

    var corrected = copy journal
    _ = corrected.undo(at + 1) catch _ { continue }
    expect corrected.accepts(line.entry)
    (was, now) = (journal.replay(), corrected.replay())
    for nest in 1..=2 {
      expect egg_records(now.nest(nest)) == egg_records(was.nest(nest))
    }
  }
}
