import ./entries { EggId }
import ./family { Facts }
import ./fixtures { band, between, day, egg_id, on, pair, shama, shama_timings }
import ./nests { Loss }

fn journal_with_two_eggs() -> Journal {
  entries: List<Entry> = [
    :species(shama(), shama_timings),
    :bird(band("M"), shama(), Facts { sex: :male }),
    :bird(band("F"), shama(), Facts { sex: :female }),
    :nest(1, pair("M", "F"), day(0)),
    :egg(EggId { nest: 1, egg: 1 }, on(1)),
    :egg(EggId { nest: 1, egg: 2 }, on(2)),
    :hatch(EggId { nest: 1, egg: 2 }, on(15)),
  ]

  var journal = Journal.new()
  for entry in entries { _ = journal.add(day(15), _ => entry) }
  journal
}

test "an entry can't be about tomorrow" {
  var journal = journal_with_two_eggs()
  expect journal.add(day(15), _ => :unhatched(1, day(16))) fails JournalError.in_future(_)
}

test "undoing one egg leaves the other its number" {
  var journal = journal_with_two_eggs()
  expect journal.undo(5).diary.nest(1).eggs.keys() == [2]
  expect journal.undo(5) fails JournalError.already_undone(5)
  expect journal.undo(8) fails JournalError.no_such_entry(8)
}

test "an entry can't be undone while a later one depends on it" {
  var journal = journal_with_two_eggs()
  expect journal.undo(2) fails JournalError.needed_by(4)
  expect journal.undo(6) fails JournalError.needed_by(7)
  _ = journal.undo(7)
  _ = journal.undo(6)
}

test "a file that was edited to use a band twice is damaged" {
  edited = json.encode(journal_with_two_eggs()).replace(`"F"`, `"m"`)
  var journal = json.decode_saved<Journal>(edited)
  expect journal.replay() fails BadEntry { number: 3, .. }
  expect journal.undo(7) fails BadEntry { number: 3, .. }
}

// This file stands for keepers' diaries, so it mustn't be rewritten to suit a new rule or layout.
const saved_season: [u8] = embed "samples/season.json"

test "a saved diary with every kind of entry is read, replayed and saved without loss" {
  journal = json.decode_saved<Journal>(saved_season)
  expect journal.lines.map(line => line.entry) == [
    :species(shama(), shama_timings),
    :limit(6.2501),
    :bird(band("M"), shama(), Facts { sex: :male }),
    :bird(band("F"), shama(), Facts {}),
    :update(band("F"), Facts { sex: :female, hatched: between(-400, -390), father: band("M") }),
    :nest(1, pair("M", "F"), day(0)),
    :egg(egg_id(1, 1), between(0, 1)),
    :egg(egg_id(1, 2), on(2)),
    :sitting(1, day(2)),
    :unhatched(1, day(12)),
    :found(egg_id(1, 1), between(11, 13)),
    :hatch(egg_id(1, 2), on(14)),
    :loss(egg_id(1, 2), Loss { day: day(15), why: `fell — "jatuh"` }),
    :band(egg_id(1, 1), band("C"), day(19)),
    :close(1, day(40)),
    :gone(band("M"), day(41)),
  ]
  expect journal.lines.find_where(line => line.is_undone) == 15
  expect journal.replay().family.bird(band("C")).facts.hatched == between(12, 13)
  expect json.decode_saved<Journal>(json.encode(journal)) == journal
}
