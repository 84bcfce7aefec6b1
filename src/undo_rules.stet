// What holds up an undo. A later entry does, if without the undone one it would:
// - be refused in a replay
// - mean something else
// - find, lose or band a chick that couldn't be there yet
import ./diary { Diary }
import ./entries { EggId, Entry }
import ./hatch_order
import ./journal { Journal, JournalError }
import ./nests { Number }

// Takes the journal from before and after this entry was struck out. Returns the diary that's left,
// or fails naming a later entry that holds up the undo.
pub fn check(before: Journal, after: Journal, number: Number) -> Diary {
  diary = after.replay() catch bad {
    _ = before.replay()  // If it was damaged already, say that instead.
    fail JournalError.needed_by(bad.number)
  }

  undone = after.lines[number - 1].entry
  premature = first_made_premature(before, after, diary)
  for at, later in after.lines {
    if at < number or later.is_undone { continue }
    if changes_meaning(later.entry, undone, diary) or premature == later.entry {
      fail JournalError.needed_by(at + 1)
    }
  }

  diary
}

// Whether the later entry says something else in the diary that's without the undone one.
fn changes_meaning(later: Entry, undone: Entry, without: Diary) -> Bool {
  later.nest_number() == undone.nest_number() and match later {
    // A sighting is of whichever eggs are incubating. It would count for one whose ending is
    // undone, and not for one that's undone and entered again.
    :unhatched(_, _) =>
      undone is :egg(_, _) | :visit(_, _) or reopened_egg(undone, without) is not none

    // A visit counts whatever its nest holds.
    :visit(_, _) => names_an_egg(undone)

    // Without its hatching, a lost chick would be a failed egg.
    :loss(id, _) if reopened_egg(undone, without) == id => true

    // An entry that names an egg means the one that the visits before it left under that number.
    else => undone is :visit(_, _) and names_an_egg(later)
  }
}

// The egg whose incubation the undone entry had ended.
fn reopened_egg(undone: Entry, without: Diary) -> EggId? {
  :hatch(id, _) | :found(id, _) | :loss(id, _) = undone else return none
  egg = try (try without.nests.get(id.nest)).eggs.get(id.egg)
  if egg.fate is :hatched(_) { none } else { id }
}

fn names_an_egg(entry: Entry) -> Bool {
  entry is :egg(_, _) | :hatch(_, _) | :found(_, _) | :loss(_, _) | :band(_, _, _)
}

// The first entry that the undo leaves too early for its chick. One that an earlier version left so
// holds up no undo.
fn first_made_premature(before: Journal, after: Journal, without: Diary) -> Entry? {
  premature = after.lines.filter(line => not line.is_undone and is_premature(without, line.entry))
  if premature.is_empty() { return none }
  was = before.replay() catch _ { return none }  // This undo mends a damaged diary.
  premature.first_where(line => not is_premature(was, line.entry))?.entry
}

// Whether an entry that stands in the diary finds, loses or bands a chick that couldn't be there
// yet.
fn is_premature(diary: Diary, entry: Entry) -> Bool {
  match entry {
    :found(id, _) => diary.found_early.has(id)
    :loss(_, _) | :band(_, _, _) => {
      hatch_order.check(diary, entry) catch _ { return true }
      false
    }
    else => false
  }
}
