// The diary as it's saved: every entry, in the order that it was made. A Diary only ever comes from
// replaying them, so a file that was edited by hand has to keep the rules of Diary.apply.
// That also means that making one of those stricter can make old files unreadable.
import json { Json }
import ./clashes { Clash }
import ./hatch_order { is_premature }
import ./days { Day }
import ./diary { Diary }
import ./entries { EggId, Entry }
import ./nests { Number }

// An entry that's undone is only struck out, so that the others keep their numbers.
pub data Line { entry: Entry, is_undone: Bool = false }

pub type Journal { pub readonly lines: List<Line> }
  // No entry is ever erased or rewritten.
  claim every method { keeps_entries(old self, self) }

  // Only an undo strikes one out.
  claim every method except [undo] { (old @lines).is_prefix_of(@lines) }

pub spec fn keeps_entries(before: Journal, after: Journal) -> Bool {
  after.lines.size >= before.lines.size
    and every at in 0..before.lines.size { after.lines[at].entry == before.lines[at].entry }
}

pub Journal is Json { is_saved = true }

pub type JournalError =
  | in_future(Day)
  | no_such_entry(Number)
  | already_undone(Number)
  | needed_by(Number)

pub JournalError is Shown {
  fn text(self) -> Text {
    match self {
      :in_future(day) => "{day} is in the future"
      :no_such_entry(number) => "there's no entry {number}"
      :already_undone(number) => "entry {number} is already undone"
      :needed_by(number) => "entry {number} depends on that one, so undo it first"
    }
  }
}

pub data BadEntry { number: Number, reason: Text }

pub BadEntry is Shown {
  fn text(self) -> Text { "the diary is damaged at entry {@number}: {@reason}" }
}

pub fn Journal.new() -> Journal { Journal { lines: [] } }

pub fn Journal.replay(self) -> Diary {
  // The diary leaves out no entry that stands.
  claim if succeeds {
    every kept in @lines { kept.is_undone or result.shows(kept.entry) }
  }

  var diary = Diary.new()
  for at, line in @lines {
    if line.is_undone { continue }
    diary.apply(line.entry) catch e { fail BadEntry { number: at + 1, reason: "{e}" } }
  }

  diary
}

// A numbered entry, and the diary as it stands once that has been added or undone.
pub data Change { number: Number, entry: Entry, diary: Diary }

pub fn Journal.add<E>(edit self, today: Day, write: pure fn(Diary) -> Entry fails E) -> Change {
  claim if fails { identical(self, old self) }

  // An accepted entry is added as it was written, under the number that the keeper is given.
  claim if succeeds { result.entry == write((old self).replay()) }
  claim if succeeds {
    @lines == old @lines + [Line { entry: result.entry, is_undone: false }]
      and result.number == @lines.size
  }

  // Only a banding can add a clash of dates, and no entry repeats one that's there already.
  claim every clash: Clash {
    if succeeds and result.entry is not :band(_, _, _) and clash.is_in(result.diary) {
      known = if result.entry is :reband(from, to, _) { clash.rebanded(to, from) } else { clash }
      known.is_in((old self).replay()) and not clash.is_from(result.entry)
    }
  }

  var diary = @replay()
  entry = write(diary)
  if entry.last_day() is some(day) and day > today { fail JournalError.in_future(day) }
  spec before = diary
  diary.apply(entry)
  if entry is :reband(from, to, _) {
    proof clashes.rebanding_adds_none(before, diary, from, to)
  }

  // These aren't rules of Diary.apply, since a saved diary that breaks one still has to open.
  clashes.check(diary, entry)
  hatch_order.check(diary, entry)
  @lines.push(Line { entry })
  Change { number: @lines.size, entry, diary }
}

pub fn Journal.undo(edit self, number: Number) -> Change {
  claim if fails { identical(self, old self) }

  // It strikes out the entry that was named, and changes no other.
  claim if succeeds {
    (old @lines).get(number - 1) == Line { entry: result.entry, is_undone: false }
      and @lines
        == (old @lines).with_item_at(number - 1, Line { entry: result.entry, is_undone: true })
  }

  // It never leaves a diary that can't be read.
  claim if succeeds { @replay() succeeds }

  line = @lines.get(number - 1) else fail JournalError.no_such_entry(number)
  if line.is_undone { fail JournalError.already_undone(number) }

  var after = copy self
  after.lines[number - 1].is_undone = true
  diary = after.replay() catch bad {
    _ = @replay()  // If it was damaged already, say that instead.
    fail JournalError.needed_by(bad.number)
  }

  reopened = reopened_egg(line.entry, diary)
  premature = @first_made_premature(after, diary)
  for at, later in @lines {
    if at < number or later.is_undone { continue }
    if (reopened is some(id) and would_affect(later.entry, id))
        or builds_on(later.entry, line.entry)
        or premature == later.entry {
      fail JournalError.needed_by(at + 1)
    }
  }

  self = after
  Change { number, entry: line.entry, diary }
}

// The first entry that an undo would leave too early for its chick, given the journal and the diary
// after it. One that an earlier version left so holds up no undo.
fn Journal.first_made_premature(self, after: Journal, diary: Diary) -> Entry? {
  premature = after.lines.filter(line => not line.is_undone and is_premature(diary, line.entry))
  if premature.is_empty() { return none }
  before = @replay() catch _ { return none }  // This undo mends a damaged diary.
  premature.first_where(line => not is_premature(before, line.entry))?.entry
}

// The egg whose incubation the entry had ended, given the diary without that entry.
fn reopened_egg(undone: Entry, diary: Diary) -> EggId? {
  :hatch(id, _) | :found(id, _) | :loss(id, _) = undone else return none
  egg = try (try diary.nests.get(id.nest)).eggs.get(id.egg)
  if egg.fate is :hatched(_) { none } else { id }
}

// A sighting is of whichever eggs are incubating, and a loss is of the egg unless it has hatched.
// So both would still be accepted without an egg's ending, but would say something else.
fn would_affect(later: Entry, id: EggId) -> Bool {
  (later is :unhatched(nest, _) and nest == id.nest) or (later is :loss(lost, _) and lost == id)
}

// A visit counts whatever its nest holds, and the other entries mean the eggs that it left. So
// either could still be accepted without the other, but would be about different eggs. Nor would a
// sighting count for an egg that's undone and entered again.
fn builds_on(later: Entry, earlier: Entry) -> Bool {
  later.nest_number() == earlier.nest_number() and match (earlier, later) {
    (:visit(_, _), _) => names_an_egg(later) or later is :unhatched(_, _)
    (_, :visit(_, _)) => names_an_egg(earlier)
    (:egg(_, _), :unhatched(_, _)) => true
    else => false
  }
}

fn names_an_egg(entry: Entry) -> Bool {
  entry is :egg(_, _) | :hatch(_, _) | :found(_, _) | :loss(_, _) | :band(_, _, _)
}
