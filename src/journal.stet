// The diary as it's saved: every entry, in the order that it was made. A Diary only ever comes from
// replaying them, so a file that was edited by hand has to keep the rules of Diary.apply.
// That also means that making one of those stricter can make old files unreadable.
import json { Json }
import ./clashes { Clash }
import ./days { Day }
import ./diary { Diary }
import ./entries { Entry }
import ./hatch_order
import ./nests { Number }
import ./undo_rules

// An entry that's undone is only struck out, so that the others keep their numbers.
pub data Line { entry: Entry, is_undone: Bool = false }

pub type Journal { pub readonly lines: List<Line> }
  // No entry is ever erased or rewritten.
  claim every method { keeps_entries(old self, self) }

  // Only an undo strikes one out.
  claim every method except [undo] { (old @lines).is_prefix_of(@lines) }

pub spec fn keeps_entries(before: Journal, after: Journal) -> Bool {
  after.lines.size >= before.lines.size
    and every at in 0..before.lines.size { after.lines[at].entry == before.lines[at].entry }
}

pub Journal is Json { is_saved = true }

pub type JournalError =
  | in_future(Day)
  | no_such_entry(Number)
  | already_undone(Number)
  | needed_by(Number)

pub JournalError is Shown {
  fn text(self) -> Text {
    match self {
      :in_future(day) => "{day} is in the future"
      :no_such_entry(number) => "there's no entry {number}"
      :already_undone(number) => "entry {number} is already undone"
      :needed_by(number) => "entry {number} depends on that one, so undo it first"
    }
  }
}

pub data BadEntry { number: Number, reason: Text }

pub BadEntry is Shown {
  fn text(self) -> Text { "the diary is damaged at entry {@number}: {@reason}" }
}

pub fn Journal.new() -> Journal { Journal { lines: [] } }

pub fn Journal.replay(self) -> Diary {
  // The diary leaves out no entry that stands.
  claim if succeeds {
    every kept in @lines { kept.is_undone or result.shows(kept.entry) }
  }

  var diary = Diary.new()
  for at, line in @lines {
    if line.is_undone { continue }
    diary.apply(line.entry) catch e { fail BadEntry { number: at + 1, reason: "{e}" } }
  }

  diary
}

// A numbered entry, and the diary as it stands once that has been added or undone.
pub data Change { number: Number, entry: Entry, diary: Diary }

pub fn Journal.add<E>(edit self, today: Day, write: pure fn(Diary) -> Entry fails E) -> Change {
  claim if fails { identical(self, old self) }

  // An accepted entry is added as it was written, under the number that the keeper is given.
  claim if succeeds { result.entry == write((old self).replay()) }
  claim if succeeds {
    @lines == old @lines + [Line { entry: result.entry, is_undone: false }]
      and result.number == @lines.size
  }

  // Only a banding can add a clash of dates, and no entry repeats one that's there already.
  claim every clash: Clash {
    if succeeds and result.entry is not :band(_, _, _) and clash.is_in(result.diary) {
      known = if result.entry is :reband(from, to, _) { clash.rebanded(to, from) } else { clash }
      known.is_in((old self).replay()) and not clash.is_from(result.entry)
    }
  }

  var diary = @replay()
  entry = write(diary)
  if entry.last_day() is some(day) and day > today { fail JournalError.in_future(day) }
  spec before = diary
  diary.apply(entry)
  if entry is :reband(from, to, _) {
    proof clashes.rebanding_adds_none(before, diary, from, to)
  }

  // These aren't rules of Diary.apply, since a saved diary that breaks one still has to open.
  clashes.check(diary, entry)
  hatch_order.check(diary, entry)
  @lines.push(Line { entry })
  Change { number: @lines.size, entry, diary }
}

pub fn Journal.undo(edit self, number: Number) -> Change {
  claim if fails { identical(self, old self) }

  // It strikes out the entry that was named, and changes no other.
  claim if succeeds {
    (old @lines).get(number - 1) == Line { entry: result.entry, is_undone: false }
      and @lines
        == (old @lines).with_item_at(number - 1, Line { entry: result.entry, is_undone: true })
  }

  // It never leaves a diary that can't be read.
  claim if succeeds { @replay() succeeds }

  line = @lines.get(number - 1) else fail JournalError.no_such_entry(number)
  if line.is_undone { fail JournalError.already_undone(number) }

  var after = copy self
  after.lines[number - 1].is_undone = true
  diary = undo_rules.check(self, after, number)
  self = after
  Change { number, entry: line.entry, diary }
}
