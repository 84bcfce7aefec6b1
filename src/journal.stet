// The diary as it's saved: every entry, in the order that it was made. A Diary only ever comes from
// replaying them, so a file that was edited by hand has to keep the same rules as the commands.
// That also means that making a rule in Diary.apply stricter can make old files unreadable.
import json { Json }
import ./days { Day }
import ./diary { Diary }
import ./entries { Entry }
import ./nests { Number }

// An entry that's undone is only struck out, so that the others keep their numbers.
pub data Line { entry: Entry, is_undone: Bool = false }

pub type Journal { pub readonly lines: List<Line> }
  // No entry is ever erased or rewritten.
  claim every method {
    @lines.size >= (old @lines).size
      and every at in 0..(old @lines).size { @lines[at].entry == (old @lines)[at].entry }
  }

pub Journal is Json { is_saved = true }

pub type JournalError =
  | in_future(Day)
  | no_such_entry(Number)
  | already_undone(Number)
  | needed_by(Number)

pub JournalError is Shown {
  fn text(self) -> Text {
    match self {
      :in_future(day) => "{day} is in the future"
      :no_such_entry(number) => "there's no entry {number}"
      :already_undone(number) => "entry {number} is already undone"
      :needed_by(number) => "entry {number} depends on that one, so undo it first"
    }
  }
}

pub data BadEntry { number: Number, reason: Text }

pub BadEntry is Shown {
  fn text(self) -> Text { "the diary is damaged at entry {@number}: {@reason}" }
}

pub fn Journal.new() -> Journal { Journal { lines: [] } }

pub fn Journal.replay(self) -> Diary {
  var diary = Diary.new()
  for at, line in @lines {
    if line.is_undone { continue }
    diary.apply(line.entry) catch e { fail BadEntry { number: at + 1, reason: "{e}" } }
  }

  diary
}

// A numbered entry, and the diary as it stands once that has been added or undone.
pub data Change { number: Number, entry: Entry, diary: Diary }

pub fn Journal.add<E>(edit self, today: Day, write: pure fn(Diary) -> Entry fails E) -> Change {
  claim if fails { identical(self, old self) }

  var diary = @replay()
  entry = write(diary)
  if entry.last_day() is some(day) and day > today { fail JournalError.in_future(day) }
  diary.apply(entry)
  @lines.push(Line { entry })
  Change { number: @lines.size, entry, diary }
}

pub fn Journal.undo(edit self, number: Number) -> Change {
  claim if fails { identical(self, old self) }

  line = @lines.get(number - 1) else fail JournalError.no_such_entry(number)
  if line.is_undone { fail JournalError.already_undone(number) }

  var after = copy self
  after.lines[number - 1].is_undone = true
  diary = after.replay() catch bad {
    _ = @replay()  // If it was damaged already, say that instead.
    fail JournalError.needed_by(bad.number)
  }

  self = after
  Change { number, entry: line.entry, diary }
}
