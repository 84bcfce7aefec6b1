// What's printed once an entry has been saved or undone.
import /src/days { Span }
import /src/deadlines
import /src/diary { Diary }
import /src/journal { Change }
import /src/nests { Egg, Nest }
import ./log
import ./nest_report
import ./pair_report

pub fn added(change: Change, path: Path) -> Text {
  Change { number, entry, diary } = change

  // The keeper may have meant to correct a species, and be in the wrong folder.
  var text = if number == 1 { "Started a new diary at {path}.\n" } else { "" }
  text += "Entry {number}: {log.describe(entry)}\n"
  if entry.nest_number() is some(nest) { text += nest_report.one_nest(diary, nest) }

  text + match entry {
    // The diary records any pairing, but a close one shouldn't pass unnoticed.
    :nest(_, pair, _) => pair_report.comparison(diary, pair.father, pair.mother)
    :visit(nest, _) => next_visit(diary, diary.nest(nest))
    :hatch(id, given) => days_cut(diary.nest(id.nest).egg(id.egg), given)
    else => ""
  }
}

pub fn undone(change: Change) -> Text {
  "Undid entry {change.number}: {log.describe(change.entry)}\n"
}

fn next_visit(diary: Diary, nest: Nest) -> Text {
  next = deadlines.next_visit(diary, nest) else return ""
  "Visit again by {next.deadline}.\n"
}

fn days_cut(egg: Egg, given: Span) -> Text {
  if egg.fate is :hatched(chick) and given.first < chick.dated.first {
    "Days before {chick.dated.first} don't count, since the egg was recorded whole then. "
      + "If that's wrong, undo that entry.\n"
  } else {
    ""
  }
}
