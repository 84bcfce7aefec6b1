// A day's checks, in words.
import /src/checks { Check, Task }
import /src/days { Day }
import /src/deadlines
import /src/diary { Diary }
import /src/nests { Nest }
import ./nest_report

table instruction(task: Task) -> Str {
  :band_last_chance => "BAND NOW, tomorrow may be too late"
  :band_now         => "BAND today"
  :band_may_fit     => "TRY THE BAND, and see that it stays on"
  :visit_with_bands => "VISIT NOW with bands: an unseen chick may be old enough"
  :visit_today      => "VISIT today, so that any chick's age is known"
  :band_missed      => "past its band age, and still unbanded"
  :hatch_overdue    => "overdue: candle it, or record its hatching or loss"
  :hatch_late       => "later than expected, but can still hatch"
  :hatch_due        => "look for a chick"
  :hatch_possible   => "could hatch early"
  :look_for_egg     => "look for a new egg"
  :close_nest       => "close the nest once the parents are done with it"
  :visit_later      => "visit by"
  :band_later       => "too young to band"
  :hatch_later      => "incubating"
}

// Just the checks for a band that may fit tell the keeper to put one on.
claim every task: Task {
  instruction(task).contains("BAND") == (task is :band_last_chance | :band_now | :band_may_fit)
}

pub fn day_checks(diary: Diary, day: Day) -> Text {
  // The report opens with a line for each check that's due, ahead of any other heading.
  spec owed = checks.checks(diary, day).filter(found => found.task.is_due)
  claim if owed.is_empty() {
    result.starts_with("Nothing to check on {day}.\n")
  } else {
    result.starts_with("Checks for {day}:\n" + owed.flat_map(found => line(diary, found).bytes))
  }

  all = checks.checks(diary, day)
  due = lines(diary, all.filter(found => found.task.is_due))
  later = lines(diary, all.filter(found => not found.task.is_due))
  text = if due.is_empty() { "Nothing to check on {day}.\n" } else { "Checks for {day}:\n{due}" }
  if later.is_empty() { text } else { "{text}\nComing up:\n{later}" }
}

fn lines(diary: Diary, listed: [Check]) -> Text {
  claim result.bytes == listed.flat_map(found => line(diary, found).bytes)
  claim result.is_empty() == listed.is_empty()

  var text = ""
  for found in listed { text += line(diary, found) }
  text
}

fn line(diary: Diary, found: Check) -> Text {
  // A line says what to do, and to which nest and which egg or chick.
  claim result.starts_with("  nest {found.nest} (")
  claim result.contains(
    if found.egg is some(which) {
      " {which}: {instruction(found.task)}"
    } else {
      ": {instruction(found.task)}"
    }
  )

  nest = diary.nests.get(found.nest) else panic("a check is of a recorded nest")
  place = "  nest {found.nest} ({nest.pair.name()})"
  task = instruction(found.task)
  number = found.egg else return "{place}: {task}{visit_date(diary, nest, found.task)}\n"
  egg = nest.eggs.get(number) else panic("a check is of a recorded egg")
  if egg.fate is :hatched(chick) {
    "{place}, chick {number}: {task}; {nest_report.band_dates(diary, nest, egg, chick)}\n"
  } else {
    "{place}, egg {number}: {task}; {nest_report.hatch_dates(diary, nest, egg)}\n"
  }
}

fn visit_date(diary: Diary, nest: Nest, task: Task) -> Text {
  if task is not :visit_later { return "" }
  next = deadlines.next_visit(diary, nest) else panic("only a nest with a deadline is visited")
  " {next.deadline}"
}
