// A day's checks, in words.
import /src/checks { Check, Task }
import /src/days { Day }
import /src/diary { Diary }
import ./nest_report

table instruction(task: Task) -> Str {
  :band_last_chance => "BAND NOW, tomorrow may be too late"
  :band_now         => "BAND today"
  :band_may_fit     => "TRY THE BAND, and see that it stays on"
  :band_missed      => "past its band age, and still unbanded"
  :hatch_overdue    => "overdue: candle it, or record its hatching or loss"
  :hatch_late       => "later than expected, but can still hatch"
  :hatch_due        => "look for a chick"
  :hatch_possible   => "could hatch early"
  :look_for_egg     => "look for a new egg"
  :close_nest       => "close the nest once the parents are done with it"
  :band_later       => "too young to band"
  :hatch_later      => "incubating"
}

pub fn day_checks(diary: Diary, day: Day) -> Text {
  var due = "", later = ""
  for found in checks.checks(diary, day) {
    edit section = if found.task.is_due { due } else { later }
    section += "  {describe(diary, found)}\n"
  }

  text = if due.is_empty() { "Nothing to check on {day}.\n" } else { "Checks for {day}:\n{due}" }
  if later.is_empty() { text } else { "{text}\nComing up:\n{later}" }
}

fn describe(diary: Diary, found: Check) -> Text {
  nest = diary.nest(found.nest)
  place = "nest {found.nest} ({nest.pair.name()})"
  task = instruction(found.task)
  number = found.egg else return "{place}: {task}"
  egg = nest.egg(number)
  if egg.fate is :hatched(chick) {
    "{place}, chick {number}: {task}; {nest_report.band_dates(diary, nest, egg, chick)}"
  } else {
    "{place}, egg {number}: {task}; {nest_report.hatch_dates(diary, nest, egg)}"
  }
}
