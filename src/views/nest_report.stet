// The list of nests, and one nest egg by egg.
import unicode
import /src/diary { Diary }
import /src/nests { Chick, Egg, Nest, Number }
import /src/windows { widened_days }
import ./log

pub fn all_nests(diary: Diary) -> Text {
  if diary.nests.is_empty() { return "No nests yet.\n" }

  var rows: List<List<Text>> = [["Nest", "Species", "Pair", "Dates", "Eggs"]]
  for number, nest in diary.nests {
    rows.push(["{number}", "{nest.species}", "{nest.pair.name()}", dates(nest), egg_counts(nest)])
  }

  unicode.format_table(rows, [])
}

pub fn one_nest(diary: Diary, number: Number) -> Text {
  nest = diary.nest(number)
  var text =
    "Nest {number}: {nest.species} {nest.pair.name()}, {dates(nest)}\n  {egg_counts(nest)}\n"
  for egg_number in nest.eggs.keys().sorted() {
    egg = nest.egg(egg_number)
    text += "  egg {egg_number}: laid {egg.laid}, {fate(diary, nest, egg)}\n"
  }

  if nest.tally().incubating > 0 { text += "  {timing_source(diary, nest)}\n" }
  text
}

fn dates(nest: Nest) -> Text {
  if nest.closed is some(day) { return "{nest.opened} to {day}" }
  if nest.sitting_since is some(day) { "sitting since {day}" } else { "open since {nest.opened}" }
}

fn egg_counts(nest: Nest) -> Text {
  tally = nest.tally()
  "{nest.eggs.size} laid: {tally.incubating} incubating, {tally.failed} failed, "
    + "{tally.hatched} hatched"
}

fn fate(diary: Diary, nest: Nest, egg: Egg) -> Text {
  match egg.fate {
    :incubating(_) => "incubating, {hatch_dates(diary, nest, egg)}"
    :failed(loss) => "failed {log.loss_details(loss)}"
    :hatched(chick) => "hatched {widened_days(diary, nest, egg, chick)}, " + match chick.state {
      :unbanded => band_dates(diary, nest, egg, chick)
      :banded(band) => "banded {band}"
      :lost(loss) => "chick lost {log.loss_details(loss)}"
    }
  }
}

internal fn hatch_dates(diary: Diary, nest: Nest, egg: Egg) -> Text {
  window = windows.hatch_window(diary, nest, egg) else panic("the egg is incubating")
  if window.likely == window.possible { return "due {window.likely}" }
  "due {window.likely} (possible {window.possible})"
}

internal fn band_dates(diary: Diary, nest: Nest, egg: Egg, chick: Chick) -> Text {
  hatched = widened_days(diary, nest, egg, chick)
  ages = diary.timings(nest.species).band_age
  possible = hatched.after(ages)
  sure = hatched.surely_after(ages) else return "band may fit {possible}"
  if sure == possible { "band fits {sure}" } else { "band fits {sure} (may fit {possible})" }
}

fn timing_source(diary: Diary, nest: Nest) -> Text {
  timing = windows.timing(diary, nest)
  source: Text = match timing.basis {
    :species => "the species' timing"
    :pair(eggs) => "{eggs} of this pair's eggs"
    :nestmates => "this nest's hatchings"
  }

  "Expecting {timing.likely} days of incubation, from {source}."
}
