// What the keeper has to look at on a given day.
import ./days { Day, Span, Wait }
import ./deadlines { NextVisit }
import ./diary { Diary }
import ./entries { Timings }
import ./nests { Egg, Nest, Number }
import ./windows { HatchWindow }

// The most urgent comes first.
pub table Task     | is_due: Bool {
  band_last_chance | true
  band_now         | true
  band_may_fit     | true
  visit_with_bands | true
  visit_today      | true
  band_missed      | true
  hatch_overdue    | true
  hatch_late       | true
  hatch_due        | true
  hatch_possible   | true
  look_for_egg     | true
  close_nest       | true
  visit_later      | false
  band_later       | false
  hatch_later      | false
}

pub data Check { task: Task, nest: Number, egg: Number? = none }

// Whether the egg's chick is alive and unbanded, and could be of an age at which a band fits.
spec fn band_could_fit(egg: Egg, timings: Timings, today: Day) -> Bool {
  egg.fate is :hatched(chick) and chick.state is :unbanded and any hatched: Day {
    egg.allows_hatching(hatched, timings.incubation)
      and timings.band_age.least <= today.number - hatched.number <= timings.band_age.most
  }
}

// An egg that was seen whole on a later day, as it can be when the keeper asks about the past,
// hadn't hatched.
spec fn could_have_hatched(egg: Egg, incubation: Wait, today: Day) -> Bool {
  egg.fate is :incubating(last_seen)
    and last_seen <= today
    and today.number - egg.laid.first.number >= incubation.least
}

// The keeper is warned on a chick's last day, and a fit that's called sure is sure.
spec fn suits_age(task: Task, age: Int, ages: Wait) -> Bool {
  (age != ages.most or task is :band_last_chance)
    and (task is not :band_now or ages.least <= age <= ages.most)
}

spec fn is_enough(task: Task, egg: Egg, timings: Timings, today: Day) -> Bool {
  if band_could_fit(egg, timings, today) {
    task is :band_last_chance | :band_now | :band_may_fit and task.is_due and every hatched: Day {
      if egg.allows_hatching(hatched, timings.incubation) {
        suits_age(task, today.number - hatched.number, timings.band_age)
      }
    }
  } else {
    task.is_due
  }
}

spec fn needs_a_look(egg: Egg, timings: Timings, today: Day) -> Bool {
  band_could_fit(egg, timings, today) or could_have_hatched(egg, timings.incubation, today)
}

// The species' timings, with an incubation that also allows for all that the pair's eggs have
// shown.
spec fn timings_in(diary: Diary, nest: Nest) -> Timings? {
  Timings {
    ..try diary.species.get(nest.species),
    incubation: windows.timing(diary, nest).possible,
  }
}

spec fn covers(found: [Check], diary: Diary, number: Number, nest: Nest, today: Day) -> Bool {
  every egg_number, egg in nest.eggs {
    if timings_in(diary, nest) is some(timings) and needs_a_look(egg, timings, today) {
      any one in found {
        one.nest == number and one.egg == egg_number and is_enough(one.task, egg, timings, today)
      }
    }
  }
}

// Whether the keeper is told of the nest's next visit, and told to make it from its deadline.
spec fn covers_visit(found: [Check], next: NextVisit, number: Number, today: Day) -> Bool {
  any one in found {
    one.nest == number
      and if today < next.deadline {
        one.task is :visit_later
      } else {
        one.task is :visit_today | :visit_with_bands
          and one.task.is_due
          and (one.task is :visit_with_bands) == (today >= next.bands_from)
      }
  }
}

spec fn is_in(nest: Nest, found: Check) -> Bool { found.egg is not some(egg) or nest.eggs.has(egg) }

pub fn checks(diary: Diary, today: Day) -> List<Check> {
  // No chick misses a day on which its band could fit, and no egg hatches unwatched.
  claim every number, nest in diary.nests { covers(result, diary, number, nest, today) }

  // No deadline for a visit passes without a word.
  claim every number, nest in diary.nests {
    if deadlines.next_visit(diary, nest) is some(next) { covers_visit(result, next, number, today) }
  }

  // Each check is of a nest or an egg that's on record.
  claim every found in result {
    diary.nests.get(found.nest) is some(home) and is_in(home, found)
  }

  var all = List<Check>()
  for number, nest in diary.nests { all += nest_checks(diary, number, nest, today) }
  all.sorted_by(found => (Int(found.task), found.nest, found.egg else 0))
}

fn nest_checks(diary: Diary, number: Number, nest: Nest, today: Day) -> List<Check> {
  claim covers(result, diary, number, nest, today)
  claim if deadlines.next_visit(diary, nest) is some(due) {
    covers_visit(result, due, number, today)
  }

  claim every one in result { one.nest == number and is_in(nest, one) }

  var found = List<Check>()
  for egg_number, egg in nest.eggs {
    if egg_task(diary, nest, egg, today) is some(task) {
      found.push(Check { task, nest: number, egg: egg_number })
    }
  }

  if nest.closed is none {
    if deadlines.next_visit(diary, nest) is some(next) {
      found.push(Check { task: visit_task(next, today), nest: number })
    }

    if is_laying(nest, today) {
      has_looked = nest.visited.has(today) or nest.eggs.any((_, egg) => egg.laid.first == today)
      if not has_looked { found.push(Check { task: :look_for_egg, nest: number }) }
    } else if found.all(other => other.task is :band_missed) {
      found.push(Check { task: :close_nest, nest: number })
    }
  }

  found
}

fn egg_task(diary: Diary, nest: Nest, egg: Egg, today: Day) -> Task? {
  claim if timings_in(diary, nest) is some(timings) and needs_a_look(egg, timings, today) {
    result is some(chosen) and is_enough(chosen, egg, timings, today)
  }

  match egg.fate {
    :incubating(_) => hatch_task(try windows.hatch_window(diary, nest, egg), today)
    :hatched(chick) if chick.state is :unbanded => {
      hatched = windows.widened_days(diary, nest, egg, chick)
      task = band_task(hatched, diary.timings(nest.species).band_age, today)

      // Closing the nest is how the keeper accepts that a band was missed.
      if task is :band_missed and nest.closed is not none { none } else { task }
    }
    :hatched(_) | :failed(_) => none
  }
}

fn hatch_task(window: HatchWindow, today: Day) -> Task {
  if today < window.possible.first { return :hatch_later }
  if today < window.likely.first { return :hatch_possible }
  if today <= window.likely.last { return :hatch_due }
  if today <= window.possible.last { :hatch_late } else { :hatch_overdue }
}

fn visit_task(next: NextVisit, today: Day) -> Task {
  if today < next.deadline { return :visit_later }
  if today < next.bands_from { :visit_today } else { :visit_with_bands }
}

// If the day of hatching is uncertain, so is the chick's age.
fn band_task(hatched: Span, band_age: Wait, today: Day) -> Task {
  youngest = today.days_since(hatched.last)
  oldest = today.days_since(hatched.first)
  if oldest < band_age.least { return :band_later }
  if youngest > band_age.most { return :band_missed }
  if oldest >= band_age.most { return :band_last_chance }
  if youngest >= band_age.least { :band_now } else { :band_may_fit }
}

// A songbird lays every morning until her clutch is complete, but may skip one.
const longest_laying_gap = 2

fn is_laying(nest: Nest, today: Day) -> Bool {
  nest.eggs.is_empty()
    or nest.eggs.any((_, egg) => today.days_since(egg.laid.last) <= longest_laying_gap)
}
