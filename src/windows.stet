// When an egg should hatch. The window starts from the species' timing, and narrows with the pair's
// history and with each thing that's seen in the nest.
import ./days { Day, Span, Wait, earlier_of, later_of }
import ./diary { Diary }
import ./entries { EggId }
import ./nests { Chick, Egg, Nest, NestError, Pair }

// One or two eggs could be a fluke.
const eggs_to_learn_from = 3

// Even a keeper who looks every day only knows a hatching to within this.
const days_between_visits = 1

// How much longer or shorter an egg's incubation is likely to be than its nestmates'.
const nestmate_margin = 1

// The narrowest source that a Timing draws on.
pub type Basis = species | pair(eggs: Int) | nestmates

// How long a nest's eggs take to hatch. Learning narrows `likely`, but only ever widens `possible`.
pub data Timing { likely: Wait, possible: Wait, basis: Basis }

pub data HatchWindow { likely: Span, possible: Span }

// Whether one of the nest's eggs surely hatched in fewer days than this, from when it was sat on.
spec fn has_hatched_sooner(nest: Nest, days: Int) -> Bool {
  any _, egg in nest.eggs {
    start = later_of(egg.laid.first, nest.sitting_since else egg.laid.first)
    egg.fate is :hatched(chick) and 0 <= chick.dated.last.number - start.number < days
  }
}

pub fn timing(diary: Diary, nest: Nest) -> Timing {
  claim result.possible.least <= diary.timings(nest.species).incubation.least
  claim result.possible.most >= diary.timings(nest.species).incubation.most

  // It never rules out a wait that one of the pair's own eggs has beaten.
  claim every _, other in diary.nests {
    if other.pair == nest.pair { not has_hatched_sooner(other, result.possible.least) }
  }

  expected = diary.timings(nest.species).incubation
  shown = widened_by(pair_history(diary, nest.pair, expected), expected)
  var likely = expected, possible = shown, basis = Basis.species

  lessons = pair_history(diary, nest.pair, shown)
    .filter(taken => taken.most - taken.least <= days_between_visits)
  if lessons.size >= eggs_to_learn_from and covering(lessons) is some(learned) {
    likely = learned
    possible = possible.including(learned)
    basis = :pair(lessons.size)
  }

  nestmates = incubations(nest, shown).map(taken => like_nestmate(taken, likely, expected))
  if covering(nestmates) is some(near) and near != likely {
    likely = near
    basis = :nestmates
  }

  Timing { likely, possible: possible.including(likely), basis }
}

// The species' incubation, stretched as far as these hatchings prove that it has to be.
fn widened_by(history: [Wait], expected: Wait) -> Wait {
  claim result.least <= expected.least and result.most >= expected.most
  claim every taken in history { result.least <= taken.most }

  var shown = expected
  for taken in history { shown = shown.reaching(taken) }
  shown
}

// As long as a nestmate took, give or take a day. One that kept to its species' timing also holds
// them to that, or to their pair's if it kept to both.
fn like_nestmate(taken: Wait, usual: Wait, expected: Wait) -> Wait {
  near = Wait { least: max(taken.least - nestmate_margin, 0), most: taken.most + nestmate_margin }
  if taken.overlap(expected) is none { return near }
  bounds = if taken.overlap(usual) is none { expected } else { usual }
  near.overlap(bounds) else panic("the nestmate's own incubation is in both")
}

// Returns none unless the egg is incubating.
pub fn hatch_window(diary: Diary, nest: Nest, egg: Egg) -> HatchWindow? {
  :incubating(last_seen) = egg.fate else return none
  start = incubation_start(nest, egg)
  taking = timing(diary, nest)

  // The hen may have sat before the keeper noticed, so this counts from the laying.
  widest = Span { first: egg.laid.first, last: start.last }.after(taking.possible)
  possible = starting_from(widest, last_seen)
  likely = start.after(taking.likely)
  HatchWindow {
    likely: if last_seen <= likely.last { starting_from(likely, last_seen) } else { possible },
    possible,
  }
}

// A chick that was found may have hatched on any day that its egg would now be watched on.
pub fn widened_days(diary: Diary, nest: Nest, egg: Egg, chick: Chick) -> Span {
  if chick.found_after is none { return chick.dated }
  chick.widened(egg, timing(diary, nest).possible)
}

pub data FoundEarly {}

pub FoundEarly is Shown {
  fn text(self) -> Text {
    "that egg wasn't due yet, so say when it may have hatched, with --on FIRST..LAST"
  }
}

// From when an egg was first due until its chick was found. This leaves it to Nest.hatch to drop
// the days before the egg was last seen whole, so that they come back if that sighting is undone.
pub fn days_until_found(diary: Diary, id: EggId, found: Day) -> Span {
  claim if succeeds { result.last == found }

  // A find is accepted on any day that the records and the species allow.
  claim if diary.nests.get(id.nest) is some(home)
      and home.eggs.get(id.egg) is some(Egg { laid, fate: :incubating(whole) })
      and diary.species.get(home.species) is some(timings)
      and whole <= found
      and found.number - laid.first.number >= timings.incubation.least {
    succeeds
  }

  nest = diary.nest(id.nest)
  egg = nest.egg(id.egg)
  :incubating(last_seen) = egg.fate else fail NestError.not_incubating(id.egg)
  if found < last_seen { fail NestError.too_early(:seen_unhatched, last_seen) }

  Span.of(egg.first_due(timing(diary, nest).possible), found) else fail FoundEarly {}
}

// A span that's already over keeps its last day, to say when the egg was due.
fn starting_from(span: Span, day: Day) -> Span {
  Span { first: later_of(span.first, earlier_of(day, span.last)), last: span.last }
}

// An egg waits until the hen sits, which she does by the time that her clutch is complete.
fn incubation_start(nest: Nest, egg: Egg) -> Span {
  if nest.sitting_since is some(day) {
    return Span { first: later_of(egg.laid.first, day), last: later_of(egg.laid.last, day) }
  }

  var last = egg.laid.last
  for _, other in nest.eggs { last = later_of(last, other.laid.last) }
  Span { first: egg.laid.first, last }
}

// How long each of the nest's hatched eggs took, as closely as the records say. A find is taken to
// be no quicker than `expected`, if it can be.
fn incubations(nest: Nest, expected: Wait) -> List<Wait> {
  claim every days: Int {
    if has_hatched_sooner(nest, days) {
      any taken in result { taken.most < days }
    }
  }

  nest.eggs.filter_map((_, egg) => {
    :hatched(chick) = egg.fate else return none
    taken = try incubation_start(nest, egg).wait_until(chick.widened(egg, expected))
    if chick.found_after is none { return taken }

    // A find's first day may come from the pair's timing, and not from a sighting. If that
    // counted as a sign of an early pair, each find would make the next one earlier.
    Wait { ..taken, least: max(taken.least, min(expected.least, taken.most)) }
  })
}

// The incubations from all of the pair's nests.
fn pair_history(diary: Diary, pair: Pair, expected: Wait) -> List<Wait> {
  claim every _, other in diary.nests {
    every days: Int {
      if other.pair == pair and has_hatched_sooner(other, days) {
        any taken in result { taken.most < days }
      }
    }
  }

  var history = List<Wait>()
  numbers = diary.nests_by_pair.get(pair) else return history
  for at, number in numbers {
    invariant every done in numbers[..at] {
      every days: Int {
        if diary.nests.get(done) is some(other) and has_hatched_sooner(other, days) {
          any taken in history { taken.most < days }
        }
      }
    }

    nest = diary.nests.get(number) else panic("no nest ever leaves the diary")
    history += incubations(nest, expected)
  }

  history
}

fn covering(waits: [Wait]) -> Wait? {
  var all = try waits.first()
  for wait in waits { all = all.including(wait) }
  all
}
