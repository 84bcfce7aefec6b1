// When a nest has to be visited again, so that a new chick's age is known well enough to band it.
import ./days { Day, Wait, later_of }
import ./diary { Diary }
import ./nests { Nest }
import ./windows

pub data NextVisit {
  deadline: Day,
  bands_from: Day,  // when a chick that nobody has seen may be old enough for its band
}

// Returns none unless an egg is incubating.
pub fn next_visit(diary: Diary, nest: Nest) -> NextVisit? {
  first = try first_hatch_day(diary, nest)
  ages = diary.timings(nest.species).band_age
  NextVisit { deadline: first.plus(days_to_spare(ages)), bands_from: first.plus(ages.least) }
}

// A hatch window won't do here, since an overdue egg's stops short of its last sighting.
fn first_hatch_day(diary: Diary, nest: Nest) -> Day? {
  if nest.tally().incubating == 0 { return none }
  quickest = windows.timing(diary, nest).possible.least
  nest.eggs
    .filter_map((_, egg) => {
      :incubating(last_seen) = egg.fate else return none
      later_of(egg.laid.first.plus(quickest), last_seen)
    })
    .min()
}

// A chick has a day when its band surely fits if its age is known to within the ages' spread. It
// should also be seen by the time that it's old enough.
fn days_to_spare(ages: Wait) -> Int { max(min(ages.most - ages.least, ages.least), 1) }
