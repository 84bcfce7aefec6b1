// When a nest has to be visited again, so that a new chick's age is known well enough to band it.
import ./days { Day, Wait, later_of }
import ./diary { Diary }
import ./nests { Egg, Nest }
import ./windows

pub data NextVisit {
  deadline: Day,
  bands_from: Day,  // when a chick that nobody has seen may be old enough for its band
}

// Whether the egg is incubating, and its records and its pair's timing let it hatch on this day.
spec fn may_hatch(egg: Egg, incubation: Wait, day: Day) -> Bool {
  egg.fate is :incubating(whole)
    and whole <= day
    and day.number - egg.laid.first.number >= incubation.least
}

pub fn next_visit(diary: Diary, nest: Nest) -> NextVisit? {
  claim (result is not none) == any _, egg in nest.eggs { egg.fate is :incubating(_) }

  // By the deadline, any new chick's age is known closely enough for a sure band, and it isn't past
  // the youngest band age. None is old enough before `bands_from`.
  spec fitting = diary.timings(nest.species).band_age
  claim every _, egg in nest.eggs {
    every hatched: Day {
      if result is some(next) and may_hatch(egg, windows.timing(diary, nest).possible, hatched) {
        oldest = next.deadline.number - hatched.number
        (fitting.least == fitting.most or fitting.least + oldest <= fitting.most)
          and (fitting.least == 0 or oldest <= fitting.least)
          and next.bands_from.number <= hatched.number + fitting.least
      }
    }
  }

  // The keeper isn't called before there may be a chick, or on a day that he saw every egg whole.
  claim if result is some(next) {
    any _, egg in nest.eggs {
      egg.fate is :incubating(whole)
        and whole < next.deadline
        and next.deadline.number - egg.laid.first.number
          > windows.timing(diary, nest).possible.least
    }
  }

  first = try first_hatch_day(diary, nest)
  ages = diary.timings(nest.species).band_age
  NextVisit { deadline: first.plus(days_to_spare(ages)), bands_from: first.plus(ages.least) }
}

// A hatch window won't do here, since an overdue egg's stops short of its last sighting.
fn first_hatch_day(diary: Diary, nest: Nest) -> Day? {
  if nest.tally().incubating == 0 { return none }
  incubation = windows.timing(diary, nest).possible
  nest.eggs
    .filter_map((_, egg) => {
      :incubating(last_seen) = egg.fate else return none
      later_of(egg.first_due(incubation), last_seen)
    })
    .min()
}

// A chick has a day when its band surely fits if its age is known to within the ages' spread. It
// should also be seen by the time that it's old enough.
fn days_to_spare(ages: Wait) -> Int { max(min(ages.most - ages.least, ages.least), 1) }
