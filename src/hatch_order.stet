// A chick hatches after its hen starts sitting, and before it's lost or banded, or on the same day.
// A new entry has to keep that order. Diary.apply asks less, so that older diaries still open.
import ./days { Day }
import ./diary { Diary }
import ./entries { Entry }
import ./nests { Loss, Nest, NestError }

// Fails if the entry breaks that order, in a diary that it has just been applied to.
pub fn check(diary: Diary, entry: Entry) {
  // A sitting or a hatching is refused just when it has a chick hatch before its hen sat.
  claim if entry is :sitting(number, day) and diary.nests.get(number) is some(nest) {
    fails == any _, egg in nest.eggs { egg.fate is :hatched(chick) and chick.dated.last < day }
  }

  claim if entry is :hatch(id, days) | :found(id, days) and diary.nests.get(id.nest) is some(nest) {
    fails == (nest.sitting_since is some(since) and days.last < since)
  }

  match entry {
    :sitting(number, day) => check_sitting(diary.nest(number), day)
    :hatch(id, days) | :found(id, days) => {
      if diary.nest(id.nest).sitting_since is some(since) and days.last < since {
        fail NestError.too_early(:sitting, since)
      }
    }
    :loss(id, Loss { day, .. }) | :band(id, _, day) => {
      if diary.nest(id.nest).egg(id.egg).fate is :hatched(chick) { chick.check_hatched_by(day) }
    }
    else => {}  // A visit can't be dated before any of its nest's records.
  }
}

fn check_sitting(nest: Nest, day: Day) {
  hatchings = nest.eggs.filter_map((number, egg) => {
    :hatched(chick) = egg.fate else return none
    (chick.dated.last, number)
  })

  if hatchings.min() is some((hatched, number)) and hatched < day {
    fail NestError.hatched_already(number, hatched)
  }
}
