// Entries that contradict a chick's hatch days. Diary.apply lets these pass, since a diary that was
// saved with one still has to open.
import ./days { Day }
import ./diary { Diary }
import ./entries { Entry }
import ./nests { Loss, Nest, NestError }

// Fails if the entry contradicts another, in a diary that it has just been applied to.
pub fn check(diary: Diary, entry: Entry) {
  // A sitting or a hatching is refused just when it has a chick hatch before its hen sat.
  claim if entry is :sitting(number, day) and diary.nests.get(number) is some(nest) {
    fails == any _, egg in nest.eggs { egg.fate is :hatched(chick) and chick.dated.last < day }
  }

  claim if entry is :hatch(id, days) | :found(id, days) and diary.nests.get(id.nest) is some(nest) {
    fails == (nest.sitting_since is some(since) and days.last < since)
  }

  match entry {
    :sitting(number, day) => check_sitting(diary.nest(number), day)
    :hatch(id, days) | :found(id, days) => {
      if diary.nest(id.nest).sitting_since is some(since) and days.last < since {
        fail NestError.too_early(:sitting, since)
      }
    }
    :loss(_, _) | :band(_, _, _) => {
      if hatching_after(diary, entry) is some(first) { fail NestError.too_early(:hatched, first) }
    }
    else => {}  // A visit can't be dated before any of its nest's records.
  }
}

// Whether an entry that stands in the diary finds, loses or bands a chick that couldn't be there
// yet.
pub fn is_premature(diary: Diary, entry: Entry) -> Bool {
  if entry is :found(id, _) { return diary.found_early.has(id) }
  hatching_after(diary, entry) is not none
}

// The chick's first possible day, if the entry loses or bands it before that.
fn hatching_after(diary: Diary, entry: Entry) -> Day? {
  :loss(id, Loss { day, .. }) | :band(id, _, day) = entry else return none
  :hatched(chick) = (try (try diary.nests.get(id.nest)).eggs.get(id.egg)).fate else return none
  if day < chick.dated.first { chick.dated.first } else { none }
}

fn check_sitting(nest: Nest, day: Day) {
  hatchings = nest.eggs.filter_map((number, egg) => {
    :hatched(chick) = egg.fate else return none
    (chick.dated.last, number)
  })

  if hatchings.min() is some((hatched, number)) and hatched < day {
    fail NestError.hatched_already(number, hatched)
  }
}
