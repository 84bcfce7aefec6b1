// Which birds to pair next.
import ./days { Day, later_of }
import ./diary { Diary, is_rebanded }
import ./family { Bird, Sex }
import ./names { Band, SpeciesName }
import ./nests { Number, Pair }
import ./pedigree { Pedigree, Relatedness }

// `resting_since` is when the bird's latest nest was closed, or none if it has never had one.
pub type Status =
  | ready(resting_since: Day?)
  | gone(Day)
  | nesting(Number)
  | resting(ready_on: Day)
  | young(adult_on: Day)
  | sex_unknown

// Whether the keeper still has the bird, and each nest that it has had was closed a full rest ago.
spec fn is_rested(diary: Diary, band: Band, day: Day) -> Bool {
  diary.family.birds.get(band) is some(bird)
    and bird.gone is none
    and diary.species.get(bird.species) is some(timings)
    and every _, nest in diary.nests {
      if nest.pair.father == band or nest.pair.mother == band {
        nest.closed is some(closed) and day.number - closed.number >= timings.rest
      }
    }
}

spec fn is_adult(diary: Diary, bird: Bird, day: Day) -> Bool {
  bird.facts.hatched is not some(hatched)
    or (diary.species.get(bird.species) is some(timings)
      and day.number - hatched.last.number >= timings.adult_age)
}

spec fn can_breed(diary: Diary, band: Band, species: SpeciesName, sex: Sex, day: Day) -> Bool {
  diary.family.birds.get(band) is some(bird)
    and bird.species == species
    and bird.facts.sex == sex
    and is_adult(diary, bird, day)
    and is_rested(diary, band, day)
}

// A new band never cuts short a bird's nesting or rest, and never keeps a ready bird from breeding.
pub proof fn rebanding_keeps_readiness(before: Diary, after: Diary, from: Band, to: Band) {
  require is_rebanded(before, after, from, to) and after.species == before.species
  claim every band, bird in before.family.birds {
    every sex: Sex, day: Day {
      can_breed(after, band.rebanded(from, to), bird.species, sex, day)
        == can_breed(before, band, bird.species, sex, day)
    }
  }
}

pub fn status(diary: Diary, band: Band, day: Day) -> Status {
  claim (result is :ready(_))
    == (diary.family.birds.get(band) is some(known)
      and known.facts.sex is some(sex)
      and can_breed(diary, band, known.species, sex, day))

  bird = diary.family.member(band)
  if bird.gone is some(since) { return :gone(since) }

  var resting_since: Day? = none
  for number, nest in diary.nests {
    if not nest.pair.has(band) { continue }
    closed = nest.closed else return :nesting(number)
    resting_since = later_of(closed, resting_since else closed)
  }

  timings = diary.timings(bird.species)
  if resting_since is some(since) and day < since.plus(timings.rest) {
    return :resting(since.plus(timings.rest))
  }

  if bird.facts.hatched is some(hatched) and day < hatched.last.plus(timings.adult_age) {
    return :young(hatched.last.plus(timings.adult_age))
  }

  if bird.facts.sex is none { :sex_unknown } else { :ready(resting_since) }
}

// `resting_since` is that of the bird who has had less rest.
pub data Candidate { pair: Pair, relatedness: Relatedness, resting_since: Day? }

// Every pair of ready birds is in one of these lists. The first two have the best pair first.
pub data Advice {
  recommended: List<Candidate> = [],
  parent_unknown: List<Candidate> = [],
  too_related: List<Pair> = [],
}

spec fn is_allowed(diary: Diary, found: Candidate, day: Day) -> Bool {
  not found.relatedness.at_least.exceeds(diary.limit)
    and is_rested(diary, found.pair.father, day)
    and is_rested(diary, found.pair.mother, day)
}

spec fn is_too_related(diary: Diary, tree: Pedigree, pair: Pair) -> Bool {
  tree.relationship(pair.father, pair.mother).exceeds(diary.limit)
}

spec fn is_measured(diary: Diary, tree: Pedigree, found: Candidate) -> Bool {
  tree.bears_out(found.relatedness, found.pair.father, found.pair.mother)
    and not is_too_related(diary, tree, found.pair)
}

spec fn has_both_parents(diary: Diary, band: Band) -> Bool {
  diary.family.birds.get(band) is some(bird)
    and bird.facts.father is not none
    and bird.facts.mother is not none
}

spec fn Advice.ranks(self, diary: Diary, pair: Pair) -> Bool {
  if has_both_parents(diary, pair.father) and has_both_parents(diary, pair.mother) {
    any found in @recommended { found.pair == pair }
  } else {
    any found in @parent_unknown { found.pair == pair }
  }
}

spec fn Advice.settles(
  self,
  diary: Diary,
  tree: Pedigree,
  cock: ReadyBird,
  hen: ReadyBird,
) -> Bool {
  pair = Pair { father: cock.band, mother: hen.band }
  is_too_related(diary, tree, pair) or @ranks(diary, pair)
}

pub fn advise(diary: Diary, species: SpeciesName, day: Day) -> Advice {
  // No pair that's above the limit or still resting is ranked in either list.
  claim every found in result.recommended { is_allowed(diary, found, day) }
  claim every found in result.parent_unknown { is_allowed(diary, found, day) }

  // The figures are those two birds' own, so it's their relationship that's within the limit.
  claim every found in result.recommended { is_measured(diary, Pedigree.new(diary.family), found) }
  claim every found in result.parent_unknown {
    is_measured(diary, Pedigree.new(diary.family), found)
  }

  // A bird with an unknown parent is never recommended.
  claim every found in result.recommended {
    has_both_parents(diary, found.pair.father) and has_both_parents(diary, found.pair.mother)
  }

  // Every pair that may breed is ranked, and is recommended unless a parent is unknown.
  claim every mates: Pair {
    if can_breed(diary, mates.father, species, :male, day)
        and can_breed(diary, mates.mother, species, :female, day)
        and not is_too_related(diary, Pedigree.new(diary.family), mates) {
      result.ranks(diary, mates)
    }
  }

  var tree = Pedigree.new(diary.family), advice = Advice {}
  spec fresh = tree
  cocks = ready_birds(diary, species, :male, day)
  hens = ready_birds(diary, species, :female, day)
  for row, cock in cocks {
    invariant every i in 0..row {
      every j in 0..hens.size { advice.settles(diary, fresh, cocks[i], hens[j]) }
    }

    for hen in hens {
      pair = Pair { father: cock.band, mother: hen.band }
      relatedness = tree.relatedness(cock.band, hen.band)
      resting_since = [cock.resting_since, hen.resting_since].filter_map(since => since).max()
      if relatedness.at_least.is_above(diary.limit) {
        advice.too_related.push(pair)
      } else if cock.has_known_parents and hen.has_known_parents {
        advice.recommended.push(Candidate { pair, relatedness, resting_since })
      } else {
        advice.parent_unknown.push(Candidate { pair, relatedness, resting_since })
      }
    }
  }

  advice.recommended.sort_with(is_better)
  advice.parent_unknown.sort_with(is_better)
  advice
}

type ReadyBird { band: Band, resting_since: Day?, has_known_parents: Bool }

fn ready_birds(diary: Diary, species: SpeciesName, sex: Sex, day: Day) -> List<ReadyBird> {
  claim every found in result {
    can_breed(diary, found.band, species, sex, day)
      and found.has_known_parents == has_both_parents(diary, found.band)
  }

  claim every any_band: Band {
    if can_breed(diary, any_band, species, sex, day) {
      any found in result { found.band == any_band }
    }
  }

  var ready = List<ReadyBird>()
  for band, bird in diary.family.birds {
    invariant every done: Band {
      if can_breed(diary, done, species, sex, day) and not _rest.has(done) {
        any found in ready { found.band == done }
      }
    }

    if bird.species != species or bird.facts.sex != sex { continue }
    if status(diary, band, day) is :ready(resting_since) {
      has_known_parents = bird.facts.father is not none and bird.facts.mother is not none
      ready.push(ReadyBird { band, resting_since, has_known_parents })
    }
  }

  ready
}

// The less related pair is better, then the longer rested, and then the one with the fuller tree.
fn is_better(a: Candidate, b: Candidate) -> Bool {
  order = a.relatedness.at_least.compare(b.relatedness.at_least)
  if order != 0 { return order < 0 }

  match (a.resting_since, b.resting_since) {
    (none, some(_)) => true
    (some(_), none) => false
    (some(a_since), some(b_since)) if a_since != b_since => a_since < b_since
    else => a.relatedness.known_generations > b.relatedness.known_generations
  }
}
