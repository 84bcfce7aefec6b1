// Drawn flocks, and a plain model of what the reports should say of them.
import random
import /src/diary { Diary }
import /src/family { Facts, Sex }
import /src/fixtures { band, day, diary_with, pair, shama }
import /src/names { Band }

// A flock's birds are numbered from 0, and the even ones are male.
pub data Member { father: Int?, mother: Int?, history: History = :never_bred }

pub type History = never_bred | gone | nesting | closed(Int)

const generation_size = 4

// Five generations, in which one parent in ten is unknown, and some are from two generations back.
pub fn drawn(seed: u64) -> List<Member> {
  var rng = random.new(seed), flock = List<Member>()
  for bird in 0..5 * generation_size {
    father = draw_parent(edit rng, bird, :male)
    mother = draw_parent(edit rng, bird, :female)
    history: History = match rng.below(8) {
      0 => :gone
      1 => :nesting
      2..=4 => :closed(68 + rng.below(4))
      else => :never_bred
    }

    flock.push(Member { father, mother, history })
  }

  flock
}

fn draw_parent(edit rng: random.Rng, bird: Int, sex: Sex) -> Int? {
  generation = bird / generation_size - if rng.below(5) == 0 { 2 } else { 1 }
  if generation < 0 or rng.below(10) == 0 { return none }
  generation * generation_size + 2 * rng.below(2) + Int(sex)
}

pub fn band_of(bird: Int) -> Band { band("B{bird}") }

// Each nest was with M or F, who aren't of the flock, and have gone.
pub fn diary_of(flock: [Member]) -> Diary {
  var diary = diary_with([:gone(band("M"), day(0)), :gone(band("F"), day(0))])
  for bird, member in flock {
    sex = Sex.all[bird % 2]
    facts = Facts { sex, father: member.father.map(band_of), mother: member.mother.map(band_of) }
    diary.apply(:bird(band_of(bird), shama(), facts))

    mates = if sex is :male { pair("B{bird}", "F") } else { pair("M", "B{bird}") }
    if member.history is :nesting | :closed(_) { diary.apply(:nest(bird + 1, mates, day(0))) }
    if member.history is :closed(closed) { diary.apply(:close(bird + 1, day(closed))) }
    if member.history is :gone { diary.apply(:gone(band_of(bird), day(0))) }
  }

  diary
}

// How many generations back the bird's nearest unknown ancestor is.
pub fn first_gap(flock: [Member], bird: Int?) -> Int {
  known = bird else return 0
  1 + min(first_gap(flock, flock[known].father), first_gap(flock, flock[known].mother))
}

// The chance that a gene from each is the same by descent. A float holds so few halvings exactly.
pub fn kinship(flock: [Member], one: Int?, other: Int?) -> F64 {
  (some(a), some(b)) = (one, other) else return 0
  Member { father, mother, .. } = flock[max(a, b)]
  if a == b { return (1 + kinship(flock, father, mother)) / 2 }
  (kinship(flock, min(a, b), father) + kinship(flock, min(a, b), mother)) / 2
}

// A report's lines, without the padding of its tables.
pub fn unpadded(report: Str) -> List<Text> {
  report.lines().map(line => line.words().list().join(" "))
}
