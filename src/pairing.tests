import ./entries { Entry }
import ./family { Facts }
import ./fixtures { band, between, day, diary_with, pair, shama, shama_timings, species_name }

fn bought(code: Str, sex: Sex) -> Entry { :bird(band(code), shama(), Facts { sex }) }

fn bred(code: Str, sex: Sex, father: Str, mother: Str) -> Entry {
  :bird(band(code), shama(), Facts { sex, father: band(father), mother: band(mother) })
}

// The cock A, with his sister, his half sister and two hens of another family. Their parents are
// gone.
fn flock() -> Diary {
  var diary = diary_with([
    bought("N", :male),
    bought("G", :female),
    bred("A", :male, "M", "F"),
    bred("SISTER", :female, "M", "F"),
    bred("HALF", :female, "M", "G"),
    bred("X", :female, "N", "G"),
    bred("Y", :female, "N", "G"),
  ])

  for code in ["M", "F", "N", "G"] { diary.apply(:gone(band(code), day(50))) }
  diary
}

fn names_of(candidates: [Candidate]) -> List<Text> { candidates.map(found => found.pair.name()) }

fn recommended(diary: Diary, number: Int) -> List<Text> {
  names_of(advise(diary, shama(), day(number)).recommended)
}

test "a pair may be at the limit, but not above it" {
  var diary = flock()
  diary.apply(:limit(24.9999))
  expect recommended(diary, 100) == ["A x X", "A x Y"]
  diary.apply(:limit(25))
  expect recommended(diary, 100) == ["A x X", "A x Y", "A x HALF"]
  expect advise(diary, shama(), day(100)).too_related == [pair("A", "SISTER")]
}

test "a bird is left out until 30 days after its latest nest, whoever that was with" {
  var diary = flock()
  diary.apply(:nest(1, pair("N", "X"), day(0)))
  diary.apply(:nest(2, pair("M", "X"), day(1)))
  diary.apply(:close(2, day(10)))
  expect recommended(diary, 999) == ["A x Y"]
  diary.apply(:close(1, day(70)))
  expect recommended(diary, each(60, 70, 99)) == ["A x Y"]
  expect recommended(diary, 100) == ["A x Y", "A x X"]
}

test "relatedness ranks before rest, which is that of the less rested bird" {
  var diary = flock()
  diary.apply(:limit(25))
  for at, (father, mother, closed) in [("A", "G", 10), ("N", "X", 30), ("N", "Y", 20)] {
    diary.apply(:nest(at + 1, pair(father, mother), day(0)))
    diary.apply(:close(at + 1, day(closed)))
  }

  ranked = advise(diary, shama(), day(100)).recommended
  expect names_of(ranked) == ["A x Y", "A x X", "A x HALF"]
  expect ranked.map(found => found.resting_since) == [day(20), day(30), day(10)]
}

test "a bird with an unknown parent is listed apart, until that's learned" {
  var diary = flock()
  diary.apply(bought("Z", :female))
  diary.apply(:update(band("Z"), Facts { mother: band("G") }))
  expect names_of(advise(diary, shama(), day(100)).parent_unknown) == ["A x Z"]
  expect recommended(diary, 100) == ["A x X", "A x Y"]

  diary.apply(:update(band("Z"), Facts { father: band("M") }))
  advice = advise(diary, shama(), day(100))
  expect advice.parent_unknown.is_empty() and advice.too_related.has(pair("A", "Z"))
}

test "a bird is paired only once it's surely adult, and sexed" {
  var diary = flock()
  diary.apply(:bird(band("Z"), shama(), Facts { hatched: between(0, 2) }))
  expect status(diary, band("Z"), day(301)) == :young(day(302))
  expect status(diary, band("Z"), day(302)) == :sex_unknown
  diary.apply(:update(band("Z"), Facts { sex: :female }))
  expect status(diary, band("Z"), day(302)) == :ready(none)
}

test "species aren't mixed" {
  bulbul = species_name("bulbul")
  diary =
    diary_with([:species(bulbul, shama_timings), :bird(band("B"), bulbul, Facts { sex: :male })])
  expect names_of(advise(diary, shama(), day(0)).parent_unknown) == ["M x F"]
  expect advise(diary, bulbul, day(0)) == Advice {}
}

// A chick of M or N, and of F or G, which may have had a nest with a parent.
data Youngster { sex: Sex, is_of_m: Bool, is_of_f: Bool, history: History }
type History = never_bred | nesting | closed(Near)
type Near = Int where 68 <= it <= 72

fn diary_of(youngsters: [Youngster]) -> Diary {
  var diary = diary_with([bought("N", :male), bought("G", :female)])
  for at, young in youngsters {
    father = if young.is_of_m { "M" } else { "N" }
    diary.apply(bred("{at}", young.sex, father, if young.is_of_f { "F" } else { "G" }))
    if young.history is :never_bred { continue }

    mates = if young.sex is :male { pair("{at}", "F") } else { pair("M", "{at}") }
    diary.apply(:nest(at + 1, mates, day(0)))
    if young.history is :closed(closed) { diary.apply(:close(at + 1, day(closed))) }
  }

  diary
}

test "exactly the rested pairs that share no parent are recommended" (youngsters: [Youngster; 8]) {
  var expected = List<Text>()
  for a, cock in youngsters {
    for b, hen in youngsters {
      if cock.sex is not :male or hen.sex is not :female { continue }
      if cock.is_of_m == hen.is_of_m or cock.is_of_f == hen.is_of_f { continue }
      if [cock, hen].all(young => young.history is :never_bred | :closed(68..=70)) {
        expected.push("{a} x {b}")
      }
    }
  }

  expect recommended(diary_of(youngsters), 100).sorted() == expected.sorted()
}
