// Short ways for tests to write values.
import ./days { Day, Span, Wait }
import ./diary { Diary }
import ./entries { EggId, Entry, Timings }
import ./family { Facts }
import ./names { Band, SpeciesName }
import ./nests { Nest, Pair }

pub fn day(number: Int) -> Day { Day { number } }

pub fn on(number: Int) -> Span { Span.only(day(number)) }

pub fn band(code: Str) -> Band { Band.read(code) else panic("a test's band is valid") }

pub fn species_name(name: Str) -> SpeciesName {
  SpeciesName.read(name) else panic("a test's name is valid")
}

pub fn shama() -> SpeciesName { species_name("shama") }

pub fn between(first: Int, last: Int) -> Span { Span { first: day(first), last: day(last) } }

// A nest that was opened on day 0, with an egg laid on each of these days.
pub fn nest_with_eggs(laid: [Int]) -> Nest {
  var nest = Nest.new(pair("M", "F"), shama(), day(0))
  for index, number in laid { nest.lay(index + 1, on(number)) }
  nest
}

pub fn pair(father: Str, mother: Str) -> Pair {
  Pair { father: band(father), mother: band(mother) }
}

pub const shama_timings = Timings {
  incubation: Wait { least: 11, most: 15 },
  band_age: Wait { least: 5, most: 7 },
  rest: 30,
  adult_age: 300,
}

// The species, the male M and the female F, whose parents are unknown.
pub fn first_entries() -> List<Entry> {
  [
    :species(shama(), shama_timings),
    :bird(band("M"), shama(), Facts { sex: :male }),
    :bird(band("F"), shama(), Facts { sex: :female }),
  ]
}

// A diary with the first entries, and then these.
pub fn diary_with(entries: [Entry]) -> Diary {
  var diary = Diary.new()
  for entry in first_entries() + entries { diary.apply(entry) }
  diary
}

pub fn egg_id(nest: Int, egg: Int) -> EggId { EggId { nest, egg } }

// The entries for a nest of M and F that's opened on this day, with an egg on each of the next
// three.
pub fn clutch(nest: Int, opened: Int) -> List<Entry> {
  var entries: List<Entry> = [:nest(nest, pair("M", "F"), day(opened))]
  for egg in 1..=3 { entries.push(:egg(egg_id(nest, egg), on(opened + egg))) }
  entries
}
