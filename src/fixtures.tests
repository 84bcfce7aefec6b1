// Short ways for tests to write values.
import ./days { Day, Span }
import ./names { Band, SpeciesName }
import ./nests { Nest, Pair }

pub fn day(number: Int) -> Day { Day { number } }

pub fn on(number: Int) -> Span { Span.only(day(number)) }

pub fn band(code: Str) -> Band { Band.read(code) else panic("a test's band is valid") }

pub fn species_name(name: Str) -> SpeciesName {
  SpeciesName.read(name) else panic("a test's name is valid")
}

pub fn shama() -> SpeciesName { species_name("shama") }

pub fn between(first: Int, last: Int) -> Span { Span { first: day(first), last: day(last) } }

// A nest that was opened on day 0, with an egg laid on each of these days.
pub fn nest_with_eggs(laid: [Int]) -> Nest {
  var nest = Nest.new(Pair { father: band("M"), mother: band("F") }, shama(), day(0))
  for index, number in laid { nest.lay(index + 1, on(number)) }
  nest
}
