// Short ways for tests to write values.
import ./days { Day, Span }
import ./names { Band, SpeciesName }

pub fn day(number: Int) -> Day { Day { number } }

pub fn on(number: Int) -> Span { Span.only(day(number)) }

pub fn band(code: Str) -> Band { Band.read(code) else panic("a test's band is valid") }

pub fn species_name(name: Str) -> SpeciesName {
  SpeciesName.read(name) else panic("a test's name is valid")
}

pub fn shama() -> SpeciesName { species_name("shama") }
