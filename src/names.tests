test "a band is the same however it's typed" {
  expect Band.read(each("JV-27-1", "jv 27 1", " Jv - 27--1 ")) == Band { code: "JV-27-1" }
}

test "where a band's parts divide matters" { expect Band.read("1-23") != Band.read("12-3") }

test "a band can't be blank, or hide a character" {
  expect Band.read(each("", " - ", "A\n1", "A\t1", "A\u{200b}1", "\u{410}1")) is none
}

test "a species is the same however it's typed" {
  expect SpeciesName.read(each("Murai Batu", "murai-batu ")) == SpeciesName { words: "murai-batu" }
}

test "a name that was accepted reads back the same" (text: Text) {
  if Band.read(text) is some(band) { expect Band.read("{band}") == band }
  if SpeciesName.read(text) is some(name) { expect SpeciesName.read("{name}") == name }
}

// Separators, spaces, accents, and letters whose case is irregular.
const awkward: List<Str> = [
  "",
  "a",
  "-",
  " ",
  "\u{a0}",
  "\u{2003}",
  "\u{3000}",
  "\u{301}",
  "\u{200b}",
  "İ",
  "ß",
  "Σ",
]

test "a name of awkward characters is saved in a form that reads back, with no space in it" {
  for a in awkward {
    for b in awkward {
      for c in awkward {
        name = SpeciesName.read("{a}{b}{c}") else continue
        expect SpeciesName.read("{name}") == name
        expect not "{name}".char_list().any(char => char.is_space())
      }
    }
  }
}
