// The names that the keeper types. Each has one spelling, so that a slip of the shift key or the
// space bar can't make one bird or species into two.
import unicode

// What's stamped on a leg band, in capitals, with hyphens between its parts.
pub type Band { code: Text }

pub Band is Ordered

pub Band is Shown {
  fn text(self) -> Text { @code }
}

pub Band is FromText {
  misfit = "must be a band's code in ASCII, such as JV-27-001"

  fn read(text: Str) -> Band? {
    if not text.is_ascii() { return none }
    Band { code: try hyphenate(text.upper_ascii()) }
  }
}

// The band that this one's bird wears once `from` has been replaced by `to`.
pub fn Band.rebanded(self, from: Band, to: Band) -> Band {
  if self == from { to } else { self }
}

// In lower case, with hyphens between its words.
pub type SpeciesName { words: Text }

pub SpeciesName is Shown {
  fn text(self) -> Text { @words }
}

pub SpeciesName is FromText {
  misfit = "must be a species' name, such as murai-batu"

  fn read(text: Str) -> SpeciesName? {
    SpeciesName { words: try hyphenate(unicode.name_key(text)) }
  }
}

// Returns none if the name is blank or can't be printed safely.
fn hyphenate(name: Str) -> Text? {
  parts = unicode.split_where(name, char => char == '-' or char.is_space())
  words = parts.filter(word => not word.is_empty())
  if words.is_empty() or name.char_list().any(char => char.is_unsafe_to_print()) { return none }
  words.join("-")
}
