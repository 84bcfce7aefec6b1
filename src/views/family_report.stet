// The list of birds, and one bird's ancestors.
import unicode
import /src/days { Day }
import /src/diary { Diary }
import /src/family { Family }
import /src/names { Band }
import /src/pairing
import ./pair_report

pub fn all_birds(diary: Diary, today: Day) -> Text {
  if diary.family.birds.is_empty() { return "No birds yet.\n" }
  unicode.format_table(bird_rows(diary, today), [])
}

fn bird_rows(diary: Diary, today: Day) -> List<List<Text>> {
  // Every bird has a row, in which a parent who isn't on record is unknown.
  claim every band, bird in diary.family.birds {
    any row in result {
      row.get(0) == "{band}"
        and (bird.facts.father is not none or row.get(4) == "unknown")
        and (bird.facts.mother is not none or row.get(5) == "unknown")
    }
  }

  var rows: List<List<Text>> = [["Band", "Species", "Sex", "Hatched", "Father", "Mother", "Status"]]
  for band, bird in diary.family.birds {
    rows.push([
      "{band}",
      "{bird.species}",
      bird.facts.sex?.name else "unknown",
      or_unknown(bird.facts.hatched),
      or_unknown(bird.facts.father),
      or_unknown(bird.facts.mother),
      pair_report.describe_status(pairing.status(diary, band, today), today),
    ])
  }

  rows
}

fn or_unknown<T: Shown>(fact: T?) -> Text {
  if fact is some(known) { "{known}" } else { "unknown" }
}

// Every line of descent is followed until it's unknown.
pub fn ancestors(family: Family, band: Band) -> Text {
  var outline = Outline { text: "{band} ({family.bird(band).species})\n" }
  outline.add_parents(family, band, "  ")
  outline.text
}

// An ancestor's parents are only listed once, or an inbred tree would double with each generation.
type Outline { text: Text, listed: Set<Band> = Set() }

fn Outline.add_parents(edit self, family: Family, band: Band, indent: Str) {
  facts = family.member(band).facts
  for (role, recorded) in [("father", facts.father), ("mother", facts.mother)] {
    is_repeat = recorded is some(repeated) and not @listed.add(repeated)
    @text += "{indent}{role}: {or_unknown(recorded)}{if is_repeat { " (see above)" } else { "" }}\n"
    if recorded is some(parent) and not is_repeat { @add_parents(family, parent, "{indent}  ") }
  }
}
