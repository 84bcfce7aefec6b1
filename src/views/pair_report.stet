// Advice on pairings, in words.
import unicode
import /src/days { Day }
import /src/diary { Diary }
import /src/names { Band, SpeciesName }
import /src/nests { Pair }
import /src/pairing { Candidate, Status }
import /src/pedigree { Pedigree, Relatedness }
import ./log

pub data Question { day: Day, species: SpeciesName?, bird: Band?, top: Size }

fn Question.is_about(self, pair: Pair) -> Bool { @bird is not some(band) or pair.has(band) }

pub fn all_advice(diary: Diary, question: Question) -> Text {
  var species = diary.species.keys()
  if question.bird is some(band) { species = [diary.family.bird(band).species] }
  if question.species is some(name) {
    diary.check_species(name)
    species = [name]
  }

  "Pairs for {question.day}, with a relatedness limit of {log.percent(diary.limit)}\n"
    + species.map(name => species_advice(diary, name, question)).join("")
}

fn species_advice(diary: Diary, species: SpeciesName, question: Question) -> Text {
  // Only the recommended pairs come between "recommended" and the next heading.
  spec best = ranking(pairing.advise(diary, species, question.day).recommended, question)
  spec opening = "\n{species}, recommended:\n" + (best else "  none\n")
  claim result == opening
    or result.starts_with(opening + "\n{species}, not recommended, since a parent is unknown")
    or result.starts_with(opening + "\n{species}, left out:")

  advice = pairing.advise(diary, species, question.day)
  var text = "\n{species}, recommended:\n{ranking(advice.recommended, question) else "  none\n"}"
  if ranking(advice.parent_unknown, question) is some(rows) {
    text += "\n{species}, not recommended, since a parent is unknown and they may be close kin:\n{rows}"
  }

  var left_out = birds_left_out(diary, species, question.day)
  too_related = advice.too_related.count(pair => question.is_about(pair))
  if too_related > 0 {
    left_out += "  {too_related.with_noun("pair", "pairs")} above the limit\n"
  }

  if left_out.is_empty() { text } else { "{text}\n{species}, left out:\n{left_out}" }
}

fn ranking(candidates: [Candidate], question: Question) -> Text? {
  spec wanted = candidates.filter(found => question.is_about(found.pair))
  claim (result is none) == wanted.is_empty()
  claim if result is some(printed) {
    printed.starts_with(
      unicode.format_table(pair_rows(wanted.first_items(question.top), question.day), [])
    )
  }

  asked_for = candidates.filter(found => question.is_about(found.pair))
  if asked_for.is_empty() { return none }

  hidden = asked_for.size - question.top
  text = unicode.format_table(pair_rows(asked_for.first_items(question.top), question.day), [])
  if hidden > 0 { "{text}  and {hidden} more (see --top)\n" } else { text }
}

fn pair_rows(candidates: [Candidate], day: Day) -> List<List<Text>> {
  // Below the headings, each pair has one row, with its own figures.
  claim result.size == 1 + candidates.size
  claim every at, found in candidates {
    result[at + 1].get(2) == found.pair.name()
      and result[at + 1].get(3) == figure(found.relatedness)
      and result[at + 1].get(4) == ancestry(found.relatedness)
  }

  // The empty first column indents the table.
  var rows: List<List<Text>> = [["", "", "Pair", "Relatedness", "Ancestry", "Rested"]]
  for at, found in candidates {
    rested = rest(found.resting_since, day) else "no nest on record"
    related = found.relatedness
    rows.push(["", "{at + 1}.", found.pair.name(), figure(related), ancestry(related), rested])
  }

  rows
}

fn birds_left_out(diary: Diary, species: SpeciesName, day: Day) -> Text {
  var text = ""
  for band, bird in diary.family.birds {
    if bird.species != species { continue }
    status = pairing.status(diary, band, day)
    if status is not :ready(_) | :gone(_) { text += "  {band}: {describe_status(status, day)}\n" }
  }

  text
}

internal fn describe_status(status: Status, day: Day) -> Text {
  match status {
    :ready(since) => if rest(since, day) is some(time) { "ready, rested {time}" } else { "ready" }
    :gone(since) => "gone since {since}"
    :nesting(nest) => "busy with nest {nest}"
    :resting(ready_on) => "resting, ready on {ready_on}"
    :young(adult_on) => "young, adult on {adult_on}"
    :sex_unknown => "not sexed yet"
  }
}

fn rest(since: Day?, day: Day) -> Text? { day.days_since(try since).with_noun("day", "days") }

pub fn comparison(diary: Diary, one: Band, other: Band) -> Text {
  // It gives these two birds' own figure, and where their ancestry is unknown.
  claim if succeeds {
    any own: Relatedness {
      Pedigree.new(diary.family).bears_out(own, one, other)
        and result.starts_with("Relatedness of {one} and {other}: " + figure(own))
        and result.ends_with("Ancestry: " + ancestry(own) + "\n")
    }
  }

  for band in [one, other] { _ = diary.family.bird(band) }
  var tree = Pedigree.new(diary.family)
  related = tree.relatedness(one, other)

  var text = "Relatedness of {one} and {other}: {figure(related)}"
  if related.at_least.is_above(diary.limit) {
    text += ", ABOVE the limit of {log.percent(diary.limit)}"
  }

  "{text}\nAncestry: {ancestry(related)}\n"
}

fn figure(related: Relatedness) -> Text {
  // This never gives a figure as exact, and never says 0%, which would read as unrelated.
  spec bound = related.at_least.percent()
  claim if bound > 0 {
    result == "at least " + log.percent(bound)
  } else {
    result.starts_with("unknown")
  }

  if related.at_least.is_zero() { return "unknown (no link on record)" }
  percent = related.at_least.percent()
  if percent == 0 { "unknown (a distant link)" } else { "at least {log.percent(percent)}" }
}

fn ancestry(related: Relatedness) -> Text {
  // No tree is ever called complete.
  claim result.contains("unknown")

  match related.known_generations {
    0 => "a parent is unknown"
    1 => "a grandparent is unknown"
    2 => "a great-grandparent is unknown"
    else => "unknown from {related.known_generations + 1} generations back"
  }
}
