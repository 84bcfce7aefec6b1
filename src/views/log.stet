// Entries, in words.
import printf
import /src/entries { EggId, Entry, Percent }
import /src/family { Facts }
import /src/journal { Journal }
import /src/nests { Loss, Visit }

pub fn all_entries(journal: Journal) -> Text {
  var text = ""
  for at, line in journal.lines {
    text += "{at + 1}. {if line.is_undone { "(undone) " } else { "" }}{describe(line.entry)}\n"
  }

  text
}

pub fn describe(entry: Entry) -> Text {
  match entry {
    :species(name, timings) =>
      "{name} hatches in {timings.incubation} days, is banded at {timings.band_age}, "
        + "rests for {timings.rest} and is adult at {timings.adult_age}"
    :limit(limit) => "relatedness limit set to {percent(limit)}"
    :bird(band, species, facts) => "{species} {band} added{known_facts(facts)}"
    :update(band, facts) => "{band} updated{known_facts(facts)}"
    :gone(band, day) => "{band} gone on {day}"
    :nest(number, pair, day) => "nest {number} opened for {pair.name()} on {day}"
    :egg(id, days) => "{egg_name(id)} laid on {days}"
    :sitting(number, day) => "nest {number}: the hen started sitting on {day}"
    :unhatched(number, day) => "nest {number}: eggs still unhatched on {day}"
    :hatch(id, days) => "{egg_name(id)} hatched on {days}"
    :found(id, days) => "{egg_name(id)} found hatched on {days.last}"
    :loss(id, loss) => "{egg_name(id)} lost on {loss_details(loss)}"
    :band(id, band, day) => "nest {id.nest}: chick {id.egg} banded {band} on {day}"
    :close(number, day) => "nest {number} closed on {day}"
    :visit(number, visit) => "nest {number} visited on {visit.day}: {counts(visit)}"
    :reband(from, to, day) => "{from} rebanded {to} on {day}"
  }
}

pub fn percent(amount: Percent) -> Text { "{amount.text().without_trailing_zeros()}%" }

pub fn loss_details(loss: Loss) -> Text {
  why = loss.why else return "{loss.day}"
  "{loss.day} ({printf.replace_control_chars(why)})"
}

fn egg_name(id: EggId) -> Text { "nest {id.nest}: egg {id.egg}" }

fn counts(visit: Visit) -> Text {
  present = "eggs {visit.eggs}, chicks {visit.chicks}"
  if visit.lost == 0 { present } else { "{present}, lost {visit.lost}" }
}

fn known_facts(facts: Facts) -> Text {
  var text = ""
  if facts.sex is some(sex) { text += ", {sex.name}" }
  if facts.hatched is some(days) { text += ", hatched on {days}" }
  if facts.father is some(father) { text += ", father {father}" }
  if facts.mother is some(mother) { text += ", mother {mother}" }
  text
}
