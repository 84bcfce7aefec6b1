// The family tree: every banded bird, and what's known of its parents.
import ./days { Day, Span }
import ./names { Band, SpeciesName }

pub type Sex = male | female

// What's known about a bird. A none means unknown.
pub data Facts {
  sex: Sex? = none,
  hatched: Span? = none,
  father: Band? = none,
  mother: Band? = none,
}

pub data Bird { species: SpeciesName, facts: Facts, gone: Day? = none }

pub type Family {
  pub readonly birds: Map<Band, Bird> = Map(),
  pub readonly replaced: Map<Band, Band> = Map(),  // each old band, and what its bird wears now
}
  // A band stays with its bird until it's replaced, even once the bird has gone.
  claim every method except [reband] {
    every band, was in old @birds { @birds.get(band) is some(now) and now.species == was.species }
  }

  // No bird ever wears a band that was replaced.
  claim every retired, worn in @replaced { not @birds.has(retired) and @birds.has(worn) }
  claim every method {
    every retired, _ in old @replaced { @replaced.has(retired) }
  }

  // A parent goes by the band that it wears.
  claim every _, bird in @birds {
    (bird.facts.father is not some(father) or @birds.has(father))
      and (bird.facts.mother is not some(mother) or @birds.has(mother))
  }

// What the bird that was given this band wears now.
pub spec fn Family.band_now(self, band: Band) -> Band { @replaced.get(band) else band }

pub spec fn Bird.rebanded(self, from: Band, to: Band) -> Bird {
  father = if @facts.father == from { some(to) } else { @facts.father }
  mother = if @facts.mother == from { some(to) } else { @facts.mother }
  Bird { ..self, facts: Facts { ..@facts, father, mother } }
}

pub type FamilyError =
  | no_such_bird(Band)
  | band_taken(Band)
  | band_replaced(Band, worn_now: Band)
  | wrong_sex(Band, Sex)
  | wrong_species(Band, SpeciesName)
  | has_bred(Band)
  | own_ancestor(Band)
  | gone(Band, Day)

pub FamilyError is Shown {
  fn text(self) -> Text {
    match self {
      :no_such_bird(band) => "no bird wears band {band}"
      :band_taken(band) => "band {band} already belongs to a bird"
      :band_replaced(band, now) => "band {band} was replaced by {now}, and can't be used again"
      :wrong_sex(band, needed) => "{band} isn't recorded as a {needed.name}"
      :wrong_species(band, needed) => "{band} isn't a {needed}"
      :has_bred(band) => "{band} is recorded as a parent, so its sex can't change"
      :own_ancestor(band) => "that would make {band} its own ancestor"
      :gone(band, day) => "{band} has been gone since {day}"
    }
  }
}

pub fn Facts.parents(self) -> List<Band> {
  claim every band: Band { result.has(band) == (@father == band or @mother == band) }

  [@father, @mother].filter_map(parent => parent)
}

pub fn Bird.is_resexed_by(self, news: Facts) -> Bool {
  @facts.sex is some(was) and news.sex is some(now) and was != now
}

pub fn Family.new() -> Family { Family {} }

pub fn Family.bird(self, band: Band) -> read Bird {
  @birds.get(band) else fail FamilyError.no_such_bird(band)
}

// Looks up a band that came from the tree itself, and not from the keeper.
pub fn Family.member(self, band: Band) -> read Bird {
  @birds.get(band) else panic("no bird ever leaves the tree")
}

pub fn Family.check_parent(self, band: Band, sex: Sex, species: SpeciesName) {
  parent = @bird(band)
  if parent.facts.sex != sex { fail FamilyError.wrong_sex(band, sex) }
  if parent.species != species { fail FamilyError.wrong_species(band, species) }
}

fn Family.check_parents(self, facts: Facts, species: SpeciesName) {
  if facts.father is some(father) { @check_parent(father, :male, species) }
  if facts.mother is some(mother) { @check_parent(mother, :female, species) }
}

fn Family.check_unused(self, band: Band) {
  if @birds.has(band) { fail FamilyError.band_taken(band) }
  if @replaced.get(band) is some(now) { fail FamilyError.band_replaced(band, now) }
}

pub fn Family.add(edit self, band: Band, species: SpeciesName, facts: Facts) {
  claim if (old @birds).has(band) or (old @replaced).has(band) { fails }
  claim if succeeds { @birds.get(band) == Bird { species, facts } }
  claim if fails { identical(self, old self) }

  @check_unused(band)
  @check_parents(facts, species)
  @birds[band] = Bird { species, facts }
}

// Adds or corrects the facts that are given, and keeps the others.
pub fn Family.update(edit self, band: Band, news: Facts) {
  bird = @bird(band)
  if bird.is_resexed_by(news) and @birds.any((_, other) => other.facts.parents().has(band)) {
    fail FamilyError.has_bred(band)
  }

  @check_parents(news, bird.species)
  if @with_ancestors(news.parents()).has(band) { fail FamilyError.own_ancestor(band) }

  facts = Facts {
    sex: news.sex else bird.facts.sex,
    hatched: news.hatched else bird.facts.hatched,
    father: news.father else bird.facts.father,
    mother: news.mother else bird.facts.mother,
  }

  @birds[band] = Bird { ..bird, facts }
}

// The bird died or left the keeper's care. It stays in the tree as an ancestor.
pub fn Family.mark_gone(edit self, band: Band, day: Day) {
  edit bird = @birds.get(band) else fail FamilyError.no_such_bird(band)
  if bird.gone is some(since) { fail FamilyError.gone(band, since) }
  bird.gone = day
}

pub fn Family.reband(edit self, from: Band, to: Band) {
  // It takes just a bird that hasn't gone, and a band that none has worn.
  claim succeeds
    == ((old @birds).get(from) is some(wearer)
      and wearer.gone is none
      and not (old @birds).has(to)
      and not (old @replaced).has(to))
  claim if fails { identical(self, old self) }

  // The tree has the same birds and facts, but for that band.
  claim if succeeds {
    every band, was in old @birds {
      @birds.get(band.rebanded(from, to)) == was.rebanded(from, to)
    }
  }

  claim if succeeds {
    every band, _ in @birds { band != from and (old @birds).has(band.rebanded(to, from)) }
  }

  claim if succeeds {
    every band: Band {
      @band_now(band) == (old self).band_now(band).rebanded(from, to)
    }
  }

  bird = @bird(from)
  if bird.gone is some(since) { fail FamilyError.gone(from, since) }
  @check_unused(to)

  // The removal moves the last entry into the gap, so the bird keeps its place in the reports.
  @birds[to] = bird
  @birds.swap_remove(from)

  spec moved = @birds
  for _, edit child in @birds {
    invariant every band, _ in @birds { moved.has(band) }
    invariant every band, was in moved {
      @birds.get(band) == if _rest.has(band) { was } else { was.rebanded(from, to) }
    }

    if child.facts.father == from { child.facts.father = to }
    if child.facts.mother == from { child.facts.mother = to }
  }

  for _, edit worn in @replaced {
    if worn == from { worn = to }
  }

  @replaced[from] = to
}

fn Family.with_ancestors(self, take bands: List<Band>) -> Set<Band> {
  var found = Set<Band>()
  while bands.pop() is some(band) {
    if found.add(band) { bands.append(@member(band).facts.parents()) }
  }

  found
}
