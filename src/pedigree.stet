// How closely two birds are related. The measure is the additive relationship, which is twice the
// inbreeding of their chicks: 50% for siblings, 25% for half siblings and 12.5% for first cousins.
import ./family { Family }
import ./fractions { Fraction }
import ./names { Band }
import ./shares { Share }

// Every tree ends in unknown parents, who may be related, so all that it can give is a lower bound.
pub data Relatedness {
  at_least: Share,
  known_generations: Int,  // how far back both birds' trees have no gap
}

spec fn father_of(family: Family, band: Band) -> Band? { (try family.birds.get(band)).facts.father }

spec fn mother_of(family: Family, band: Band) -> Band? { (try family.birds.get(band)).facts.mother }

// Whether the bird is known, and so are all its ancestors for this many generations.
pub spec fn is_known(family: Family, bird: Band?, generations: Int) -> Bool {
  decreases max(generations + 1, 0)

  if generations < 0 { return true }
  band = bird else return false
  is_known(family, father_of(family, band), generations - 1)
    and is_known(family, mother_of(family, band), generations - 1)
}

spec fn comes_before(ids: Map<Band, Id>, parent: Band?, chick: Id) -> Bool {
  parent is not some(band) or (ids.get(band) is some(id) and id < chick)
}

spec fn has_parents_first(family: Family, ids: Map<Band, Id>) -> Bool {
  every band, id in ids {
    comes_before(ids, father_of(family, band), id)
      and comes_before(ids, mother_of(family, band), id)
  }
}

spec fn place(ids: Map<Band, Id>, bird: Band?) -> Int {
  if bird is some(band) and ids.get(band) is some(id) { Int(id) + 1 } else { 0 }
}

// The textbook's tabular method, on the family's own records. An unknown bird adds nothing.
spec fn tabular(family: Family, ids: Map<Band, Id>, one: Band?, other: Band?) -> Fraction {
  require has_parents_first(family, ids)
  decreases place(ids, one) + place(ids, other)

  (some(a), some(b)) = (one, other) else return Fraction.of(0)
  if not ids.has(a) or not ids.has(b) { return Fraction.of(0) }
  (earlier, later) = if place(ids, a) < place(ids, b) { (a, b) } else { (b, a) }
  father = father_of(family, later)
  mother = mother_of(family, later)
  if a == b {
    return Fraction.of(1).plus(tabular(family, ids, father, mother).half())
  }

  tabular(family, ids, earlier, father).plus(tabular(family, ids, earlier, mother)).half()
}

// The family, numbered so that parents come before their chicks.
type Lineage { family: ProofOnly<Family>, ids: Map<Band, Id> = Map(), birds: List<Node> = [] }
  claim has_parents_first(@family, @ids)

  // Each bird has one node, which has its parents and the depth of its first gap.
  claim every band, id in @ids { Int(id) < @birds.size and @birds[id].band == band }
  claim every at, node in @birds { @ids.get(node.band) is some(id) and Int(id) == at }
  claim every node in @birds {
    node.father == id_in(@ids, father_of(@family, node.band))
      and node.mother == id_in(@ids, mother_of(@family, node.band))
  }
  claim every node in @birds {
    every back: Int {
      is_known(@family, node.band, back) == (back <= node.known_generations)
    }
  }

type Id = index of Lineage.birds
type Node { band: ProofOnly<Band>, father: Id?, mother: Id?, known_generations: Int }

spec fn id_in(ids: Map<Band, Id>, bird: Band?) -> Id? { ids.get(try bird) }

spec fn Lineage.band_at(self, id: Id?) -> Band? { (try @birds.get(Int(try id))).band }

spec fn Lineage.relationship(self, a: Id?, b: Id?) -> Fraction {
  tabular(@family, @ids, @band_at(a), @band_at(b))
}

fn Lineage.add(edit self, family: Family, bird: Band?) -> Id? {
  proved require identical(@family, family)
  claim identical(@family, family)
  claim result == id_in(@ids, bird) and (result is none) == (bird is none)
  claim every kept, was in old @ids { @ids.get(kept) == was }

  band = try bird
  if @ids.get(band) is some(id) { return id }

  facts = family.member(band).facts
  father = @add(family, facts.father)
  mother = @add(family, facts.mother)
  if @ids.has(band) { panic("no bird is its own ancestor") }

  known_generations = if father is some(a) and mother is some(b) {
    1 + @known_generations(a, b)
  } else {
    0
  }

  @birds.push(Node { band: proof_only(band), father, mother, known_generations })
  id = Id.at(@birds, @birds.size - 1)
  @ids[band] = id
  id
}

fn Lineage.id_of(self, band: Band) -> Id { @ids.get(band) else panic("the bird is in the family") }

fn Lineage.known_generations(self, a: Id, b: Id) -> Int {
  min(@birds[a].known_generations, @birds[b].known_generations)
}

pub type Pedigree {
  lineage: Lineage,
  shares: Map<(Id, Id), Share> = Map(),  // the answers so far, since lines of descent meet often
}
  claim every key, share in @shares { share.equals(@lineage.relationship(key.0, key.1)) }

pub spec fn Pedigree.is_of(self, family: Family) -> Bool {
  identical(@lineage.family, family) and every band, _ in family.birds { @lineage.ids.has(band) }
}

pub spec fn Pedigree.relationship(self, one: Band, other: Band) -> Fraction {
  tabular(@lineage.family, @lineage.ids, one, other)
}

// Whether these are the two birds' own figures.
pub spec fn Pedigree.bears_out(self, figures: Relatedness, one: Band, other: Band) -> Bool {
  figures.at_least.equals(@relationship(one, other)) and every back: Int {
    (back <= figures.known_generations)
      == (is_known(@lineage.family, one, back) and is_known(@lineage.family, other, back))
  }
}

pub fn Pedigree.new(family: Family) -> Pedigree {
  claim result.is_of(family)

  var lineage = Lineage { family: proof_only(family) }
  for band, _ in family.birds { _ = lineage.add(family, band) }
  Pedigree { lineage }
}

pub fn Pedigree.relatedness(edit self, one: Band, other: Band) -> Relatedness {
  claim @bears_out(result, one, other)
  claim identical(@lineage, old @lineage)

  a = @lineage.id_of(one)
  b = @lineage.id_of(other)
  Relatedness { at_least: @share(a, b), known_generations: @lineage.known_generations(a, b) }
}

fn Pedigree.share(edit self, one: Id?, other: Id?) -> Share {
  claim result.equals(@lineage.relationship(one, other))
  claim identical(@lineage, old @lineage)

  (some(a), some(b)) = (one, other) else return Share.zero()

  // The later bird can't be the earlier one's ancestor, so it's the one to trace back.
  (earlier, later) = if a < b { (a, b) } else { (b, a) }
  if @shares.get((earlier, later)) is some(known) { return known }

  father = @lineage.birds[later].father
  mother = @lineage.birds[later].mother
  total = if earlier == later {
    Share.whole().plus(@share(father, mother).half())
  } else {
    @share(earlier, father).plus(@share(earlier, mother)).half()
  }

  @shares[(earlier, later)] = total
  total
}
