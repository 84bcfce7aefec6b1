// How closely two birds are related. The measure is the additive relationship, which is twice the
// inbreeding of their chicks: 50% for siblings, 25% for half siblings and 12.5% for first cousins.
import ./family { Family }
import ./names { Band }
import ./shares { Share }

// Every tree ends in unknown parents, who may be related, so all that it can give is a lower bound.
pub data Relatedness {
  at_least: Share,
  known_generations: Int,  // how far back both birds' trees have no gap
}

// The family, numbered so that parents come before their chicks.
pub type Pedigree {
  ids: Map<Band, Id> = Map(),
  birds: List<Node> = [],
  shares: Map<(Id, Id), Share> = Map(),  // the answers so far, since lines of descent meet often
}

type Id = index of Pedigree.birds
type Node { parents: List<Id>, known_generations: Int }

pub fn Pedigree.new(family: Family) -> Pedigree {
  var pedigree = Pedigree {}
  for band, _ in family.birds { _ = pedigree.add(family, band) }
  pedigree
}

fn Pedigree.add(edit self, family: Family, band: Band) -> Id {
  if @ids.get(band) is some(id) { return id }

  var parents = List<Id>()
  for parent in family.member(band).facts.parents() { parents.push(@add(family, parent)) }
  known_generations = match parents {
    [father, mother] => 1 + min(@birds[father].known_generations, @birds[mother].known_generations)
    else => 0
  }

  @birds.push(Node { parents, known_generations })
  id = Id.at(@birds, @birds.size - 1)
  @ids[band] = id
  id
}

pub fn Pedigree.relatedness(edit self, one: Band, other: Band) -> Relatedness {
  a = @id_of(one)
  b = @id_of(other)
  known_generations = min(@birds[a].known_generations, @birds[b].known_generations)
  Relatedness { at_least: @share(a, b), known_generations }
}

fn Pedigree.id_of(self, band: Band) -> Id { @ids.get(band) else panic("the bird is in the family") }

fn Pedigree.share(edit self, a: Id, b: Id) -> Share {
  // The later bird can't be the earlier one's ancestor, so it's the one to trace back.
  (earlier, later) = if a < b { (a, b) } else { (b, a) }
  if @shares.get((earlier, later)) is some(known) { return known }

  parents = copy @birds[later].parents
  var total = Share.zero()
  if earlier == later {
    total = Share.whole()
    if parents is [father, mother] { total = total.plus(@share(father, mother).half()) }
  } else {
    for parent in parents { total = total.plus(@share(earlier, parent).half()) }
  }

  @shares[(earlier, later)] = total
  total
}
