import ./entries { Percent }
import ./family { Facts, Sex }
import ./fixtures { band, shama }

// Birds are numbered from 0, and the even ones are male.
data Parents { father: Int? = none, mother: Int? = none }

fn numbered(bird: Int) -> Band { band("{bird}") }

// Adds the youngest first, as when a keeper learns a bird's ancestry later.
fn pedigree_of(birds: [Parents]) -> Pedigree {
  var family = Family.new()
  for bird in reverse 0..birds.size {
    family.add(numbered(bird), shama(), Facts { sex: Sex.all[bird % 2] })
  }

  for bird, parents in birds {
    facts = Facts { father: parents.father.map(numbered), mother: parents.mother.map(numbered) }
    family.update(numbered(bird), facts)
  }

  Pedigree.new(family)
}

fn related(birds: [Parents], a: Int, b: Int) -> Relatedness {
  var pedigree = pedigree_of(birds)
  pedigree.relatedness(numbered(a), numbered(b))
}

const bought = Parents {}

fn of(father: Int?, mother: Int?) -> Parents { Parents { father, mother } }

table Relatives    | a: Int | b: Int | percent: Percent | known_generations: Int {
  strangers        | 0      | 1      | 0                | 0
  parent_and_chick | 0      | 3      | 50               | 0
  siblings         | 2      | 3      | 50               | 1
  half_siblings    | 4      | 6      | 25               | 0
  uncle_and_niece  | 2      | 5      | 25               | 0
  first_cousins    | 4      | 5      | 12.5             | 0
  inbred_siblings  | 7      | 8      | 75               | 2
}

test "the textbook relatives" {
  birds = [
    bought,
    bought,
    of(0, 1),
    of(0, 1),
    of(2, none),
    of(none, 3),
    of(2, none),
    of(2, 3),
    of(2, 3),
  ]
  case = each(Relatives.all)
  found = related(birds, case.a, case.b)
  expect found.at_least.percent() == case.percent
  expect found.known_generations == case.known_generations
}

test "an ancestor 100 generations back still takes half siblings over 25%" {
  // Two lines of hens descend from hen 1, and cock 0 breeds with the last of each.
  var birds: List<Parents> = [bought, bought]
  for bird in 2..=401 {
    birds.push(if bird % 2 == 0 { bought } else { of(none, max(bird - 4, 1)) })
  }

  birds += [of(0, 399), of(0, 401), of(0, none)]

  expect related(birds, 402, 403).at_least.percent() == 25
  expect related(birds, 402, 403).at_least.is_above(25)
  expect not related(birds, 402, 404).at_least.is_above(25)
}

// The definition, with no formula. It tries every way that the birds could inherit one gene, and
// counts how often a copy in `a` and a copy in `b` came from the same original.
fn by_dropping_genes(birds: [Parents], a: Int, b: Int) -> Percent {
  ways = 1 << (2 * birds.size)
  var matches = 0
  for way in 0..ways {
    var genes = List<Int>()
    for parents in birds {
      for parent in [parents.father, parents.mother] {
        coin = (way >> genes.size) & 1
        genes.push(if parent is some(known) { genes[2 * known + coin] } else { genes.size })
      }
    }

    for gene in genes[2 * a..2 * a + 2] {
      matches += genes[2 * b..2 * b + 2].count(other => other == gene)
    }
  }

  Percent.from_ratio(50 * matches, ways, :down) else panic("it's at most 200")
}

// Chooses an earlier bird of this sex, or none.
fn pick_parent(choice: u8, first_of_sex: Int, bird: Int) -> Int? {
  parent = first_of_sex + 2 * (Int(choice) % (bird / 2 + 1))
  if parent < bird { parent } else { none }
}

test "relatedness agrees with following the genes" (choices: [(u8, u8); 6], one: u8, other: u8) {
  var birds = List<Parents>()
  for bird, (father, mother) in choices {
    birds.push(of(pick_parent(father, 0, bird), pick_parent(mother, 1, bird)))
  }

  a = 5 - Int(one) % 6
  b = 5 - Int(other) % 6
  expect related(birds, a, b).at_least.percent() == by_dropping_genes(birds, a, b)
}
