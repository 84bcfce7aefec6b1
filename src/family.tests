import ./fixtures { band, day, on, shama, species_name }

fn three_generations() -> Family {
  var family = Family.new()
  family.add(band("A"), shama(), Facts { sex: :male })
  family.add(band("B"), shama(), Facts { sex: :female })
  family.add(band("C"), shama(), Facts { sex: :male, father: band("A"), mother: band("B") })
  family.add(band("D"), shama(), Facts { sex: :female, father: band("C") })
  family
}

test "a band isn't reused, even for another species after its bird has gone" {
  var family = three_generations()
  family.mark_gone(band("A"), day(5))
  expect family.add(band("a"), species_name("bulbul"), Facts {}) fails :band_taken(_)
  expect family.mark_gone(band("A"), day(6)) fails :gone(_, _)
}

test "a parent is a recorded bird of the right sex and species" {
  var family = three_generations()
  expect family.add(band("E"), shama(), Facts { father: band("E") }) fails :no_such_bird(_)
  expect family.add(band("E"), shama(), Facts { father: band("B") }) fails :wrong_sex(_, :male)
  expect family.update(band("B"), Facts { mother: band("A") }) fails :wrong_sex(_, :female)
  expect family.add(band("E"), species_name("bulbul"), Facts {
    mother: band("B"),
  }) fails :wrong_species(_, _)
}

test "an update adds or corrects the facts that it gives" {
  var family = three_generations()
  family.update(band("D"), Facts { sex: :female, hatched: on(3), mother: band("B") })
  family.update(band("D"), Facts { sex: :male, father: band("A") })
  expect family.bird(band("D")).facts
    == Facts { sex: :male, hatched: on(3), father: band("A"), mother: band("B") }
}

test "a parent's sex can't change" {
  var family = three_generations()
  expect family.update(band("C"), Facts { sex: :female }) fails :has_bred(_)
}

test "no bird becomes its own ancestor" {
  var family = three_generations()
  expect family.update(band("A"), Facts { father: band(each("A", "C")) }) fails :own_ancestor(_)
  expect family.update(band("A"), Facts { mother: band("D") }) fails :own_ancestor(_)
}
