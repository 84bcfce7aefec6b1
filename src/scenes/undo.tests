// Undoing a nest's entries. Finds and rebands have more, in their own files.
import server/scenarios
import ./helpers {
  add_species, enter, expect_needed_by, first_visit, lay_three_eggs, output_of, second_visit,
  with_nest, with_one_egg, with_pair,
}

test "undoing a hatching can't make a later sighting count for its egg" with scenarios {
  with_pair(() => {
    lay_three_eggs()
    enter(["hatch 1 1 --on 2027-01-16", "unhatched 1 --on 2027-01-18"])
    expect_needed_by(9, 10)

    enter(["undo 10", "undo 9", "hatch 1 1 --on 2027-01-15..2027-01-18"])
    expect output_of("today").contains("chick 1: TRY THE BAND")
  })
}

test "undoing a hatching can't turn a lost chick into a failed egg" with scenarios {
  with_pair(() => {
    lay_three_eggs()
    enter(["hatch 1 1 --on 2027-01-16", "loss 1 1 --why fell"])
    expect_needed_by(9, 10)
  })
}

test "an egg isn't undone ahead of a later sighting, so correcting it loses none" with scenarios {
  with_nest("2026-12-01", () => {
    enter(["egg 1 --on 2026-12-02", "egg 1 --on 2026-12-04", "unhatched 1 --on 2026-12-17"])
    expect_needed_by(6, 7)

    enter(["undo 7", "undo 6", "egg 1 --on 2026-12-03", "unhatched 1 --on 2026-12-17"])
    expect output_of("hatch 1 2 --found --on 2026-12-18")
      .contains("hatched 2026-12-17..2026-12-18, band fits 2026-12-23..2026-12-24")
  })
}

test "a later visit takes over the eggs of one that's undone" with scenarios {
  with_one_egg(() => {
    enter([first_visit, second_visit])
    expect output_of("undo 6") == "Undid entry 6: nest 1 visited on 2026-12-05: eggs 3, chicks 0\n"
    expect output_of("nests 1") == """
      Nest 1: shama M x F, open since 2026-12-01
        3 laid: 1 incubating, 1 failed, 1 hatched
        egg 1: laid 2026-12-03, failed 2026-12-16
        egg 2: laid 2026-12-01..2026-12-16, hatched 2026-12-12..2026-12-16, band may fit 2026-12-17..2026-12-23
        egg 3: laid 2026-12-01..2026-12-16, incubating, due 2026-12-16..2026-12-31
        Expecting 11-15 days of incubation, from the species' timing.

      """
  })
}

test "a visit isn't undone if a later visit or closing needs its loss" with scenarios {
  later = each("visit 1", "close 1")
  with_one_egg(() => {
    enter(["visit 1 --lost 1", later])
    expect_needed_by(6, 7)
  })
}

// Entries 6 to 8 are two more eggs, and the first egg's chick.
fn add_two_eggs_and_a_chick() {
  enter(["egg 1 --on 2026-12-04", "egg 1 --on 2026-12-05", "hatch 1 1 --on 2026-12-15"])
}

// The diary could be replayed with or without each of these, so only undo's own rule refuses.
const egg_records: List<Str> = [
  "egg 1",
  "hatch 1 2",
  "hatch 1 2 --on 2027-01-20",
  "loss 1 2",
  "loss 1 1",
  "band 1 1 C",
]

test "a visit isn't undone ahead of a later record of its nest's eggs" with scenarios {
  later = each(egg_records + ["unhatched 1"])
  with_one_egg(() => {
    add_two_eggs_and_a_chick()
    enter(["visit 1 --eggs 2 --chicks 1 --on 2026-12-16", later])
    expect_needed_by(9, 10)
    enter(["undo 10", "undo 9"])
  })
}

test "a record of an egg isn't undone ahead of a later visit to its nest" with scenarios {
  earlier = each(egg_records)
  with_one_egg(() => {
    add_two_eggs_and_a_chick()
    enter([earlier, "visit 1 --eggs 3 --chicks 2"])
    expect_needed_by(9, 10)
    enter(["undo 10", "undo 9"])
  })
}

test "a visit holds up no other undo, and no other entry holds up its undo" with scenarios {
  with_one_egg(() => {
    enter(["unhatched 1 --on 2026-12-04", "sitting 1 --on 2026-12-04", "nest M F", "egg 2"])
    enter([first_visit, "undo 6", "undo 7", "undo 9"])
    enter(["sitting 1", "egg 2", "unhatched 2", "undo 10"])
  })
}

test "an entry isn't undone if a visit's chick wasn't due without it" with scenarios {
  with_one_egg(() => {
    enter([add_species.replace("11-15", "9-15"), "visit 1 --chicks 1 --on 2026-12-12"])
    expect_needed_by(6, 7)
  })
}
