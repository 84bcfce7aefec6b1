// The days that a found chick may have hatched on.
import server/scenarios { run_command }
import ./helpers {
  add_saved, add_species, enter, expect_needed_by, expect_refused, lay_three_eggs, output_of,
  saved_diary, with_nest, with_one_egg, with_pair,
}

test "a found chick's age is bounded by the records, and never guessed" with scenarios {
  with_pair(() => {
    lay_three_eggs()
    expect_refused(
      "hatch 1 1 --found --on 2027-01-12",
      "that egg wasn't due yet, so say when it may have hatched, with --on FIRST..LAST",
    )
    expect run_command("hatch 1 1 --found --on 2027-01-15..2027-01-16").exit_code == 2
    expect output_of("hatch 1 1 --found")
      .contains("hatched 2027-01-13..2027-01-20, band may fit 2027-01-18..2027-01-27")
  })
}

test "a find that's early for its sitting is itself a sign of an early nest" with scenarios {
  with_pair(() => {
    lay_three_eggs()
    expect output_of("hatch 1 1 --found --on 2027-01-14").contains("hatched 2027-01-11..2027-01-14")
  })
}

test "a find allows for a pair whose eggs hatch sooner than their species'" with scenarios {
  with_pair(() => {
    lay_three_eggs()
    enter(["hatch 1 3 --on 2027-01-14", "unhatched 1 --on 2027-01-15"])
    expect_refused(
      "hatch 1 2 --found --on 2027-01-14",
      "that's before the egg was last recorded unhatched (2027-01-15)",
    )
    enter(["hatch 1 2 --found --on 2027-01-15", "undo 10"])
    expect output_of("nests 1").contains("laid 2027-01-03, hatched 2027-01-12..2027-01-15")
  })
}

test "a pair's timing is learned from a keeper who looks every day and uses --found"
    with scenarios {
  with_pair(() => {
    lay_three_eggs()
    enter(["unhatched 1 --on 2027-01-16"])
    for egg in 1..=3 { enter(["hatch 1 {egg} --found --on 2027-01-17"]) }
    enter(["nest M F"])
    expect output_of("egg 2").contains("Expecting 12-13 days of incubation, from 3 of this pair's")
  })
}

test "a found chick may be older once a mistaken sighting of its egg is undone" with scenarios {
  with_pair(() => {
    lay_three_eggs()
    enter(["unhatched 1 --on 2027-01-17", "hatch 1 1 --found --on 2027-01-17"])
    expect output_of("today --on 2027-01-18").contains("chick 1: too young to band")
    enter(["undo 9"])
    expect output_of("today --on 2027-01-18").contains("chick 1: TRY THE BAND")
    expect output_of("nests 1").contains("hatched 2027-01-13..2027-01-17")
  })
}

test "a found chick may be older once its species' incubation is corrected" with scenarios {
  with_pair(() => {
    lay_three_eggs()
    enter(["unhatched 1 --on 2027-01-11", "hatch 1 1 --found --on 2027-01-15"])
    expect output_of("today --on 2027-01-16").contains("chick 1: too young to band")
    enter([add_species.replace("11-15", "8-15")])
    expect output_of("today --on 2027-01-16").contains("chick 1: TRY THE BAND")
    expect output_of("nests 1")
      .contains("hatched 2027-01-11..2027-01-15, band may fit 2027-01-16..2027-01-22")
    enter(["band 1 1 C"])
    expect output_of("birds").contains("2027-01-11..2027-01-15")
  })
}

test "a found chick may be older once a nestmate turns out to have hatched early" with scenarios {
  with_pair(() => {
    enter(["nest M F --on 2027-01-01", "egg 1 --on 2027-01-02", "egg 1 --on 2027-01-03"])
    enter(["hatch 1 1 --found --on 2027-01-13", "hatch 1 2 --on 2027-01-12"])
    expect output_of("today --on 2027-01-17")
      .contains("chick 1: BAND NOW, tomorrow may be too late; band may fit 2027-01-15..2027-01-20")
    enter(["band 1 1 C --on 2027-01-17"])
    expect output_of("birds").contains("2027-01-10..2027-01-13")
  })
}

test "later timings never narrow a find, until it's entered again" with scenarios {
  mending: List<Str> = each(["undo 6"], ["undo 7", "hatch 1 1 --found --on 2026-12-16"])
  with_one_egg(() => {
    enter([add_species.replace("11-15", "1-15"), "hatch 1 1 --found --on 2026-12-16", add_species])
    expect output_of("nests 1").contains("hatched 2026-12-04..2026-12-16")
    enter(mending)
    expect output_of("nests 1").contains("hatched 2026-12-14..2026-12-16")
  })
}

test "a found chick isn't lost before its egg was due, and its loss needs its find" with scenarios {
  with_nest("2026-12-01", () => {
    enter(["egg 1 --on 2026-12-02", "hatch 1 1 --found --on 2026-12-16"])
    expect_refused("loss 1 1 --on 2026-12-12", "that's before the chick hatched (2026-12-13)")
    expect output_of("loss 1 1 --on 2026-12-13 --why cold") == """
      Entry 7: nest 1: egg 1 lost on 2026-12-13 (cold)
      Nest 1: shama M x F, open since 2026-12-01
        1 laid: 0 incubating, 0 failed, 1 hatched
        egg 1: laid 2026-12-02, hatched 2026-12-13..2026-12-16, chick lost 2026-12-13 (cold)

      """

    expect_needed_by(6, 7)
  })
}

test "a found chick's loss or band goes by its days before they were widened" with scenarios {
  command = each("loss 1 1", "band 1 1 C")
  with_one_egg(() => {
    enter(["hatch 1 1 --found --on 2026-12-16", add_species.replace("11-15", "8-15")])
    expect output_of("nests 1").contains("hatched 2026-12-11..2026-12-16")
    expect_refused("{command} --on 2026-12-13", "that's before the chick hatched (2026-12-14)")
    enter(["{command} --on 2026-12-16"])
  })
}

test "no version let a found chick be banded while its egg was whole" with scenarios {
  too_early = "that's before the chick hatched (2026-12-14)"
  with_one_egg(() => {
    enter(["unhatched 1 --on 2026-12-10", "hatch 1 1 --found --on 2026-12-16"])
    expect_refused("band 1 1 M --on 2026-12-09", too_early)
    expect_refused("band 1 1 M --on 2026-12-10", "band M already belongs to a bird")
    add_saved([`{"band":[{"nest":1,"egg":1},"C","2026-12-09"]}`])
    expect_refused("today", "the diary is damaged at entry 8: {too_early}")
  })
}

// Starts with six entries, the last two of which are eggs in nest 1.
fn with_two_eggs(scene: fn()) {
  with_nest("2026-12-10", () => {
    enter(["egg 1 --on 2026-12-12", "egg 1 --on 2026-12-13"])
    scene()
  })
}

// Starts with seven entries, the last of which is a hatching that's ten days too early.
fn with_mistyped_hatching(scene: fn()) {
  with_two_eggs(() => {
    enter(["hatch 1 1 --on 2026-12-14"])
    scene()
  })
}

test "a find is dated afresh when a mistake before it is undone" with scenarios {
  with_mistyped_hatching(() => {
    enter(["hatch 1 2 --found --on 2026-12-25", "undo 7", "hatch 1 1 --on 2026-12-24"])
    expect output_of("today --on 2026-12-25") == """
      Nothing to check on 2026-12-25.

      Coming up:
        nest 1 (M x F), chick 1: too young to band; band fits 2026-12-29..2026-12-31
        nest 1 (M x F), chick 2: too young to band; band fits 2026-12-30..2026-12-31 (may fit 2026-12-29..2027-01-01)

      """
  })
}

test "an entry isn't undone if a found chick wasn't due without it" with scenarios {
  with_mistyped_hatching(() => {
    enter(["hatch 1 2 --found --on 2026-12-20"])
    expect saved_diary().contains(`"2026-12-13..2026-12-20"`)
    expect_needed_by(7, 8)
    enter(["undo 8", "undo 7"])
  })
}

test "an entry isn't undone if a found chick would be lost or banded before it hatched"
    with scenarios {
  command = each("loss 1 2", "band 1 2 C")
  date = each("2026-12-20", "2026-12-23")
  with_mistyped_hatching(() => {
    enter(["hatch 1 2 --found --on 2026-12-25", "{command} --on {date}"])
    expect_needed_by(7, 9)
  })
}

// An earlier version would undo the mistyped hatching, whatever came after it.
fn with_hatching_struck_out(scene: fn()) {
  with_two_eggs(() => {
    add_saved([`{"hatch":[{"nest":1,"egg":1},"2026-12-14"]}`], is_undone: true)
    scene()
  })
}

test "a saved find that isn't due keeps its days, and holds up no undo" with scenarios {
  with_hatching_struck_out(() => {
    add_saved([`{"found":[{"nest":1,"egg":2},"2026-12-13..2026-12-20"]}`])
    enter(["undo 5"])
    expect output_of("nests 1").contains("egg 2: laid 2026-12-13, hatched 2026-12-13..2026-12-20")
  })
}

test "a nest closes with a saved find that isn't due" with scenarios {
  with_hatching_struck_out(() => {
    add_saved([`{"found":[{"nest":1,"egg":2},"2026-12-13..2026-12-20"]}`])
    enter(["loss 1 1 --on 2026-12-28"])
    expect output_of("close 1 --on 2027-01-05") == """
      Entry 10: nest 1 closed on 2027-01-05
      Nest 1: shama M x F, 2026-12-10 to 2027-01-05
        2 laid: 0 incubating, 1 failed, 1 hatched
        egg 1: laid 2026-12-12, failed 2026-12-28
        egg 2: laid 2026-12-13, hatched 2026-12-13..2026-12-20, band may fit 2026-12-18..2026-12-27

      """
  })
}

test "a found chick's loss or band may be before its new days only if it's saved so"
    with scenarios {
  (command, saved, shown) = each(
    ("loss 1 2", `{"loss":[{"nest":1,"egg":2},{"day":"2026-12-20"}]}`, "chick lost 2026-12-20"),
    ("band 1 2 C", `{"band":[{"nest":1,"egg":2},"C","2026-12-20"]}`, "banded C"),
  )

  with_hatching_struck_out(() => {
    add_saved([`{"found":[{"nest":1,"egg":2},"2026-12-13..2026-12-25"]}`, saved])
    expect output_of("nests 1").contains("hatched 2026-12-24..2026-12-25, {shown}\n")
    enter(["undo 5", "undo 9"])
    for date in ["2026-12-12", "2026-12-23"] {
      expect_refused("{command} --on {date}", "that's before the chick hatched (2026-12-24)")
    }

    enter(["{command} --on 2026-12-24"])
  })
}
