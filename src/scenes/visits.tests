// Keeping a nest by visits.
import server/scenarios { check_concurrent, run_command }
import ./helpers {
  add_saved, enter, expect_refused, first_visit, lay_three_eggs, output_of, second_visit, with_nest,
  with_one_egg, with_pair,
}

test "a visit's counts become new eggs, chicks and losses" with scenarios {
  with_one_egg(() => {
    expect output_of(first_visit) == """
      Entry 6: nest 1 visited on 2026-12-05: eggs 3, chicks 0
      Nest 1: shama M x F, open since 2026-12-01
        3 laid: 3 incubating, 0 failed, 0 hatched
        egg 1: laid 2026-12-03, incubating, due 2026-12-14..2026-12-20
        egg 2: laid 2026-12-01..2026-12-05, incubating, due 2026-12-12..2026-12-20
        egg 3: laid 2026-12-01..2026-12-05, incubating, due 2026-12-12..2026-12-20
        Expecting 11-15 days of incubation, from the species' timing.
      Visit again by 2026-12-14.

      """

    expect output_of(second_visit) == """
      Entry 7: nest 1 visited on 2026-12-16: eggs 1, chicks 1, lost 1
      Nest 1: shama M x F, open since 2026-12-01
        3 laid: 1 incubating, 1 failed, 1 hatched
        egg 1: laid 2026-12-03, failed 2026-12-16
        egg 2: laid 2026-12-01..2026-12-05, hatched 2026-12-12..2026-12-16, band may fit 2026-12-17..2026-12-23
        egg 3: laid 2026-12-01..2026-12-05, incubating, due 2026-12-16..2026-12-20
        Expecting 11-15 days of incubation, from the species' timing.
      Visit again by 2026-12-18.

      """
  })
}

test "a visit's new eggs may be older than an egg that's on record" with scenarios {
  with_nest("2026-12-01", () => {
    enter(["egg 1 --on 2026-12-05"])
    expect output_of("visit 1 --eggs 4 --on 2026-12-05") == """
      Entry 6: nest 1 visited on 2026-12-05: eggs 4, chicks 0
      Nest 1: shama M x F, open since 2026-12-01
        4 laid: 4 incubating, 0 failed, 0 hatched
        egg 1: laid 2026-12-05, incubating, due 2026-12-16..2026-12-20
        egg 2: laid 2026-12-01..2026-12-05, incubating, due 2026-12-12..2026-12-20
        egg 3: laid 2026-12-01..2026-12-05, incubating, due 2026-12-12..2026-12-20
        egg 4: laid 2026-12-01..2026-12-05, incubating, due 2026-12-12..2026-12-20
        Expecting 11-15 days of incubation, from the species' timing.
      Visit again by 2026-12-14.

      """
  })
}

test "visits that an earlier version saved have the same eggs hatched and lost" with scenarios {
  with_one_egg(() => {
    add_saved([
      `{"visit":[1,{"day":"2026-12-05","eggs":2,"chicks":0,"lost":0}]}`,
      `{"visit":[1,{"day":"2026-12-16","eggs":0,"chicks":1,"lost":1}]}`,
      `{"band":[{"nest":1,"egg":1},"C","2026-12-21"]}`,
      `{"sitting":[1,"2026-12-22"]}`,
    ])

    nest = """
      Nest 1: shama M x F, sitting since 2026-12-22
        2 laid: 0 incubating, 1 failed, 1 hatched
        egg 1: laid 2026-12-03, hatched 2026-12-14..2026-12-16, banded C
        egg 2: laid 2026-12-03..2026-12-05, failed 2026-12-16

      """

    expect output_of("nests 1") == nest
    enter(["limit 5"])
    expect output_of("nests 1") == nest
  })
}

test "a visit is of today, and counts nothing, unless it says otherwise" with scenarios {
  with_pair(() => {
    enter(["nest M F --on 2027-01-01"])
    expect output_of("visit 1") == """
      Entry 5: nest 1 visited on 2027-01-20: eggs 0, chicks 0
      Nest 1: shama M x F, open since 2027-01-01
        0 laid: 0 incubating, 0 failed, 0 hatched

      """
  })
}

test "a visit's counts are 0 to 30" with scenarios {
  with_one_egg(() => {
    for option in ["--eggs", "--chicks", "--lost"] {
      for count in ["-1", "31", "two"] {
        expect run_command("visit 1 {option} {count}").exit_code == 2
      }
    }

    expect output_of("visit 1 --eggs 30 --chicks 30 --lost 30")
      .contains("90 laid: 30 incubating, 30 failed, 30 hatched")
  })
}

test "a visit that doesn't fit its nest says what to enter, and saves nothing" with scenarios {
  with_one_egg(() => {
    enter([first_visit])
    expect_refused("visit 2", "there's no nest 2")
    expect_refused("visit 1 --eggs 3 --on 2027-01-21", "2027-01-21 is in the future")
    expect_refused(
      "visit 1 --eggs 3 --on 2026-12-04",
      "that's before the nest's latest record (2026-12-05)",
    )
    expect_refused(
      "visit 1 --eggs 1 --chicks 1 --on 2026-12-16",
      "that leaves 1 egg missing; count any that are gone or thrown out with --lost",
    )
    expect_refused(
      "visit 1 --eggs 3 --chicks 1 --on 2026-12-11",
      "a chick wasn't due yet, so first say when it may have hatched, "
        + "with hatch --on FIRST..LAST (after egg, if its egg isn't on record)",
    )

    // A missing chick is named ahead of a missing egg, and a new egg doesn't make up for it.
    enter([second_visit])
    for command in ["visit 1", "visit 1 --eggs 2", "visit 1 --eggs 1 --lost 1"] {
      expect_refused(
        command,
        "that leaves 1 chick missing; first record a death with loss, or a banding with band",
      )
    }

    enter(["band 1 2 C --on 2026-12-21", "visit 1 --lost 1", "close 1"])
    expect_refused("visit 1", "that nest is closed")
  })
}

test "a visit's early chick can make the next one due, as a find does" with scenarios {
  with_pair(() => {
    lay_three_eggs()
    expect output_of("visit 1 --chicks 3 --on 2027-01-13")
      .contains("egg 3: laid 2027-01-04, hatched 2027-01-12..2027-01-13")
  })
}

test "later entries aren't checked against a visit's counts" with scenarios {
  with_one_egg(() => {
    enter([first_visit, second_visit, "egg 1 --on 2026-12-04", "loss 1 2 --on 2026-12-15"])
    expect_refused(
      "hatch 1 3 --on 2026-12-15",
      "that's before the egg was last recorded unhatched (2026-12-16)",
    )
  })
}

test "today asks for a visit from its deadline, and for bands once one may fit" with scenarios {
  with_one_egg(() => {
    enter([first_visit])
    expect output_of("today --on 2026-12-16") == """
      Checks for 2026-12-16:
        nest 1 (M x F): VISIT today, so that any chick's age is known
        nest 1 (M x F), egg 1: look for a chick; due 2026-12-14..2026-12-20
        nest 1 (M x F), egg 2: look for a chick; due 2026-12-12..2026-12-20
        nest 1 (M x F), egg 3: look for a chick; due 2026-12-12..2026-12-20

      """

    enter([second_visit])
    expect output_of("today --on 2026-12-21") == """
      Checks for 2026-12-21:
        nest 1 (M x F), chick 2: BAND NOW, tomorrow may be too late; band may fit 2026-12-17..2026-12-23
        nest 1 (M x F): VISIT NOW with bands: an unseen chick may be old enough
        nest 1 (M x F), egg 3: overdue: candle it, or record its hatching or loss; due 2026-12-16..2026-12-20

      """

    enter(["undo 6"])
    expect output_of("today --on 2026-12-16") == """
      Checks for 2026-12-16:
        nest 1 (M x F), egg 3: look for a chick; due 2026-12-16..2026-12-31

      Coming up:
        nest 1 (M x F): visit by 2026-12-18
        nest 1 (M x F), chick 2: too young to band; band may fit 2026-12-17..2026-12-23

      """
  })
}

test "two visits at once act as if one ran after the other" with scenarios {
  other = each(first_visit, second_visit, "egg 1 --on 2026-12-04", "undo 5")
  with_one_egg(() => check_concurrent(first_visit, other))
}
