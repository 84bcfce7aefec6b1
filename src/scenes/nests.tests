// Keeping a nest egg by egg.
import server/scenarios { read_file, run_command, write_file }
import ./helpers {
  add_saved, enter, expect_refused, first_visit, lay_three_eggs, move_to_dawn, output_of,
  saved_diary, season_day, season_days, second_visit, with_nest, with_one_egg, with_pair,
}

test "a nest is followed from its eggs to a banded bird" with scenarios {
  with_pair(() => {
    lay_three_eggs()
    enter(["unhatched 1 --on 2027-01-15"])
    expect output_of("hatch 1 1 --found --on 2027-01-16") == """
      Entry 10: nest 1: egg 1 found hatched on 2027-01-16
      Nest 1: shama M x F, sitting since 2027-01-04
        3 laid: 2 incubating, 0 failed, 1 hatched
        egg 1: laid 2027-01-02, hatched 2027-01-15..2027-01-16, band fits 2027-01-21..2027-01-22 (may fit 2027-01-20..2027-01-23)
        egg 2: laid 2027-01-03, incubating, due 2027-01-15..2027-01-17 (possible 2027-01-15..2027-01-19)
        egg 3: laid 2027-01-04, incubating, due 2027-01-15..2027-01-17 (possible 2027-01-15..2027-01-19)
        Expecting 11-13 days of incubation, from this nest's hatchings.

      """

    enter(["hatch 1 2 --on 2027-01-17", "loss 1 2 --on 2027-01-18", "loss 1 3 --why infertile"])
    enter(["band 1 1 jv-1", "close 1"])
    expect output_of("nests 1") == """
      Nest 1: shama M x F, 2027-01-01 to 2027-01-20
        3 laid: 0 incubating, 1 failed, 2 hatched
        egg 1: laid 2027-01-02, hatched 2027-01-15..2027-01-16, banded JV-1
        egg 2: laid 2027-01-03, hatched 2027-01-17, chick lost 2027-01-18
        egg 3: laid 2027-01-04, failed 2027-01-20 (infertile)

      """

    expect output_of("nests") == """
      Nest  Species  Pair   Dates                     Eggs
      1     shama    M x F  2027-01-01 to 2027-01-20  3 laid: 0 incubating, 1 failed, 2 hatched

      """
  })
}

test "a nest's records are of today unless they say otherwise" with scenarios {
  with_pair(() => {
    enter(["nest M F", "egg 1", "sitting 1", "unhatched 1"])
    expect output_of("log").lines()[3..].map(line => line.ends_with(" on 2027-01-20")) == [true; 4]
    move_to_dawn("2027-02-01")
    expect output_of("hatch 1 1").starts_with("Entry 8: nest 1: egg 1 found hatched on 2027-02-01")
  })
}

test "a pair's next egg is due by what their last clutch took" with scenarios {
  with_nest("2026-10-01", () => {
    enter(["egg 1 --on 2026-10-02", "egg 1 --on 2026-10-03", "egg 1 --on 2026-10-04"])
    enter(["sitting 1 --on 2026-10-04", "hatch 1 1 --on 2026-10-16", "hatch 1 2 --on 2026-10-16"])
    enter(["hatch 1 3 --on 2026-10-17", "close 1 --on 2026-11-01", "nest M F --on 2026-12-01"])
    expect output_of("egg 2 --on 2026-12-03") == """
      Entry 14: nest 2: egg 1 laid on 2026-12-03
      Nest 2: shama M x F, open since 2026-12-01
        1 laid: 1 incubating, 0 failed, 0 hatched
        egg 1: laid 2026-12-03, incubating, due 2026-12-15..2026-12-16 (possible 2026-12-14..2026-12-18)
        Expecting 12-13 days of incubation, from 3 of this pair's eggs.

      """
  })
}

test "today's checks go by the keeper's own date, with banding first" with scenarios {
  with_pair(() => {
    expect output_of("today") == "Nothing to check on 2027-01-20.\n"
    lay_three_eggs()
    enter(["hatch 1 2 --on 2027-01-15", "hatch 1 3 --on 2027-01-16", "nest M F"])
    expect output_of("today") == """
      Checks for 2027-01-20:
        nest 1 (M x F), chick 2: BAND today; band fits 2027-01-20..2027-01-22
        nest 1 (M x F): VISIT NOW with bands: an unseen chick may be old enough
        nest 1 (M x F), egg 1: overdue: candle it, or record its hatching or loss; due 2027-01-15..2027-01-17 (possible 2027-01-13..2027-01-19)
        nest 2 (M x F): look for a new egg

      Coming up:
        nest 1 (M x F), chick 3: too young to band; band fits 2027-01-21..2027-01-23

      """

    expect output_of("today --on 2027-01-22")
      .contains("chick 2: BAND NOW, tomorrow may be too late")
  })
}

fn leave_egg_for_four_days() {
  enter(["nest M F --on 2026-12-20", "egg 1 --on 2026-12-22", "sitting 1 --on 2026-12-22"])
  enter(["unhatched 1 --on 2027-01-04"])
  move_to_dawn("2027-01-08")
}

test "a hatching has the day that the keeper gives it" with scenarios {
  with_pair(() => {
    leave_egg_for_four_days()
    expect output_of("hatch 1 1 --on 2027-01-06") == """
      Entry 8: nest 1: egg 1 hatched on 2027-01-06
      Nest 1: shama M x F, sitting since 2026-12-22
        1 laid: 0 incubating, 0 failed, 1 hatched
        egg 1: laid 2026-12-22, hatched 2027-01-06, band fits 2027-01-11..2027-01-13

      """
  })
}

test "forgetting --found doesn't cost a band" with scenarios {
  with_pair(() => {
    leave_egg_for_four_days()
    enter(["hatch 1 1"])
    move_to_dawn("2027-01-11")
    expect output_of("today")
      .contains("chick 1: BAND NOW, tomorrow may be too late; band may fit 2027-01-09..2027-01-15")
  })
}

test "a plain hatch has the same entry, output and refusals as --found" with scenarios {
  // These are due, not due yet, lost, never laid and in no nest.
  egg = each("1 1", "1 3", "1 2", "1 4", "2 1")
  with_pair(() => {
    lay_three_eggs()
    move_to_dawn("2027-01-14")
    enter(["loss 1 2"])
    before = saved_diary()
    as_found = (run_command("hatch {egg} --found"), read_file("songbird-diary.json"))
    expect as_found.0.exit_code == if egg == "1 1" { 0 } else { 1 }

    write_file("songbird-diary.json", before)
    expect (run_command("hatch {egg}"), read_file("songbird-diary.json")) == as_found
  })
}

test "--on alone says that the chick hatched then, even if that's today" with scenarios {
  with_pair(() => {
    lay_three_eggs()
    receipt = output_of("hatch 1 1 --on 2027-01-20")
    expect receipt.starts_with("Entry 9: nest 1: egg 1 hatched on 2027-01-20\n")
    expect receipt.contains("hatched 2027-01-20, band fits 2027-01-25..2027-01-27\n")
  })
}

test "the receipt says so when the keeper's hatch days are cut" with scenarios {
  with_nest("2026-12-01", () => {
    enter(["egg 1 --on 2026-12-02", "unhatched 1 --on 2026-12-15"])
    expect output_of("hatch 1 1 --on 2026-12-12..2026-12-15") == """
      Entry 7: nest 1: egg 1 hatched on 2026-12-12..2026-12-15
      Nest 1: shama M x F, open since 2026-12-01
        1 laid: 0 incubating, 0 failed, 1 hatched
        egg 1: laid 2026-12-02, hatched 2026-12-15, band fits 2026-12-20..2026-12-22
      Days before 2026-12-15 don't count, since the egg was recorded whole then. If that's wrong, undo that entry.

      """

    enter(["undo 6"])
    expect output_of("nests 1").contains("hatched 2026-12-12..2026-12-15, ")
  })
}

// Each way that an egg comes to be recorded whole.
type Sighting = laying | unhatched | visit
type Offset = Int where -3 <= it <= 1

test "a receipt shows all the hatch days that were given, or ends by saying which count" (
  sighting: Sighting,
  from: Offset,
  is_found: Bool,
) with scenarios {
  with_nest("2026-12-01", () => {
    whole = season_day(0)
    laid = if sighting is :laying { season_days(0, 1) } else { season_days(-14, -14) }
    enter(["egg 1 --on {laid}"])
    if sighting is :unhatched { enter(["unhatched 1 --on {whole}"]) }
    if sighting is :visit { enter(["visit 1 --eggs 1 --on {whole}"]) }
    move_to_dawn("{season_day(12)}")

    receipt =
      output_of(if is_found { "hatch 1 1" } else { "hatch 1 1 --on {season_days(from, 1)}" })
    if is_found or receipt.contains(", hatched {season_days(from, 1)}, ") {
      expect not receipt.contains("Days before")
    } else {
      expect receipt.contains(", hatched {season_days(0, 1)}, ")
      expect receipt.ends_with(
        "\nDays before {whole} don't count, since the egg was recorded whole then. "
          + "If that's wrong, undo that entry.\n"
      )
    }
  })
}

test "a hen doesn't start sitting after her chick has hatched" with scenarios {
  with_nest("2026-11-01", () => {
    enter(["egg 1 --on 2026-11-02", "hatch 1 1 --on 2026-11-10", "band 1 1 C --on 2026-11-16"])
    enter(["nest M F --on 2026-12-10", "egg 2 --on 2026-12-12"])
    expect_refused("sitting 1 --on 2026-12-12", "that's after chick 1 had hatched (2026-11-10)")

    enter(["hatch 2 1 --found --on 2026-12-25"])
    expect output_of("today --on 2026-12-27").contains("chick 1: BAND NOW")
    enter(["sitting 1 --on 2026-11-10"])
  })
}

test "a chick doesn't hatch before its hen starts sitting" with scenarios {
  options = each("--found --on 2026-11-15", "--on 2026-11-15", "--on 2026-11-15..2026-12-11")
  with_nest("2026-11-01", () => {
    enter(["egg 1 --on 2026-11-02", "sitting 1 --on 2026-12-12"])
    expect_refused("hatch 1 1 {options}", "that's before the hen started sitting (2026-12-12)")
    enter(["hatch 1 1 --on 2026-11-15..2026-12-12"])
  })
}

test "a sitting is judged by the first chick, even a visit's that has died" with scenarios {
  with_one_egg(() => {
    enter([first_visit, second_visit, "loss 1 2 --on 2026-12-17", "hatch 1 3 --on 2026-12-18"])
    expect_refused("sitting 1 --on 2026-12-19", "that's after chick 2 had hatched (2026-12-16)")
  })
}

test "a saved sitting that's after a hatching holds up no other entry or undo" with scenarios {
  with_one_egg(() => {
    enter(["egg 1 --on 2026-12-04", "hatch 1 1 --on 2026-12-15"])
    add_saved([`{"sitting":[1,"2026-12-17"]}`])
    enter(["hatch 1 2 --on 2026-12-17", "band 1 1 C", "undo 9", "undo 6", "undo 8"])
  })
}
