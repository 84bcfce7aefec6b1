// These tests run the real main on a simulated machine.
import server/scenarios {
  check_all_or_nothing, check_concurrent, read_file, run_command, write_file,
}
import ./scenes/helpers {
  add_saved, add_species, enter, expect_needed_by, expect_refused, first_visit, lay_three_eggs,
  move_to_dawn, output_of, saved_diary, season_day, season_days, second_visit, with_empty_folder,
  with_nest, with_one_egg, with_pair,
}

const no_diary = "there's no diary at songbird-diary.json; the species command starts one"

test "entries are saved, listed and undone" with scenarios {
  with_pair(() => {
    expect output_of("bird 'jv 1' Shama --father m") == "Entry 4: shama JV-1 added, father M\n"
    enter(["update JV-1 --sex male", "gone F --on 2020-01-05", "limit 6.25"])
    expect output_of("undo 6") == "Undid entry 6: F gone on 2020-01-05\n"
    expect output_of("log") == """
      1. shama hatches in 11-15 days, is banded at 5-7, rests for 30 and is adult at 300
      2. shama M added, male
      3. shama F added, female
      4. shama JV-1 added, father M
      5. JV-1 updated, male
      6. (undone) F gone on 2020-01-05
      7. relatedness limit set to 6.25%

      """
  })
}

test "a refused command says why, and changes nothing" with scenarios {
  with_pair(() => {
    before = read_file("songbird-diary.json")
    expect_refused("bird m shama", "band M already belongs to a bird")
    expect_refused("gone M --on 9999-01-01", "9999-01-01 is in the future")
    expect_needed_by(1, 2)
    for wrong in ["limit 101", "limit -1", "undo 0", "gone M --on 2020-02-30"] {
      expect run_command(wrong).exit_code == 2
    }

    expect read_file("songbird-diary.json") == before
  })
}

test "a missing or damaged diary is never taken for an empty one" with scenarios {
  with_empty_folder(() => {
    expect_refused("log", no_diary)

    write_file("songbird-diary.json", `{"lines": [`)
    expect run_command(add_species).stderr.starts_with("songbird: the diary can't be read: ")
    expect read_file("songbird-diary.json") == `{"lines": [`
  })
}

test "setting the limit in the wrong folder doesn't start a second diary" with scenarios {
  with_empty_folder(() => {
    expect_refused("limit 6.25", no_diary)
    expect_refused("today", no_diary)
  })
}

test "a no-break space in a species' name is just a space" with scenarios {
  with_pair(() => {
    timings = "--incubation 11-15 --band 5-7 --rest 30 --adult 300"
    expect run_command("species {timings} -- '-\u{a0}-'").exit_code == 2
    enter(["species 'murai\u{a0}batu' {timings}", "bird A murai-batu"])
  })
}

test "the keeper can choose the diary's file" with scenarios {
  with_empty_folder(() => {
    enter(["SONGBIRD_DIARY=a.json {add_species}", "{add_species} --diary b.json"])
    enter(["SONGBIRD_DIARY=a.json limit 1", "SONGBIRD_DIARY=a.json limit 2 --diary b.json"])
    expect output_of("--diary a.json log").lines()[1..] == ["2. relatedness limit set to 1%"]
    expect output_of("--diary b.json log").lines()[1..] == ["2. relatedness limit set to 2%"]
  })
}

test "a nest is followed from its eggs to a banded bird" with scenarios {
  with_pair(() => {
    lay_three_eggs()
    enter(["unhatched 1 --on 2027-01-15"])
    expect output_of("hatch 1 1 --found --on 2027-01-16") == """
      Entry 10: nest 1: egg 1 found hatched on 2027-01-16
      Nest 1: shama M x F, sitting since 2027-01-04
        3 laid: 2 incubating, 0 failed, 1 hatched
        egg 1: laid 2027-01-02, hatched 2027-01-15..2027-01-16, band fits 2027-01-21..2027-01-22 (may fit 2027-01-20..2027-01-23)
        egg 2: laid 2027-01-03, incubating, due 2027-01-15..2027-01-17 (possible 2027-01-15..2027-01-19)
        egg 3: laid 2027-01-04, incubating, due 2027-01-15..2027-01-17 (possible 2027-01-15..2027-01-19)
        Expecting 11-13 days of incubation, from this nest's hatchings.

      """

    enter(["hatch 1 2 --on 2027-01-17", "loss 1 2 --on 2027-01-18", "loss 1 3 --why infertile"])
    enter(["band 1 1 jv-1", "close 1"])
    expect output_of("nests 1") == """
      Nest 1: shama M x F, 2027-01-01 to 2027-01-20
        3 laid: 0 incubating, 1 failed, 2 hatched
        egg 1: laid 2027-01-02, hatched 2027-01-15..2027-01-16, banded JV-1
        egg 2: laid 2027-01-03, hatched 2027-01-17, chick lost 2027-01-18
        egg 3: laid 2027-01-04, failed 2027-01-20 (infertile)

      """

    expect output_of("nests") == """
      Nest  Species  Pair   Dates                     Eggs
      1     shama    M x F  2027-01-01 to 2027-01-20  3 laid: 0 incubating, 1 failed, 2 hatched

      """
  })
}

fn leave_egg_for_four_days() {
  enter(["nest M F --on 2026-12-20", "egg 1 --on 2026-12-22", "sitting 1 --on 2026-12-22"])
  enter(["unhatched 1 --on 2027-01-04"])
  move_to_dawn("2027-01-08")
}

test "a hatching has the day that the keeper gives it" with scenarios {
  with_pair(() => {
    leave_egg_for_four_days()
    expect output_of("hatch 1 1 --on 2027-01-06") == """
      Entry 8: nest 1: egg 1 hatched on 2027-01-06
      Nest 1: shama M x F, sitting since 2026-12-22
        1 laid: 0 incubating, 0 failed, 1 hatched
        egg 1: laid 2026-12-22, hatched 2027-01-06, band fits 2027-01-11..2027-01-13

      """
  })
}

test "forgetting --found doesn't cost a band" with scenarios {
  with_pair(() => {
    leave_egg_for_four_days()
    enter(["hatch 1 1"])
    move_to_dawn("2027-01-11")
    expect output_of("today")
      .contains("chick 1: BAND NOW, tomorrow may be too late; band may fit 2027-01-09..2027-01-15")
  })
}

test "a plain hatch has the same entry, output and refusals as --found" with scenarios {
  // These are due, not due yet, lost, never laid and in no nest.
  egg = each("1 1", "1 3", "1 2", "1 4", "2 1")
  with_pair(() => {
    lay_three_eggs()
    move_to_dawn("2027-01-14")
    enter(["loss 1 2"])
    before = saved_diary()
    as_found = (run_command("hatch {egg} --found"), read_file("songbird-diary.json"))
    expect as_found.0.exit_code == if egg == "1 1" { 0 } else { 1 }

    write_file("songbird-diary.json", before)
    expect (run_command("hatch {egg}"), read_file("songbird-diary.json")) == as_found
  })
}

test "--on alone says that the chick hatched then, even if that's today" with scenarios {
  with_pair(() => {
    lay_three_eggs()
    receipt = output_of("hatch 1 1 --on 2027-01-20")
    expect receipt.starts_with("Entry 9: nest 1: egg 1 hatched on 2027-01-20\n")
    expect receipt.contains("hatched 2027-01-20, band fits 2027-01-25..2027-01-27\n")
  })
}

test "a nest's records are of today unless they say otherwise" with scenarios {
  with_pair(() => {
    enter(["nest M F", "egg 1", "sitting 1", "unhatched 1"])
    expect output_of("log").lines()[3..].map(line => line.ends_with(" on 2027-01-20")) == [true; 4]
    move_to_dawn("2027-02-01")
    expect output_of("hatch 1 1").starts_with("Entry 8: nest 1: egg 1 found hatched on 2027-02-01")
  })
}

test "today's checks go by the keeper's own date, with banding first" with scenarios {
  with_pair(() => {
    expect output_of("today") == "Nothing to check on 2027-01-20.\n"
    lay_three_eggs()
    enter(["hatch 1 2 --on 2027-01-15", "hatch 1 3 --on 2027-01-16", "nest M F"])
    expect output_of("today") == """
      Checks for 2027-01-20:
        nest 1 (M x F), chick 2: BAND today; band fits 2027-01-20..2027-01-22
        nest 1 (M x F): VISIT NOW with bands: an unseen chick may be old enough
        nest 1 (M x F), egg 1: overdue: candle it, or record its hatching or loss; due 2027-01-15..2027-01-17 (possible 2027-01-13..2027-01-19)
        nest 2 (M x F): look for a new egg

      Coming up:
        nest 1 (M x F), chick 3: too young to band; band fits 2027-01-21..2027-01-23

      """

    expect output_of("today --on 2027-01-22")
      .contains("chick 2: BAND NOW, tomorrow may be too late")
  })
}

test "a hen doesn't start sitting after her chick has hatched" with scenarios {
  with_nest("2026-11-01", () => {
    enter(["egg 1 --on 2026-11-02", "hatch 1 1 --on 2026-11-10", "band 1 1 C --on 2026-11-16"])
    enter(["nest M F --on 2026-12-10", "egg 2 --on 2026-12-12"])
    expect_refused("sitting 1 --on 2026-12-12", "that's after chick 1 had hatched (2026-11-10)")

    enter(["hatch 2 1 --found --on 2026-12-25"])
    expect output_of("today --on 2026-12-27").contains("chick 1: BAND NOW")
    enter(["sitting 1 --on 2026-11-10"])
  })
}

test "a chick doesn't hatch before its hen starts sitting" with scenarios {
  options = each("--found --on 2026-11-15", "--on 2026-11-15", "--on 2026-11-15..2026-12-11")
  with_nest("2026-11-01", () => {
    enter(["egg 1 --on 2026-11-02", "sitting 1 --on 2026-12-12"])
    expect_refused("hatch 1 1 {options}", "that's before the hen started sitting (2026-12-12)")
    enter(["hatch 1 1 --on 2026-11-15..2026-12-12"])
  })
}

test "a sitting is judged by the first chick, even a visit's that has died" with scenarios {
  with_one_egg(() => {
    enter([first_visit, second_visit, "loss 1 2 --on 2026-12-17", "hatch 1 3 --on 2026-12-18"])
    expect_refused("sitting 1 --on 2026-12-19", "that's after chick 2 had hatched (2026-12-16)")
  })
}

test "a saved sitting that's after a hatching holds up no other entry or undo" with scenarios {
  with_one_egg(() => {
    enter(["egg 1 --on 2026-12-04", "hatch 1 1 --on 2026-12-15"])
    add_saved([`{"sitting":[1,"2026-12-17"]}`])
    enter(["hatch 1 2 --on 2026-12-17", "band 1 1 C", "undo 9", "undo 6", "undo 8"])
  })
}

test "the receipt says so when the keeper's hatch days are cut" with scenarios {
  with_nest("2026-12-01", () => {
    enter(["egg 1 --on 2026-12-02", "unhatched 1 --on 2026-12-15"])
    expect output_of("hatch 1 1 --on 2026-12-12..2026-12-15") == """
      Entry 7: nest 1: egg 1 hatched on 2026-12-12..2026-12-15
      Nest 1: shama M x F, open since 2026-12-01
        1 laid: 0 incubating, 0 failed, 1 hatched
        egg 1: laid 2026-12-02, hatched 2026-12-15, band fits 2026-12-20..2026-12-22
      Days before 2026-12-15 don't count, since the egg was recorded whole then. If that's wrong, undo that entry.

      """

    enter(["undo 6"])
    expect output_of("nests 1").contains("hatched 2026-12-12..2026-12-15, ")
  })
}

// Each way that an egg comes to be recorded whole.
type Sighting = laying | unhatched | visit
type Offset = Int where -3 <= it <= 1

test "a receipt shows all the hatch days that were given, or ends by saying which count" (
  sighting: Sighting,
  from: Offset,
  is_found: Bool,
) with scenarios {
  with_nest("2026-12-01", () => {
    whole = season_day(0)
    laid = if sighting is :laying { season_days(0, 1) } else { season_days(-14, -14) }
    enter(["egg 1 --on {laid}"])
    if sighting is :unhatched { enter(["unhatched 1 --on {whole}"]) }
    if sighting is :visit { enter(["visit 1 --eggs 1 --on {whole}"]) }
    move_to_dawn("{season_day(12)}")

    receipt =
      output_of(if is_found { "hatch 1 1" } else { "hatch 1 1 --on {season_days(from, 1)}" })
    if is_found or receipt.contains(", hatched {season_days(from, 1)}, ") {
      expect not receipt.contains("Days before")
    } else {
      expect receipt.contains(", hatched {season_days(0, 1)}, ")
      expect receipt.ends_with(
        "\nDays before {whole} don't count, since the egg was recorded whole then. "
          + "If that's wrong, undo that entry.\n"
      )
    }
  })
}

// Each of these is accepted on some diaries, and refused on others.
table Attempt  | arguments: Str {
  buy          | "bird A shama --sex male --father M"
  learn_mother | "update A --mother F"
  sell         | "gone A"
  open_nest    | "nest A F --on 2027-01-01"
  lay          | "egg 1 --on 2027-01-05"
  see_whole    | "unhatched 1 --on 2027-01-14"
  hatch        | "hatch 1 1 --on 2027-01-13"
  find         | "hatch 1 1 --found --on 2027-01-15"
  lose         | `loss 1 1 --why 'a "cicak" ate it'`
  band         | "band 1 1 A"
  close        | "close 1"
  visit        | "visit 1 --eggs 1 --chicks 1 --on 2027-01-15"
  reband       | "reband A B"
}

type Step = attempt(Attempt) | undo(entries_back: EntriesBack)
type EntriesBack = Int where -1 <= it <= 4
data Logged { words: Text, is_undone: Bool = false }

test "the log holds just the accepted entries, and marks just those that were undone" (
  steps: [Step; 14],
) with scenarios {
  with_pair(() => {
    enter(["nest M F --on 2027-01-01", "egg 1 --on 2027-01-02"])
    var model = output_of("log").lines().map(line => Logged { words: line[3..] })
    for step in steps {
      match step {
        :attempt(attempt) => {
          ended = run_command(attempt.arguments)
          if ended.exit_code == 0 {
            words = ended.stdout.cut('\n').0.strip_prefix("Entry {model.size + 1}: ")
            model.push(Logged { words: words else panic("an entry gets the next number") })
          } else {
            expect (ended.exit_code, ended.stdout) == (1, "")
          }
        }
        :undo(entries_back) => {
          number = model.size - entries_back
          ended = run_command("undo {number}")
          if ended.exit_code == 0 {
            expect ended.stdout == "Undid entry {number}: {model[number - 1].words}\n"
            expect not replace(edit model[number - 1].is_undone, true)
          } else {
            expect (ended.exit_code, ended.stdout) == (1, "")

            // Nothing can depend on the latest entry that stands.
            expect model.find_last_where(line => not line.is_undone) != number - 1
          }
        }
      }

      var expected = ""
      for at, line in model {
        expected += "{at + 1}. {if line.is_undone { "(undone) " } else { "" }}{line.words}\n"
      }

      expect output_of("log") == expected
      enter(["today"])
    }
  })
}

test "where there's no diary, only the species command starts one, and it says so" with scenarios {
  others: List<Str> = [
    "limit 1", "undo 1", "sitting 1", "today", "nests", "birds", "tree A", "pairs", "related A B",
  ]

  with_empty_folder(() => {
    for command in others + Attempt.all.map(attempt => attempt.arguments) {
      expect_refused(command, no_diary)
      expect read_file("songbird-diary.json") is none
    }

    expect output_of(add_species)
      .starts_with("Started a new diary at songbird-diary.json.\nEntry 1: ")
    expect output_of(add_species).starts_with("Entry 2: ")
  })
}

table Concurrent | arguments: Str {
  add_male       | "bird A shama --sex male"
  add_female     | "bird A shama --sex female --mother F"
  reband         | "reband F A"
  undo           | "undo 3"
  read           | "log"
}

test "two commands at once act as if one ran after the other" (
  first: Concurrent,
  second: Concurrent,
) with scenarios {
  with_pair(() => check_concurrent(first.arguments, second.arguments))
}

test "whatever fails, the diary is the old one or the new one" with scenarios {
  command = each("bird A shama", "reband M A", "undo 3")
  with_pair(() => check_all_or_nothing(command, reads: ["log"]))
}
