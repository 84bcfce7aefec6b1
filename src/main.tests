// The diary's file and its log, through the real main. The other subjects are in scenes/.
import server/scenarios {
  check_all_or_nothing, check_concurrent, read_file, run_command, write_file,
}
import ./scenes/helpers {
  add_species, enter, expect_needed_by, expect_refused, output_of, with_empty_folder, with_pair,
}

const no_diary = "there's no diary at songbird-diary.json; the species command starts one"

test "entries are saved, listed and undone" with scenarios {
  with_pair(() => {
    expect output_of("bird 'jv 1' Shama --father m") == "Entry 4: shama JV-1 added, father M\n"
    enter(["update JV-1 --sex male", "gone F --on 2020-01-05", "limit 6.25"])
    expect output_of("undo 6") == "Undid entry 6: F gone on 2020-01-05\n"
    expect output_of("log") == """
      1. shama hatches in 11-15 days, is banded at 5-7, rests for 30 and is adult at 300
      2. shama M added, male
      3. shama F added, female
      4. shama JV-1 added, father M
      5. JV-1 updated, male
      6. (undone) F gone on 2020-01-05
      7. relatedness limit set to 6.25%

      """
  })
}

test "a refused command says why, and changes nothing" with scenarios {
  with_pair(() => {
    before = read_file("songbird-diary.json")
    expect_refused("bird m shama", "band M already belongs to a bird")
    expect_refused("gone M --on 9999-01-01", "9999-01-01 is in the future")
    expect_needed_by(1, 2)
    for wrong in ["limit 101", "limit -1", "undo 0", "gone M --on 2020-02-30"] {
      expect run_command(wrong).exit_code == 2
    }

    expect read_file("songbird-diary.json") == before
  })
}

test "a missing or damaged diary is never taken for an empty one" with scenarios {
  with_empty_folder(() => {
    expect_refused("log", no_diary)

    write_file("songbird-diary.json", `{"lines": [`)
    expect run_command(add_species).stderr.starts_with("songbird: the diary can't be read: ")
    expect read_file("songbird-diary.json") == `{"lines": [`
  })
}

test "setting the limit in the wrong folder doesn't start a second diary" with scenarios {
  with_empty_folder(() => {
    expect_refused("limit 6.25", no_diary)
    expect_refused("today", no_diary)
  })
}

test "a no-break space in a species' name is just a space" with scenarios {
  with_pair(() => {
    timings = "--incubation 11-15 --band 5-7 --rest 30 --adult 300"
    expect run_command("species {timings} -- '-\u{a0}-'").exit_code == 2
    enter(["species 'murai\u{a0}batu' {timings}", "bird A murai-batu"])
  })
}

test "the keeper can choose the diary's file" with scenarios {
  with_empty_folder(() => {
    enter(["SONGBIRD_DIARY=a.json {add_species}", "{add_species} --diary b.json"])
    enter(["SONGBIRD_DIARY=a.json limit 1", "SONGBIRD_DIARY=a.json limit 2 --diary b.json"])
    expect output_of("--diary a.json log").lines()[1..] == ["2. relatedness limit set to 1%"]
    expect output_of("--diary b.json log").lines()[1..] == ["2. relatedness limit set to 2%"]
  })
}

// Each of these is accepted on some diaries, and refused on others.
table Attempt  | arguments: Str {
  buy          | "bird A shama --sex male --father M"
  learn_mother | "update A --mother F"
  sell         | "gone A"
  open_nest    | "nest A F --on 2027-01-01"
  lay          | "egg 1 --on 2027-01-05"
  see_whole    | "unhatched 1 --on 2027-01-14"
  hatch        | "hatch 1 1 --on 2027-01-13"
  find         | "hatch 1 1 --found --on 2027-01-15"
  lose         | `loss 1 1 --why 'a "cicak" ate it'`
  band         | "band 1 1 A"
  close        | "close 1"
  visit        | "visit 1 --eggs 1 --chicks 1 --on 2027-01-15"
  reband       | "reband A B"
}

type Step = attempt(Attempt) | undo(entries_back: EntriesBack)
type EntriesBack = Int where -1 <= it <= 4
data Logged { words: Text, is_undone: Bool = false }

test "the log holds just the accepted entries, and marks just those that were undone" (
  steps: [Step; 14],
) with scenarios {
  with_pair(() => {
    enter(["nest M F --on 2027-01-01", "egg 1 --on 2027-01-02"])
    var model = output_of("log").lines().map(line => Logged { words: line[3..] })
    for step in steps {
      match step {
        :attempt(attempt) => {
          ended = run_command(attempt.arguments)
          if ended.exit_code == 0 {
            words = ended.stdout.cut('\n').0.strip_prefix("Entry {model.size + 1}: ")
            model.push(Logged { words: words else panic("an entry gets the next number") })
          } else {
            expect (ended.exit_code, ended.stdout) == (1, "")
          }
        }
        :undo(entries_back) => {
          number = model.size - entries_back
          ended = run_command("undo {number}")
          if ended.exit_code == 0 {
            expect ended.stdout == "Undid entry {number}: {model[number - 1].words}\n"
            expect not replace(edit model[number - 1].is_undone, true)
          } else {
            expect (ended.exit_code, ended.stdout) == (1, "")

            // Nothing can depend on the latest entry that stands.
            expect model.find_last_where(line => not line.is_undone) != number - 1
          }
        }
      }

      var expected = ""
      for at, line in model {
        expected += "{at + 1}. {if line.is_undone { "(undone) " } else { "" }}{line.words}\n"
      }

      expect output_of("log") == expected
      enter(["today"])
    }
  })
}

test "where there's no diary, only the species command starts one, and it says so" with scenarios {
  others: List<Str> = [
    "limit 1", "undo 1", "sitting 1", "today", "nests", "birds", "tree A", "pairs", "related A B",
  ]

  with_empty_folder(() => {
    for command in others + Attempt.all.map(attempt => attempt.arguments) {
      expect_refused(command, no_diary)
      expect read_file("songbird-diary.json") is none
    }

    expect output_of(add_species)
      .starts_with("Started a new diary at songbird-diary.json.\nEntry 1: ")
    expect output_of(add_species).starts_with("Entry 2: ")
  })
}

table Concurrent | arguments: Str {
  add_male       | "bird A shama --sex male"
  add_female     | "bird A shama --sex female --mother F"
  reband         | "reband F A"
  undo           | "undo 3"
  read           | "log"
}

test "two commands at once act as if one ran after the other" (
  first: Concurrent,
  second: Concurrent,
) with scenarios {
  with_pair(() => check_concurrent(first.arguments, second.arguments))
}

test "whatever fails, the diary is the old one or the new one" with scenarios {
  command = each("bird A shama", "reband M A", "undo 3")
  with_pair(() => check_all_or_nothing(command, reads: ["log"]))
}
