// Replacing a band.
import server/scenarios { run_command }
import ./helpers {
  add_species, enter, expect_needed_by, expect_refused, lay_three_eggs, output_of,
  with_empty_folder, with_nest, with_pair,
}

// Starts with eight entries, in which M and F have raised C.
fn with_raised_chick(scene: fn()) {
  with_nest("2026-10-20", () => {
    enter(["egg 1 --on 2026-10-22", "hatch 1 1 --on 2026-10-31"])
    enter(["band 1 1 C --on 2026-11-06", "close 1 --on 2026-11-20"])
    scene()
  })
}

test "a rebanded bird keeps its rest, its chick and its pair's timing" with scenarios {
  with_raised_chick(() => {
    expect output_of("reband m 'jv 9' --on 2026-12-05")
      == "Entry 9: M rebanded JV-9 on 2026-12-05\n"
    expect output_of("pairs --on 2026-12-04") == """
      Pairs for 2026-12-04, with a relatedness limit of 12.5%

      shama, recommended:
        none

      shama, left out:
        JV-9: resting, ready on 2026-12-20
        F: resting, ready on 2026-12-20
        C: young, adult on 2027-08-27

      """

    expect output_of("tree C") == """
      C (shama)
        father: JV-9
          father: unknown
          mother: unknown
        mother: F
          father: unknown
          mother: unknown

      """

    expect_refused("nest M F --on 2026-12-21", "no bird wears band M")
    expect output_of("nest JV-9 F --on 2026-12-21") == """
      Entry 10: nest 2 opened for JV-9 x F on 2026-12-21
      Nest 2: shama JV-9 x F, open since 2026-12-21
        0 laid: 0 incubating, 0 failed, 0 hatched
      Relatedness of JV-9 and F: unknown (no link on record)
      Ancestry: a parent is unknown

      """

    expect output_of("visit 2 --eggs 1 --on 2026-12-22") == """
      Entry 11: nest 2 visited on 2026-12-22: eggs 1, chicks 0
      Nest 2: shama JV-9 x F, open since 2026-12-21
        1 laid: 1 incubating, 0 failed, 0 hatched
        egg 1: laid 2026-12-21..2026-12-22, incubating, due 2027-01-01..2027-01-06 (possible 2026-12-30..2027-01-06)
        Expecting 11-15 days of incubation, from the species' timing.
      Visit again by 2027-01-01.

      """

    expect_needed_by(9, 10)
    expect output_of("log") == """
      1. shama hatches in 11-15 days, is banded at 5-7, rests for 30 and is adult at 300
      2. shama M added, male
      3. shama F added, female
      4. nest 1 opened for M x F on 2026-10-20
      5. nest 1: egg 1 laid on 2026-10-22
      6. nest 1: egg 1 hatched on 2026-10-31
      7. nest 1: chick 1 banded C on 2026-11-06
      8. nest 1 closed on 2026-11-20
      9. M rebanded JV-9 on 2026-12-05
      10. nest 2 opened for JV-9 x F on 2026-12-21
      11. nest 2 visited on 2026-12-22: eggs 1, chicks 0

      """
  })
}

test "a reband needs a bird that's here, and a band that none has worn" with scenarios {
  with_raised_chick(() => {
    enter(["gone C --on 2027-01-10", "bird JV-1 shama"])
    expect_refused("reband JV-8 JV-9", "no bird wears band JV-8")
    expect_refused("reband C JV-9 --on 2027-01-01", "C has been gone since 2027-01-10")
    expect_refused("reband M JV-9 --on 2027-01-21", "2027-01-21 is in the future")
    for (typed, taken) in [("m", "M"), ("f", "F"), ("c", "C"), ("'jv 1'", "JV-1")] {
      expect_refused("reband M {typed}", "band {taken} already belongs to a bird")
    }
  })
}

test "a reband is of today unless it says otherwise, and no date is too early" with scenarios {
  with_raised_chick(() => {
    expect output_of("reband C A") == "Entry 9: C rebanded A on 2027-01-20\n"
    expect output_of("reband A B --on 1999-01-01") == "Entry 10: A rebanded B on 1999-01-01\n"
    expect output_of("--help").contains("reband OLD NEW")
  })
}

test "a replaced band names no bird, and is never used again" with scenarios {
  with_pair(() => {
    lay_three_eggs()
    enter(["hatch 1 1 --on 2027-01-15", "reband M N", "reband N O"])
    for was in ["M", "N"] {
      for command in [
        "update {was} --sex male",
        "update F --father {was}",
        "bird A shama --father {was}",
        "gone {was}",
        "nest {was} F",
        "reband {was} P",
        "tree {was}",
        "related F {was}",
        "pairs --bird {was}",
      ] {
        expect_refused(command, "no bird wears band {was}")
      }

      for command in ["bird {was} shama", "band 1 1 {was}", "reband F {was}", "reband O {was}"] {
        expect_refused(command, "band {was} was replaced by O, and can't be used again")
      }
    }
  })
}

test "a nesting hen and her chick go by their new bands, even on an earlier day" with scenarios {
  with_pair(() => {
    lay_three_eggs()
    enter(["hatch 1 1 --on 2027-01-15", "band 1 1 C", "reband F G", "reband C D"])
    expect output_of("today --on 2027-01-16").contains("nest 1 (M x G), egg 2")
    expect output_of("nests 1").contains("hatched 2027-01-15, banded D\n")
    expect_refused("loss 1 1", "that chick is already in the family tree, as D")
    expect_refused("update G --sex male", "G is recorded as a parent, so its sex can't change")
    expect_refused(
      "gone G --on 2026-12-31",
      "G can't be gone (2026-12-31) before its nest 1 was opened (2027-01-01)",
    )
  })
}

test "undoing a reband gives the old band back, and frees the new one" with scenarios {
  with_pair(() => {
    lay_three_eggs()
    enter(["update M --hatched 2020-01-01", "reband M N", "hatch 1 1", "band 1 1 C"])
    expect output_of("undo 9") == "Undid entry 9: M updated, hatched on 2020-01-01\n"
    expect output_of("undo 10") == "Undid entry 10: M rebanded N on 2027-01-20\n"
    expect output_of("tree C").contains("father: M\n")
    expect_refused("tree N", "no bird wears band N")
    enter(["reband C N"])
    expect_needed_by(12, 13)
  })
}

test "a reband isn't undone while a later entry names its new band" with scenarios {
  later = each(
    "update N",
    "update F --father N",
    "bird A shama --father N",
    "gone N",
    "nest N F",
    "reband N O",
  )

  with_pair(() => {
    enter(["reband M N", later])
    expect_needed_by(4, 5)
    enter(["undo 5", "undo 4", "tree M"])
  })
}

// These are all as long as their replacements, so that tables are laid out alike.
const first_bands: List<Str> = ["COCK", "HEN1", "HEN2", "SON1", "SON2"]

// A cock with two hens, one of them early, and then a son who's paired with his mother.
const two_generations: List<Str> = [
  "nest COCK HEN1 --on 2025-01-01",
  "visit 1 --eggs 3 --on 2025-01-01",
  "nest COCK HEN2 --on 2025-01-02",
  "visit 2 --eggs 2 --on 2025-01-02",
  "hatch 1 1 --on 2025-01-10",
  "hatch 1 2 --on 2025-01-10",
  "hatch 1 3 --on 2025-01-11",
  "visit 2 --chicks 2 --on 2025-01-11",  // This is refused, since only the other pair is early.
  "band 1 1 SON1 --on 2025-01-16",
  "band 1 2 SON2 --on 2025-01-16",
  "update SON1 --sex male",
  "update SON2 --sex male",
  "update COCK --father SON1",  // This is refused too.
  "close 1 --on 2025-02-01",
  "nest COCK HEN1 --on 2025-03-01",
  "visit 3 --eggs 2 --on 2025-03-01",
  "visit 3 --eggs 1 --chicks 1 --on 2025-03-10",
  "loss 3 2 --on 2025-03-20",
  "close 3 --on 2025-04-01",
  "nest SON1 HEN1 --on 2026-01-01",
  "egg 4 --on 2026-01-02",
]

const reports: List<Str> = [
  "birds",
  "nests",
  "nests 1",
  "nests 3",
  "today --on 2025-03-10",
  "tree SON2",
  "related SON1 HEN1",
  "pairs --on 2025-04-02",
  "pairs --on 2026-01-01",
]

type Who = Int where 0 <= it <= 4
type Rebanding = reband(Who) | undo(Who)

// The entry that gave a bird this band, and the first one after it that names the band.
data Fitted { who: Who, band: Text, entry: Int, named_by: Int? = none }

fn with_current_bands(take text: Text, fitted: [Fitted]) -> Text {
  for latest in reverse fitted { text = text.replace(first_bands[latest.who], latest.band) }
  text
}

fn last_entry() -> Int { output_of("log").lines().size }

fn Rebanding.enter(self, edit fitted: List<Fitted>, new_band: Str) {
  match self {
    :reband(who) => {
      worn = with_current_bands(first_bands[who], fitted)
      if not output_of("birds --diary plain.json").contains(first_bands[who]) { return }
      enter(["reband {worn} {new_band}"])
      fitted.push(Fitted { who, band: new_band, entry: last_entry() })
    }
    :undo(who) => {
      at = fitted.find_last_where(one => one.who == who) else return
      if fitted[at].named_by is some(later) {
        expect_needed_by(fitted[at].entry, later)
      } else {
        enter(["undo {fitted.remove(at).entry}"])
      }
    }
  }
}

// Also runs the command on a diary that has no rebands. Returns whether it was accepted.
fn expect_as_if_never_rebanded(command: Str, fitted: [Fitted]) -> Bool {
  plain = run_command("{command} --diary plain.json")
  ended = run_command(with_current_bands(command, fitted))
  expect ended.exit_code == plain.exit_code
  expect ended.stderr == with_current_bands(plain.stderr, fitted)
  expect unnumbered(ended.stdout) == with_current_bands(unnumbered(plain.stdout), fitted)
  ended.exit_code == 0
}

fn unnumbered(output: Str) -> Str {
  if not output.starts_with("Entry ") { return output }
  output.cut(':').1 else panic("a colon follows an entry's number")
}

test "whenever bands are replaced or given back, nothing else changes in what's printed" (
  rebandings: [Rebanding; 21],
) with scenarios {
  with_empty_folder(() => {
    for command in [
      add_species,
      "bird COCK shama --sex male",
      "bird HEN1 shama --sex female",
      "bird HEN2 shama --sex female",
    ] {
      enter([command, "{command} --diary plain.json"])
    }

    var fitted = List<Fitted>(), refused = 0
    for at, command in two_generations {
      rebandings[at].enter(edit fitted, "N-{99 - at}")
      if expect_as_if_never_rebanded(command, fitted) {
        typed = with_current_bands(command, fitted)
        for edit one in fitted {
          if typed.contains(one.band) and one.named_by is none { one.named_by = last_entry() }
        }
      } else {
        refused += 1
      }

      for report in reports { _ = expect_as_if_never_rebanded(report, fitted) }
    }

    expect refused == 2
  })
}
