// Birds' dates, and the reports of the family tree.
import server/scenarios
import ./helpers { add_saved, enter, expect_refused, lay_three_eggs, output_of, with_pair }

test "a banded chick is listed with its parents, and all that's unknown says so" with scenarios {
  with_pair(() => {
    lay_three_eggs()
    enter(["hatch 1 1 --on 2027-01-15", "band 1 1 C", "gone M"])
    expect output_of("birds") == """
      Band  Species  Sex      Hatched     Father   Mother   Status
      M     shama    male     unknown     unknown  unknown  gone since 2027-01-20
      F     shama    female   unknown     unknown  unknown  busy with nest 1
      C     shama    unknown  2027-01-15  M        F        young, adult on 2027-11-11

      """
  })
}

test "every line of a tree ends in unknown" with scenarios {
  with_pair(() => {
    enter(["bird B shama --sex female --father M", "bird C shama --father M --mother B"])
    expect output_of("tree C") == """
      C (shama)
        father: M
          father: unknown
          mother: unknown
        mother: B
          father: M (see above)
          mother: unknown

      """
  })
}

// The female's age stays unknown.
fn with_dated_male(scene: fn()) { with_pair(scene, male_options: "--hatched 2025-03-01") }

test "a bird has no offspring, nest or going from before it hatched" with scenarios {
  with_dated_male(() => {
    expect_refused(
      "bird C shama --sex female --hatched 2024-06-01 --father M",
      "C (hatched 2024-06-01) must be younger than its parent M (hatched 2025-03-01)",
    )
    expect_refused(
      "nest M F --on 2024-01-01",
      "nest 1 can't be opened (2024-01-01) before M hatched (2025-03-01)",
    )
    expect_refused(
      "nest M F --on 2025-02-28",
      "nest 1 can't be opened (2025-02-28) before M hatched (2025-03-01)",
    )
    expect_refused(
      "gone M --on 2023-01-01",
      "M can't be gone (2023-01-01) before it hatched (2025-03-01)",
    )

    expect output_of("bird C shama --hatched 2025-01-01..2025-03-02 --father M")
      == "Entry 4: shama C added, hatched on 2025-01-01..2025-03-02, father M\n"
    enter(["nest M F --on 2025-03-01", "gone M --on 2025-03-01"])
  })
}

test "a clash is refused when its earlier event is entered second" with scenarios {
  with_dated_male(() => {
    enter(["nest M F --on 2026-12-20"])
    expect_refused(
      "gone F --on 2026-01-05",
      "F can't be gone (2026-01-05) before its nest 1 was opened (2026-12-20)",
    )
    expect_refused(
      "update M --hatched 2026-12-21",
      "nest 1 can't be opened (2026-12-20) before M hatched (2026-12-21)",
    )

    enter(["bird C shama --hatched 2026-06-01 --mother F", "gone C --on 2026-08-01"])
    expect_refused(
      "update F --hatched 2026-06-01..2026-06-30",
      "C (hatched 2026-06-01) must be younger than its parent "
        + "F (hatched 2026-06-01..2026-06-30)",
    )
    expect_refused(
      "update C --hatched 2026-08-02",
      "C can't be gone (2026-08-01) before it hatched (2026-08-02)",
    )
  })
}

test "the facts in one update are judged together" with scenarios {
  with_dated_male(() => {
    enter(["bird OLD shama --sex male --hatched 2020-01-01"])
    enter(["bird C shama --hatched 2026-06-01 --father M"])
    expect_refused(
      "update C --hatched 2024-06-01",
      "C (hatched 2024-06-01) must be younger than its parent M (hatched 2025-03-01)",
    )
    expect_refused(
      "update C --hatched 2020-01-01 --father OLD",
      "C (hatched 2020-01-01) must be younger than its parent OLD (hatched 2020-01-01)",
    )

    enter(["update C --hatched 2024-06-01 --father OLD"])
    expect_refused(
      "update C --father M",
      "C (hatched 2024-06-01) must be younger than its parent M (hatched 2025-03-01)",
    )
    enter(["update C --hatched 2026-06-01 --father M"])
  })
}

test "a saved diary with a clash opens, and takes other entries and a correction" with scenarios {
  with_dated_male(() => {
    add_saved([`{"bird":["C","shama",{"hatched":"2024-06-01","father":"M"}]}`])
    expect output_of("birds").contains("C     shama    unknown  2024-06-01  M ")
    expect output_of("update C --sex female") == "Entry 5: C updated, female\n"
    expect output_of("update C --hatched 2026-06-01")
      == "Entry 6: C updated, hatched on 2026-06-01\n"

    // An undo may bring the clash back.
    enter(["undo 6", "update C --mother F", "nest M C", "gone C"])
  })
}

test "a chick is banded even if its days clash with its parent's" with scenarios {
  with_dated_male(() => {
    for command in ["nest M F", "egg 1", "hatch 1 1"] { enter(["{command} --on 2025-03-01"]) }
    enter(["band 1 1 C"])
  })
}
