// Advice on pairings.
import server/scenarios
import ./helpers { add_species, enter, expect_refused, output_of, with_pair }

// A and B are chicks of M and F, and C is a chick of N and G.
fn add_two_families() {
  enter(["bird N shama --sex male", "bird G shama --sex female", "gone N", "gone G"])
  enter(["bird A shama --sex male --father M --mother F"])
  enter(["bird B shama --sex female --father M --mother F"])
  enter(["bird C shama --sex female --father N --mother G"])
}

test "pairs are recommended, set apart as unknown, or left out with a reason" with scenarios {
  with_pair(() => {
    add_two_families()
    enter(["bird D shama --sex female", "nest M F --on 2027-01-01", "close 1 --on 2027-01-10"])
    expect output_of("pairs") == """
      Pairs for 2027-01-20, with a relatedness limit of 12.5%

      shama, recommended:
            Pair   Relatedness                  Ancestry                  Rested
        1.  A x C  unknown (no link on record)  a grandparent is unknown  no nest on record

      shama, not recommended, since a parent is unknown and they may be close kin:
            Pair   Relatedness                  Ancestry             Rested
        1.  A x D  unknown (no link on record)  a parent is unknown  no nest on record

      shama, left out:
        M: resting, ready on 2027-02-09
        F: resting, ready on 2027-02-09
        1 pair above the limit

      """

    expect output_of("pairs --on 2027-02-09 --bird F") == """
      Pairs for 2027-02-09, with a relatedness limit of 12.5%

      shama, recommended:
        none

      shama, not recommended, since a parent is unknown and they may be close kin:
            Pair   Relatedness                  Ancestry             Rested
        1.  M x F  unknown (no link on record)  a parent is unknown  30 days

      shama, left out:
        1 pair above the limit

      """

    expect output_of("pairs --on 2027-02-09 --top 1").contains("and 3 more")
    expect_refused("pairs --bird Q", "no bird wears band Q")
    expect_refused("pairs --species owl", "there's no species owl; add it with the species command")
  })
}

test "first cousins are just within the limit, and siblings are above it" with scenarios {
  with_pair(() => {
    enter([
      "bird SON shama --sex male --father M --mother F",
      "bird AUNT shama --sex female --father M --mother F",
      "bird N shama --sex male",
      "bird G shama --sex female",
      "bird JV-7 shama --sex male --father SON --mother G",
      "bird JV-8 shama --sex female --father N --mother AUNT",
      "bird JV-9 shama --sex female --father SON --mother G",
      "bird BT-1 shama --sex female",
    ])

    for ancestor in ["M", "F", "SON", "AUNT", "N", "G"] {
      enter(["gone {ancestor} --on 2026-06-01"])
    }

    expect output_of("pairs --on 2026-12-01") == """
      Pairs for 2026-12-01, with a relatedness limit of 12.5%

      shama, recommended:
            Pair         Relatedness     Ancestry                  Rested
        1.  JV-7 x JV-8  at least 12.5%  a grandparent is unknown  no nest on record

      shama, not recommended, since a parent is unknown and they may be close kin:
            Pair         Relatedness                  Ancestry             Rested
        1.  JV-7 x BT-1  unknown (no link on record)  a parent is unknown  no nest on record

      shama, left out:
        1 pair above the limit

      """

    expect output_of("related JV-7 JV-9") == """
      Relatedness of JV-7 and JV-9: at least 50%, ABOVE the limit of 12.5%
      Ancestry: a grandparent is unknown

      """
  })
}

test "each species has its own advice, and can be asked for alone" with scenarios {
  with_pair(() => {
    shamas = output_of("pairs")
    enter([add_species.replace("shama", "bulbul"), "bird B bulbul --sex male", "bird U bulbul"])
    bulbuls = "\nbulbul, recommended:\n  none\n\nbulbul, left out:\n  U: not sexed yet\n"
    expect output_of("pairs") == shamas + bulbuls
    expect output_of("pairs --species shama") == shamas
    expect output_of("pairs --bird M") == shamas
  })
}

test "relatedness is a lower bound or unknown, and a close pairing is flagged" with scenarios {
  with_pair(() => {
    add_two_families()
    expect output_of("related M F")
      == "Relatedness of M and F: unknown (no link on record)\nAncestry: a parent is unknown\n"
    expect output_of("nest A B").contains("A and B: at least 50%, ABOVE the limit of 12.5%")
    expect_refused("related M Q", "no bird wears band Q")
  })
}
