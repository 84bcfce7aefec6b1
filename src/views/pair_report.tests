import /src/entries { Limit }
import /src/fixtures { day }
import ./flocks { Member, band_of, diary_of, first_gap, kinship, unpadded }

const bought = Member { father: none, mother: none }

fn compared(flock: [Member], one: Int, other: Int) -> Text {
  comparison(diary_of(flock), band_of(one), band_of(other))
}

test "a link that's too distant for a percentage is unknown, and not 0%" {
  // Hen 2N + 1 is N generations below hen 1.
  var flock: List<Member> = [bought, bought]
  for generation in 0..20 {
    flock += [bought, Member { father: none, mother: 2 * generation + 1 }]
  }

  expect compared(flock, 1, 39)
    == "Relatedness of B1 and B39: at least 0.0001%\nAncestry: a parent is unknown\n"
  expect compared(flock, 1, 41)
    == "Relatedness of B1 and B41: unknown (a distant link)\nAncestry: a parent is unknown\n"

  flock.push(Member { father: none, mother: 41 })
  question = Question { day: day(0), species: none, bird: band_of(42), top: 1 }
  expect unpadded(all_advice(diary_of(flock), question))
    .has("1. B42 x B1 unknown (a distant link) a parent is unknown no nest on record")
}

table gap_words(generations_back: Int) -> Str {
  1    => "a parent is unknown"
  2    => "a grandparent is unknown"
  3    => "a great-grandparent is unknown"
  4    => "unknown from 4 generations back"
  5    => "unknown from 5 generations back"
  else => "no test's tree is that deep"
}

test "one unknown ancestor is shown, wherever it is in a tree that's otherwise full" {
  // Counting down from the youngest, as 1, the father of N is 2N + 1 and its mother is 2N.
  missing = each(4..64)
  var flock = List<Member>()
  for place in reverse 1..64 {
    parents = [2 * place + 1, 2 * place].map(parent => if parent < 64 and parent != missing {
      some(63 - parent)
    } else {
      none
    })

    flock.push(Member { father: parents[0], mother: parents[1] })
  }

  generations_back = [4, 8, 16, 32].count(first => missing >= first)
  expect compared(flock, 60, 61)
    == "Relatedness of B60 and B61: unknown (no link on record)\n"
      + "Ancestry: {gap_words(generations_back)}\n"
}

// `closed` is the day that the later of their nests was closed, or 0 if they've had none.
data Couple { cock: Int, hen: Int, percent: F64, gap: Int, closed: Int }

fn closed_on(member: Member) -> Int {
  if member.history is :closed(closed) { closed } else { 0 }
}

// The pairs that have rested by day 100, best first.
fn rested_couples(flock: [Member]) -> List<Couple> {
  var couples = List<Couple>()
  for cock in 0..flock.size by 2 {
    for hen in 1..flock.size by 2 {
      if [cock, hen].all(bird => flock[bird].history is :never_bred | :closed(0..=70)) {
        percent = 200 * kinship(flock, cock, hen)
        gap = min(first_gap(flock, cock), first_gap(flock, hen))
        closed = max(closed_on(flock[cock]), closed_on(flock[hen]))
        couples.push(Couple { cock, hen, percent, gap, closed })
      }
    }
  }

  couples.sorted_by(couple => (couple.percent, couple.closed, -couple.gap))
}

fn Couple.row(self) -> Text {
  rounded = (@percent * 10_000).floor() / 10_000
  related: Text = if rounded == 0 { "unknown (no link on record)" } else { "at least {rounded}%" }
  rested: Text = if @closed == 0 { "no nest on record" } else { "{100 - @closed} days" }
  "B{@cock} x B{@hen} {related} {gap_words(@gap)} {rested}"
}

fn expected_list(couples: [Couple], top: Size) -> List<Text> {
  if couples.is_empty() { return ["none"] }

  var lines: List<Text> = ["Pair Relatedness Ancestry Rested"]
  for at, couple in couples.first_items(top) { lines.push("{at + 1}. {couple.row()}") }
  if couples.size > top { lines.push("and {couples.size - top} more (see --top)") }
  lines
}

fn expected_left_out(flock: [Member], too_close: Int) -> List<Text> {
  var lines = List<Text>()
  for bird, member in flock {
    if member.history is :nesting { lines.push("B{bird}: busy with nest {bird + 1}") }
    if member.history is :closed(closed) and closed > 70 {
      lines.push("B{bird}: resting, ready on {day(closed + 30)}")
    }
  }

  if too_close > 0 {
    lines.push("{too_close.with_noun("pair", "pairs")} above the limit")
  }

  lines
}

table Strictness | limit: Limit | percent: F64 {
  no_kin         | 0            | 0
  cousins        | 12.5         | 12.5
  half_siblings  | 25           | 25
  siblings       | 50           | 50
  anything       | 100          | 100
}

type AnyBird = Int where 0 <= it < 20

test "each pair is printed in the list and the place that a plain model gives it" (
  seed: u64,
  strictness: Strictness,
  only: AnyBird?,
  is_short: Bool,
) {
  flock = flocks.drawn(seed)
  top: Size = if is_short { 3 } else { 100 }
  couples = rested_couples(flock)
    .filter(couple => only is none or only == couple.cock or only == couple.hen)
  allowed = couples.filter(couple => couple.percent <= strictness.percent)
  apart = allowed.filter(couple => couple.gap == 1)
  left_out = expected_left_out(flock, couples.size - allowed.size)

  var expected: List<Text> = [
    "Pairs for {day(100)}, with a relatedness limit of {strictness.percent}%",
    "",
    "shama, recommended:",
  ]
  expected += expected_list(allowed.filter(couple => couple.gap > 1), top)
  if not apart.is_empty() {
    expected += ["", "shama, not recommended, since a parent is unknown and they may be close kin:"]
    expected += expected_list(apart, top)
  }

  if not left_out.is_empty() {
    expected += ["", "shama, left out:"]
    expected += left_out
  }

  var diary = diary_of(flock)
  diary.apply(:limit(strictness.limit))
  question = Question { day: day(100), species: none, bird: only.map(bird => band_of(bird)), top }
  expect unpadded(all_advice(diary, question)) == expected
}
