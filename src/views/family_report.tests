import /src/fixtures { day }
import ./flocks { Member, band_of, diary_of, unpadded }

fn shown(bird: Int?) -> Text {
  if bird is some(known) { "B{known}" } else { "unknown" }
}

test "each bird is listed with its own parents, or with unknown" (seed: u64) {
  flock = flocks.drawn(seed)
  rows = unpadded(all_birds(diary_of(flock), day(100)))
  for bird, member in flock {
    sex = if bird % 2 == 0 { "male" } else { "female" }
    start = "B{bird} shama {sex} unknown {shown(member.father)} {shown(member.mother)} "
    expect rows.count(row => row.starts_with(start)) == 1
  }
}

// Reads this bird's parents off the end of the lines, as a keeper would follow the tree.
fn follow(edit lines: List<Text>, edit seen: Set<Int>, flock: [Member], bird: Int, depth: Size) {
  for (role, parent) in [("father", flock[bird].father), ("mother", flock[bird].mother)] {
    line = "{"  ".repeat(depth)}{role}: {shown(parent)}"
    if parent is some(known) and seen.has(known) {
      expect lines.pop() == "{line} (see above)"
      continue
    }

    expect lines.pop() == line
    if parent is some(known) { follow(edit lines, edit seen, flock, known, depth + 1) }
  }

  seen.add(bird)
}

test "a tree follows every line of descent until it says unknown" (seed: u64) {
  flock = flocks.drawn(seed)
  family = diary_of(flock).family
  for bird in 0..flock.size {
    var lines = ancestors(family, band_of(bird)).lines().map(line => "{line}").reversed()
    var seen = Set<Int>()
    expect lines.pop() == "B{bird} (shama)"
    follow(edit lines, edit seen, flock, bird, 1)
    expect lines.is_empty()
  }
}
