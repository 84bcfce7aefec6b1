import json { Json }
import ./family { Facts, FamilyError, Sex }
import ./fixtures { band, between, day, pair, shama, shama_timings }
import ./journal { Journal, Line }

// The birds are numbered, and the even ones are male. With so few days, dates often tie.
type Who = Int where 0 <= it <= 3
type When = Int where 0 <= it <= 3
type Which = Int where 0 <= it <= 1

// Facts are entered by `bird` the first time, and by `update` after that.
type Action =
  | facts(Who, hatched: (When, When)?, father: Which?, mother: Which?)
  | nest(father: Which, mother: Which, When)
  | gone(Who, When)

// An earlier version may have saved the entry, with no check for clashes.
data Step { action: Action, is_saved_anyway: Bool }

fn entry_for(action: Action, diary: Diary) -> Entry {
  match action {
    :facts(who, hatched, father, mother) => {
      bird = band("{who}")
      facts = Facts {
        sex: Sex.all[who % 2],
        hatched: hatched.map(((a, b)) => between(min(a, b), max(a, b))),
        father: father.map(which => band("{2 * which}")),
        mother: mother.map(which => band("{2 * which + 1}")),
      }

      if diary.family.birds.has(bird) { :update(bird, facts) } else { :bird(bird, shama(), facts) }
    }
    :nest(father, mother, when) =>
      :nest(diary.nests.size + 1, pair("{2 * father}", "{2 * mother + 1}"), day(when))
    :gone(who, when) => :gone(band("{who}"), day(when))
  }
}

// Tries each day of the one with each day of the other.
fn can_follow(earlier: Span?, later: Span?, least_gap: Int) -> Bool {
  (some(a), some(b)) = (earlier, later) else return true
  any x in a.first.number..=a.last.number {
    any y in b.first.number..=b.last.number { y - x >= least_gap }
  }
}

// A plain model, which goes through the whole diary, and names each fact that's part of a clash.
fn clashing_facts(diary: Diary) -> List<Text> {
  var facts = List<Text>()
  for name, bird in diary.family.birds {
    hatched = bird.facts.hatched
    gone = bird.gone.map(Span.only)
    if not can_follow(hatched, gone, 0) { facts += ["{name} hatched", "{name} gone"] }

    for parent in bird.facts.parents() {
      if not can_follow(diary.family.member(parent).facts.hatched, hatched, 1) {
        facts += ["{parent} hatched", "{name} hatched", "{name} of {parent}"]
      }
    }

    for number, nest in diary.nests {
      if not nest.pair.has(name) { continue }
      opened = Span.only(nest.opened)
      if not can_follow(hatched, opened, 0) { facts += ["{name} hatched", "nest {number}"] }
      if not can_follow(opened, gone, 0) { facts += ["nest {number}", "{name} gone"] }
    }
  }

  facts
}

fn own_facts(entry: Entry) -> List<Text> {
  match entry {
    :bird(name, _, given) | :update(name, given) => {
      var facts = given.parents().map(parent => "{name} of {parent}")
      if given.hatched is not none { facts.push("{name} hatched") }
      facts
    }
    :nest(number, _, _) => ["nest {number}"]
    :gone(name, _) => ["{name} gone"]
    else => []
  }
}

// A diary's file, which may hold any entries.
data File { lines: List<Line> }

File is Json

fn load(lines: List<Line>) -> Journal { json.decode_saved<Journal>(json.encode(File { lines })) }

test "an entry is refused just if its own dates or parents clash, and a saved clash still opens" (
  steps: [Step; 24],
) {
  var lines: List<Line> = [
    Line { entry: :species(shama(), shama_timings) },
    Line { entry: :bird(band("0"), shama(), Facts { sex: :male }) },
    Line { entry: :bird(band("1"), shama(), Facts { sex: :female }) },
  ]

  for step in steps {
    var journal = load(lines), diary = journal.replay()
    entry = entry_for(step.action, diary)

    // The diary's other rules refuse a missing bird, a loop of ancestors, or a bird that has gone.
    diary.apply(entry) catch e {
      expect e is FamilyError(:no_such_bird(_) | :own_ancestor(_) | :gone(_, _))
      continue
    }

    clashing = clashing_facts(diary)
    if own_facts(entry).any(fact => clashing.has(fact)) {
      expect journal.add(day(9), _ => entry) fails Clash(_)
      expect journal.lines == lines
      if not step.is_saved_anyway { continue }
    } else {
      expect journal.add(day(9), _ => entry).diary == diary
    }

    lines.push(Line { entry })
    expect load(lines).replay() == diary
  }
}
