import ./fixtures { band, day, diary_with, on, pair, shama, species_name }
import ./nests { Loss }

const first_egg = EggId { nest: 1, egg: 1 }

fn diary_with_chick() -> Diary {
  diary_with([:nest(1, pair("M", "F"), day(0)), :egg(first_egg, on(1)), :hatch(first_egg, on(14))])
}

test "a banded chick joins the family tree" {
  var diary = diary_with_chick()
  diary.apply(:band(first_egg, band("C"), day(20)))
  expect diary.family.bird(band("C")).facts
    == Facts { hatched: on(14), father: band("M"), mother: band("F") }
}

test "a chick can't take another bird's band" {
  var diary = diary_with_chick()
  expect diary.apply(:band(first_egg, band("m"), day(20))) fails FamilyError.band_taken(_)
  expect diary == diary_with_chick()
}

test "a bird's sex can't change once it has a nest" {
  var diary = diary_with_chick()
  expect diary.apply(:update(band("M"), Facts { sex: :female })) fails FamilyError.has_bred(_)
}

test "a bird needs a recorded species" {
  expect diary_with([
    :bird(band("B"), species_name("bulbul"), Facts {}),
  ]) fails DiaryError.no_such_species(_)
}

test "a nest needs a male and a female that the keeper had on that day" {
  var diary = diary_with([:gone(band("F"), day(10))])
  expect diary.apply(:nest(1, pair("F", "M"), day(0))) fails FamilyError.wrong_sex(_, :male)
  expect diary.apply(:nest(1, pair("M", "M"), day(0))) fails FamilyError.wrong_sex(_, :female)
  expect diary.apply(:nest(1, pair("M", "F"), day(11))) fails FamilyError.gone(_, _)
  diary.apply(:nest(1, pair("M", "F"), day(9)))
  expect diary.apply(:nest(1, pair("M", "F"), day(9))) fails DiaryError.nest_exists(1)
}

// With so few nests, eggs and bands, random steps often name the same one.
type Few = Int where 1 <= it <= 2
type Action = lay | hatch | lose | band(Few) | buy(Few)
data Step { nest: Few, egg: Few, action: Action }
type Stage = egg | failed | chick | lost_chick | banded

// Takes the step in a plain model, and returns whether it's allowed.
fn model_step(edit stages: Map<(Int, Int), Stage>, edit bands: Set<Int>, step: Step) -> Bool {
  key: (Int, Int) = (step.nest, step.egg)
  next: Stage = match (step.action, stages.get(key)) {
    (:buy(code), _) => return bands.add(code)
    (:lay, none) => :egg
    (:hatch, some(:egg)) => :chick
    (:lose, some(:egg)) => :failed
    (:lose, some(:chick)) => :lost_chick
    (:band(code), some(:chick)) => if bands.add(code) { :banded } else { return false }
    else => return false
  }

  stages[key] = next
  true
}

fn Diary.accepts(edit self, step: Step, today: Int) -> Bool {
  id = EggId { nest: step.nest, egg: step.egg }
  entry: Entry = match step.action {
    :lay => :egg(id, on(today))
    :hatch => :hatch(id, on(today))
    :lose => :loss(id, Loss { day: day(today) })
    :band(code) => :band(id, band("{code}"), day(today))
    :buy(code) => :bird(band("{code}"), shama(), Facts {})
  }

  @apply(entry) catch _ { return false }
  true
}

test "eggs and bands agree with a plain model" (steps: List<Step>) {
  var diary = diary_with([:nest(1, pair("M", "F"), day(0)), :nest(2, pair("M", "F"), day(0))])
  var stages = Map<(Int, Int), Stage>(), bands = Set<Int>()
  for today, step in steps {
    expect diary.accepts(step, today) == model_step(edit stages, edit bands, step)
    expect diary.family.birds.size == 2 + bands.size

    tally = diary.nest(step.nest).tally()
    here = stages.filter_map((key, stage) => if key.0 == step.nest { some(stage) } else { none })
    expect tally.incubating == here.count(stage => stage is :egg)
    expect tally.failed == here.count(stage => stage is :failed)
    expect tally.hatched == here.count(stage => stage is :chick | :lost_chick | :banded)
  }
}
