import ./fixtures { band, between, clutch, day, diary_with, egg_id, on, pair }
import ./nests { Loss }

fn one_egg() -> Diary {
  diary_with([:nest(1, pair("M", "F"), day(0)), :egg(egg_id(1, 1), on(1))])
}

fn one_chick(hatched: Span) -> Diary {
  var diary = one_egg()
  diary.apply(:hatch(egg_id(1, 1), hatched))
  diary
}

fn tasks_on(diary: Diary, number: Int) -> List<Task> {
  checks(diary, day(number)).map(found => found.task)
}

fn first_tasks(diary: Diary, numbers: [Int]) -> List<Task> {
  numbers.map(number => tasks_on(diary, number)[0])
}

test "a chick is due for its band from 5 to 7 days old" {
  expect first_tasks(one_chick(on(14)), [18, 19, 20, 21, 22])
    == [:band_later, :band_now, :band_now, :band_last_chance, :band_missed]
}

test "a chick of uncertain age is due on every day that the band may fit" {
  expect first_tasks(one_chick(between(13, 14)), [17, 18, 19, 20, 21, 22])
    == [:band_later, :band_may_fit, :band_now, :band_last_chance, :band_last_chance, :band_missed]
}

test "closing a nest only silences a band that was already missed" {
  var diary = one_chick(on(14))
  expect tasks_on(diary, 22) == [:band_missed, :close_nest]
  diary.apply(:close(1, day(15)))
  expect tasks_on(diary, 21) == [:band_last_chance]
  expect tasks_on(diary, 22) == []
}

test "a chick that's banded or lost needs no check" {
  var diary = one_chick(on(14))
  diary.apply(
    each(:band(egg_id(1, 1), band("C"), day(19)), :loss(egg_id(1, 1), Loss { day: day(19) }))
  )
  expect tasks_on(diary, 20) == [:close_nest]
}

test "an egg is checked daily from its earliest day until it has an ending" {
  var diary = diary_with(clutch(1, 0))
  diary.apply(:sitting(1, day(3)))
  expect first_tasks(diary, [11, 12, 13, 14, 18, 19, 9999]) == [
    :hatch_later,
    :hatch_possible,
    :hatch_possible,
    :hatch_due,
    :hatch_due,
    :hatch_overdue,
    :hatch_overdue,
  ]

  diary.apply(:hatch(egg_id(1, 1), on(14)))
  expect tasks_on(diary, 16) == [:hatch_late, :hatch_late, :band_later]
  expect tasks_on(diary, 19) == [:band_now, :hatch_overdue, :hatch_overdue]
}

test "eggs are looked for in an empty nest, and for two days after each one" {
  expect tasks_on(diary_with([:nest(1, pair("M", "F"), day(0))]), 50) == [:look_for_egg]
  expect first_tasks(one_egg(), [1, 2, 3, 4])
    == [:hatch_later, :look_for_egg, :look_for_egg, :hatch_later]
}
