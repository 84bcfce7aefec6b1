import ./entries { Entry }
import ./fixtures { band, between, clutch, day, diary_with, egg_id, on, pair, shama, shama_timings }
import ./nests { Loss, Visit }

fn one_egg() -> Diary {
  diary_with([:nest(1, pair("M", "F"), day(0)), :egg(egg_id(1, 1), on(1))])
}

fn one_chick(hatched: Span) -> Diary {
  var diary = one_egg()
  diary.apply(:hatch(egg_id(1, 1), hatched))
  diary
}

fn tasks_on(diary: Diary, number: Int) -> List<Task> {
  checks(diary, day(number)).map(found => found.task)
}

// The most urgent task of each day, apart from the nest's next visit.
fn first_tasks(diary: Diary, numbers: [Int]) -> List<Task> {
  numbers.map(number => tasks_on(diary, number).filter(task => not is_visit(task))[0])
}

fn is_visit(task: Task) -> Bool { task is :visit_with_bands | :visit_today | :visit_later }

fn visit_tasks(diary: Diary, numbers: [Int]) -> List<Task> {
  numbers.flat_map(number => tasks_on(diary, number).filter(is_visit))
}

test "a chick is due for its band from 5 to 7 days old" {
  expect first_tasks(one_chick(on(14)), [18, 19, 20, 21, 22])
    == [:band_later, :band_now, :band_now, :band_last_chance, :band_missed]
}

test "a chick of uncertain age is due on every day that the band may fit" {
  expect first_tasks(one_chick(between(13, 14)), [17, 18, 19, 20, 21, 22])
    == [:band_later, :band_may_fit, :band_now, :band_last_chance, :band_last_chance, :band_missed]
}

test "closing a nest only silences a band that was already missed" {
  var diary = one_chick(on(14))
  expect tasks_on(diary, 22) == [:band_missed, :close_nest]
  diary.apply(:close(1, day(15)))
  expect tasks_on(diary, 21) == [:band_last_chance]
  expect tasks_on(diary, 22) == []
}

test "a chick that's banded or lost needs no check" {
  var diary = one_chick(on(14))
  diary.apply(
    each(:band(egg_id(1, 1), band("C"), day(19)), :loss(egg_id(1, 1), Loss { day: day(19) }))
  )
  expect tasks_on(diary, 20) == [:close_nest]
}

test "an egg is checked daily from its earliest day until it has an ending" {
  var diary = diary_with(clutch(1, 0))
  diary.apply(:sitting(1, day(3)))
  expect first_tasks(diary, [11, 12, 13, 14, 18, 19, 9999]) == [
    :hatch_later,
    :hatch_possible,
    :hatch_possible,
    :hatch_due,
    :hatch_due,
    :hatch_overdue,
    :hatch_overdue,
  ]

  diary.apply(:hatch(egg_id(1, 1), on(14)))
  expect tasks_on(diary, 16) == [:visit_today, :hatch_late, :hatch_late, :band_later]
  expect tasks_on(diary, 19) == [:band_now, :visit_with_bands, :hatch_overdue, :hatch_overdue]
}

test "eggs are looked for in an empty nest, and for two days after each one" {
  expect tasks_on(diary_with([:nest(1, pair("M", "F"), day(0))]), 50) == [:look_for_egg]
  expect first_tasks(one_egg(), [1, 2, 3, 4])
    == [:hatch_later, :look_for_egg, :look_for_egg, :hatch_later]
}

test "a visit is coming up, then due, and then needs bands" {
  expect visit_tasks(one_egg(), [1, 13, 14, 16, 17, 9999]) == [
    :visit_later,
    :visit_later,
    :visit_today,
    :visit_today,
    :visit_with_bands,
    :visit_with_bands,
  ]
  expect visit_tasks(one_chick(on(14)), [13, 14, 17]) == []
}

test "a visit isn't due before its deadline, even if a band fits at hatching" {
  var diary = one_egg()
  diary.apply(:species(shama(), Timings { ..shama_timings, band_age: Wait { least: 0, most: 3 } }))
  expect visit_tasks(diary, [12, 13]) == [:visit_later, :visit_with_bands]
}

test "visits follow the bands, with the most urgent first, and each kind by nest" {
  var entries = List<Entry>()
  for at, laid in [15, 6, 3, 7, 0, 14, 0, 0, 0] {
    entries += [:nest(at + 1, pair("M", "F"), day(0)), :egg(egg_id(at + 1, 1), on(laid))]
  }

  for at, hatched in [on(12), between(15, 16), on(19)] {
    entries.push(:hatch(egg_id(7 + at, 1), hatched))
  }

  listed = checks(diary_with(entries), day(20)).map(found => (found.task, Int(found.nest)))
  expect listed.first_items(6) == [
    (:band_may_fit, 8),
    (:visit_with_bands, 3),
    (:visit_with_bands, 5),
    (:visit_today, 2),
    (:visit_today, 4),
    (:band_missed, 7),
  ]
  expect listed.filter(((task, _)) => not task.is_due).first_items(3)
    == [(:visit_later, 1), (:visit_later, 6), (:band_later, 9)]
}

test "a nest isn't asked for a new egg, or to be closed, on any day that it was visited" {
  var diary = diary_with([:nest(1, pair("M", "F"), day(0))])
  for number in [1, 3] {
    diary.apply(:visit(1, Visit { day: day(number), eggs: 0, chicks: 0, lost: 0 }))
  }

  expect [1, 2, 3, 4].map(number => tasks_on(diary, number))
    == [[], [:look_for_egg], [], [:look_for_egg]]
}
