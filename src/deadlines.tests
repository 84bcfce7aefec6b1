import ./entries { Entry, Timings }
import ./fixtures { clutch, day, diary_with, egg_id, on, pair, shama, shama_timings }
import ./nests { Loss }

fn deadline_after(entries: [Entry]) -> Int? {
  diary = diary_with(entries)
  (try next_visit(diary, diary.nest(1))).deadline.number
}

test "the deadline is the band ages' spread, or the youngest age, but at least a day" {
  (least, most, spare) = each((5, 7, 2), (5, 10, 5), (3, 10, 3), (5, 5, 1), (0, 4, 1), (0, 0, 1))
  timings = Timings { ..shama_timings, band_age: Wait { least, most } }
  expect deadline_after(clutch(1, 0) + [:species(shama(), timings)]) == 12 + spare
}

test "the deadline counts from the incubating egg that could hatch first" {
  expect deadline_after(clutch(1, 0) + [:sitting(1, day(3))]) == 14
  expect deadline_after(clutch(1, 0) + [:loss(egg_id(1, 1), Loss { day: day(5) })]) == 15
  expect deadline_after(clutch(1, 0) + [:unhatched(1, day(13))]) == 15
  expect deadline_after(clutch(1, 0) + [:unhatched(1, day(15)), :egg(egg_id(1, 4), on(3))]) == 16
}

test "the deadline allows for an early pair" {
  early: List<Entry> = [:hatch(egg_id(2, 1), on(-90))]
  expect deadline_after(clutch(2, -100) + early + clutch(1, 0)) == 12
}

test "an overdue egg's deadline still counts from its last sighting" {
  expect deadline_after(clutch(1, 0) + [:unhatched(1, day(40))]) == 42
}

test "a nest has no deadline unless an egg is incubating" {
  entries: List<Entry> = [
    :nest(1, pair("M", "F"), day(0)),
    :egg(egg_id(1, 1), on(1)),
    :hatch(egg_id(1, 1), on(14)),
  ]

  expect deadline_after(entries[..each(1, 3)]) is none
}
