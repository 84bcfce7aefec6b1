import ./checks
import ./days { Span }
import ./entries { Entry, Timings }
import ./fixtures { between, clutch, day, diary_with, egg_id, on, pair, shama, shama_timings }
import ./nests { Loss, Number, Visit }

fn deadline_after(entries: [Entry]) -> Int? {
  diary = diary_with(entries)
  (try next_visit(diary, diary.nest(1))).deadline.number
}

test "the deadline is the band ages' spread, or the youngest age, but at least a day" {
  (least, most, spare) = each((5, 7, 2), (5, 10, 5), (3, 10, 3), (5, 5, 1), (0, 4, 1), (0, 0, 1))
  timings = Timings { ..shama_timings, band_age: Wait { least, most } }
  expect deadline_after(clutch(1, 0) + [:species(shama(), timings)]) == 12 + spare
}

test "the deadline counts from the incubating egg that could hatch first" {
  expect deadline_after(clutch(1, 0) + [:sitting(1, day(3))]) == 14
  expect deadline_after(clutch(1, 0) + [:loss(egg_id(1, 1), Loss { day: day(5) })]) == 15
  expect deadline_after(clutch(1, 0) + [:unhatched(1, day(13))]) == 15
  expect deadline_after(clutch(1, 0) + [:unhatched(1, day(15)), :egg(egg_id(1, 4), on(3))]) == 16
}

test "the deadline allows for an early pair" {
  early: List<Entry> = [:hatch(egg_id(2, 1), on(-90))]
  expect deadline_after(clutch(2, -100) + early + clutch(1, 0)) == 12
}

test "an overdue egg's deadline still counts from its last sighting" {
  expect deadline_after(clutch(1, 0) + [:unhatched(1, day(40))]) == 42
}

test "a nest has no deadline unless an egg is incubating" {
  entries: List<Entry> = [
    :nest(1, pair("M", "F"), day(0)),
    :egg(egg_id(1, 1), on(1)),
    :hatch(egg_id(1, 1), on(14)),
  ]

  expect deadline_after(entries[..each(1, 3)]) is none
}

// What really happens to an egg.
data Life { after_previous: Few, incubation: UsualDays, lost_after: LossDay? }
type Few = Int where 0 <= it <= 3
type UsualDays = Int where 11 <= it <= 15
type LossDay = Int where 1 <= it <= 10
type Age = Int where 0 <= it <= 6
type SeasonDay = Int where 0 <= it <= 30

data Season {
  lives: [Life; 4],
  sits_after: Few,  // days from the first egg
  notes_sitting: Bool,
  extra_visits: [SeasonDay; 3],  // besides the day that the hen sits, and those that he's told
}

data RealEgg { laid: Int, ends: Int, hatches: Bool }

fn Season.real_eggs(self, opened: Int) -> List<RealEgg> {
  sitting = opened + @lives[0].after_previous + @sits_after
  var eggs = List<RealEgg>(), laid = opened
  for life in @lives {
    laid += life.after_previous
    ends = max(laid, sitting) + (life.lost_after else life.incubation)
    eggs.push(RealEgg { laid, ends, hatches: life.lost_after is none })
  }

  eggs
}

fn chick_days(diary: Diary, id: (Number, Number)) -> Span? {
  nest = diary.nest(id.0)
  egg = nest.egg(id.1)
  :hatched(chick) = egg.fate else return none
  windows.widened_days(diary, nest, egg, chick)
}

// Follows one nest, and returns the eggs that were on record before their chicks were found. The
// keeper enters the eggs that are `by_hand` as they're laid, and otherwise only counts.
fn follow(
  edit diary: Diary,
  number: Number,
  season: Season,
  by_hand: [Bool; 4] = [false; 4],
) -> Set<Number> {
  opened = number * 100
  real = season.real_eggs(opened)
  sitting = real[0].laid + season.sits_after
  diary.apply(:nest(number, pair("M", "F"), day(opened)))

  var recorded = Set<Number>(), last_visit = opened - 1
  for today in opened..opened + 40 {
    for at, egg in real {
      if by_hand[at] and egg.laid == today {
        diary.apply(:egg(egg_id(number, diary.nest(number).eggs.size + 1), on(today)))
      }
    }

    if today == sitting and season.notes_sitting { diary.apply(:sitting(number, day(today))) }
    is_told = checks.checks(diary, day(today))
      .any(found => found.nest == number and found.task is :visit_today | :visit_with_bands)
    is_extra = season.extra_visits.any(extra => opened + extra == today)
    if not (is_told or is_extra or today == sitting) { continue }

    recorded.extend(diary.nest(number).incubating_by_age())
    visit = Visit {
      day: day(today),
      eggs: real.count(egg => egg.laid <= today < egg.ends),
      chicks: real.count(egg => egg.hatches and egg.ends <= today),
      lost: real.count(egg => not egg.hatches and last_visit < egg.ends <= today),
    }

    known = diary.nest(number).eggs.size
    diary.apply(:visit(number, visit))

    // Each new egg may be any of those that he hadn't seen.
    for at, egg in real {
      if by_hand[at] or not (last_visit < egg.laid <= today) { continue }
      for new in diary.nest(number).eggs.values()[known..] { expect new.laid.has(day(egg.laid)) }
    }

    // Whichever eggs they're put down to, the new chicks' days hold their real ones.
    hatched = real.filter(egg => egg.hatches and last_visit < egg.ends <= today)
    entered = diary.nest(number).eggs
      .keys()
      .filter_map(egg => chick_days(diary, (number, egg)))
      .filter(days => days.last == day(today))
      .sorted_by(days => days.first)
    expect entered.size == hatched.size
    for at, egg in hatched.sorted_by(one => one.ends) { expect entered[at].has(day(egg.ends)) }
    last_visit = today
  }

  recorded
}

test "a keeper who visits when told has a sure day for each recorded egg's chick" (
  seasons: [Season; 3],
  youngest: Age,
  spread: Age,
) {
  ages = Wait { least: youngest, most: youngest + spread }
  var diary = diary_with([:species(shama(), Timings { ..shama_timings, band_age: ages })])
  for at, season in seasons {
    for egg in follow(edit diary, at + 1, season) {
      days = chick_days(diary, (at + 1, egg)) else continue
      expect days.surely_after(ages) is not none or spread == 0
    }
  }
}

test "however egg and visit are mixed, the real laying and hatching days are kept" (
  season: Season,
  by_hand: [Bool; 4],
) {
  var diary = diary_with([])
  for egg in follow(edit diary, 1, season, by_hand) {
    days = chick_days(diary, (1, egg)) else continue
    expect days.surely_after(shama_timings.band_age) is not none
  }
}

// Rule 12 in NOTES.md promises no sure day once the pair's earliest possible day has moved.
test "a chick can lose its sure day if its find teaches that the pair may be early" {
  var diary = diary_with(clutch(1, 0) + [:sitting(1, day(3))])
  diary.apply(:hatch(egg_id(1, 1), between(13, 14)))
  diary.apply(:hatch(egg_id(1, 2), on(15)))
  for entry in clutch(2, 100) + [:sitting(2, day(103))] { diary.apply(entry) }

  expect next_visit(diary, diary.nest(2))?.deadline == day(114)
  diary.apply(:visit(2, Visit { day: day(114), eggs: 2, chicks: 1, lost: 0 }))
  expect chick_days(diary, (2, 1)) == between(111, 114)
}
