import ./entries { Entry }
import ./family { Facts }
import ./fixtures { band, between, clutch, day, diary_with, egg_id, on, shama }
import ./views/check_report
import ./views/nest_report

fn window_of(diary: Diary, number: Int, egg: Int) -> HatchWindow {
  nest = diary.nest(number)
  hatch_window(diary, nest, nest.egg(egg)) else panic("the egg is incubating")
}

// An egg's incubation from the sitting, which the keeper knows to within `doubt` days before that.
data Taken { days: TrueDays, doubt: Doubt }
type TrueDays = Int where 7 <= it <= 19
type Doubt = Int where 0 <= it <= 3

fn Taken.entered(self) -> Wait { Wait { least: @days - @doubt, most: @days } }

// A nest of M and F whose hen sits from the day of her third egg.
fn hatched_clutch(nest: Int, opened: Int, eggs: [Taken]) -> List<Entry> {
  sitting = opened + 3
  var entries = clutch(nest, opened)
  entries.push(:sitting(nest, day(sitting)))
  for at, taken in eggs {
    entries.push(:hatch(egg_id(nest, at + 1), on(sitting).after(taken.entered())))
  }

  entries
}

// Nest 1, whose eggs took exactly these numbers of days.
fn past_clutch(taken: [Int]) -> List<Entry> {
  hatched_clutch(1, 0, taken.map(days => Taken { days, doubt: 0 }))
}

test "each observation narrows the window" {
  var diary = diary_with(clutch(1, 0))
  expect window_of(diary, 1, 1).likely == between(12, 18)
  diary.apply(:sitting(1, day(3)))
  expect window_of(diary, 1, 1)
    == HatchWindow { likely: between(14, 18), possible: between(12, 18) }
  diary.apply(:unhatched(1, day(15)))
  expect window_of(diary, 1, 1).likely == between(15, 18)
  diary.apply(:hatch(egg_id(1, 2), on(15)))
  expect window_of(diary, 1, 1)
    == HatchWindow { likely: between(15, 16), possible: between(15, 18) }
}

test "a pair's timing is learned from three eggs, and not from two" {
  expect window_of(diary_with(past_clutch([12, 13, 12]) + clutch(2, 97)), 2, 3)
    == HatchWindow { likely: between(112, 113), possible: between(111, 115) }
  expect window_of(diary_with(past_clutch([12, 13]) + clutch(2, 97)), 2, 3).likely
    == between(111, 115)
}

test "one early egg is enough to watch a pair earlier" {
  expect window_of(diary_with(past_clutch([9]) + clutch(2, 97)), 2, 3)
    == HatchWindow { likely: between(111, 115), possible: between(109, 115) }
}

test "an egg whose day isn't known teaches later nests nothing" {
  var diary = diary_with(past_clutch([12, 12]) + clutch(2, 97))
  diary.apply(:hatch(egg_id(1, 3), between(10, 16)))
  expect window_of(diary, 2, 3)
    == HatchWindow { likely: between(111, 115), possible: between(111, 115) }
}

test "one pair's timing isn't used for another" {
  var diary = diary_with(past_clutch([12, 12, 12]))
  diary.apply(:bird(band("G"), shama(), Facts { sex: :female }))
  diary.apply(:nest(2, fixtures.pair("M", "G"), day(100)))
  diary.apply(:egg(egg_id(2, 1), on(100)))
  expect window_of(diary, 2, 1).likely == between(111, 115)
}

test "an egg that outlasts its pair's timing gets the rest of its species'" {
  var diary = diary_with(past_clutch([12, 12, 12]) + clutch(2, 97))
  diary.apply(:unhatched(2, day(113)))
  expect window_of(diary, 2, 3).likely == between(113, 115)
  diary.apply(:unhatched(2, day(120)))
  expect window_of(diary, 2, 3).possible == on(115)
}

test "a nestmate that hatches far too early moves the window" {
  expect window_of(diary_with(past_clutch([8])), 1, 3)
    == HatchWindow { likely: between(10, 12), possible: between(10, 18) }
}

test "a sitting that's dated after a hatching gives no timing" {
  var diary = diary_with(clutch(1, 0))
  diary.apply(:hatch(egg_id(1, 1), on(13)))
  diary.apply(:sitting(1, day(14)))
  expect timing(diary, diary.nest(1)).basis == :species
  expect window_of(diary, 1, 2).possible.first == day(13)
}

test "nestmates are expected to take as long as an egg that was a day outside its species' timing" {
  expect window_of(diary_with(past_clutch([16])), 1, 3).likely == between(18, 20)
  expect window_of(diary_with(past_clutch([10])), 1, 3).likely == between(12, 14)
}

test "an ordinary hatching doesn't hide an early one from their nestmates" {
  expect window_of(diary_with(past_clutch([8, 12])), 1, 3).likely == between(10, 16)
}

test "what's expected of an egg agrees with each of its hatched nestmates" (
  past: [Taken; 3],
  nestmates: [Taken; 2],
) {
  hatched = nestmates[..each(1, 2)]
  diary = diary_with(hatched_clutch(1, 0, past[..each(0, 3)]) + hatched_clutch(2, 97, hatched))
  likely = window_of(diary, 2, 3).likely
  (least, most) = (likely.first.number - 100, likely.last.number - 100)

  for taken in hatched.map(egg => egg.entered()) {
    expect least <= taken.most and taken.least <= most

    // The species' timing is no guide to a nest that has already broken it.
    if taken.most < 11 or taken.least > 15 { expect least < taken.least and taken.most < most }
  }

  expect hatched.any(egg => egg.entered().least - 1 <= least)
  expect hatched.any(egg => most <= egg.days + 1)
}

test "an egg that was surely early or late counts for its pair, even if its day isn't known" {
  early = hatched_clutch(1, 0, [Taken { days: 9, doubt: 1 }])
  expect window_of(diary_with(early + clutch(2, 97)), 2, 3).possible == between(109, 115)
  late = hatched_clutch(1, 0, [Taken { days: 19, doubt: 2 }])
  expect window_of(diary_with(late + clutch(2, 97)), 2, 3).possible == between(111, 117)
}

// Enters the hatchings of nest 2's first three eggs in this order. It has a fourth, to be watched.
fn with_hatchings(take diary: Diary, eggs: [(Taken, Bool); 3], order: [Int; 3]) -> Diary {
  for egg in order {
    (taken, was_found) = eggs[egg - 1]
    id = egg_id(2, egg)
    if was_found {
      // He finds it no sooner than its species is watched for, so no find is refused.
      found = day(max(100 + taken.days, 97 + egg + 11))
      diary.apply(:found(id, days_until_found(diary, id, found)))
    } else {
      diary.apply(:hatch(id, on(100).after(taken.entered())))
    }
  }

  diary
}

test "the same hatchings give the same windows and checks, in whichever order they're entered" (
  past: [Taken; 3],
  eggs: [(Taken, Bool); 3],
) {
  var start = diary_with(hatched_clutch(1, 0, past[..each(0, 3)]) + hatched_clutch(2, 97, []))
  start.apply(:egg(egg_id(2, 4), on(101)))
  one = with_hatchings(start, eggs, [1, 2, 3])
  other = with_hatchings(start, eggs, each([3, 2, 1], [2, 3, 1]))

  expect nest_report.one_nest(one, 2) == nest_report.one_nest(other, 2)
  for today in 105..=120 {
    expect check_report.day_checks(one, day(today)) == check_report.day_checks(other, day(today))
  }
}

// How a keeper who looks every morning enters a chick that wasn't there the day before.
type Habit = finds | gives_both_days | knows_the_day
type UsualDays = Int where 11 <= it <= 15

test "daily visits teach a pair's true timing to within a day, however they're entered" (
  true_days: [UsualDays; 3],
  habit: Habit,
  is_before_morning: Bool,
) {
  var diary = diary_with(hatched_clutch(1, 0, []))
  for today in 12..=19 {
    for at, days in true_days {
      is_next_day = not is_before_morning and habit is not :knows_the_day
      if today != 3 + days + (if is_next_day { 1 } else { 0 }) { continue }

      id = egg_id(1, at + 1)
      diary.apply(match habit {
        :finds => :found(id, days_until_found(diary, id, day(today)))
        :gives_both_days => :hatch(id, between(today - 1, today))
        :knows_the_day => :hatch(id, on(today))
      })
    }

    if habit is :finds and diary.nest(1).tally().incubating > 0 {
      diary.apply(:unhatched(1, day(today)))
    }
  }

  for entry in clutch(2, 97) { diary.apply(entry) }
  learned = timing(diary, diary.nest(2))
  expect learned.basis == :pair(3)
  for days in true_days { expect learned.likely.least <= days <= learned.likely.most }
  expect true_days.any(days => days - 1 <= learned.likely.least)
  expect true_days.any(days => learned.likely.most <= days + 1)
}

test "a chick that's found days after it hatched doesn't spoil an early pair's timing" {
  (days, days_away) = (each(7..=11), each(2..=6))
  var diary = diary_with(past_clutch([days, days, days]) + hatched_clutch(2, 97, []))
  id = egg_id(2, 3)
  diary.apply(:found(id, days_until_found(diary, id, day(100 + days + days_away))))

  // A find that's sooner than the species allows gives its nestmates a day each way.
  found = 100 + days + days_away
  nestmates = if found < 111 { between(100 + days - 1, found + 1) } else { on(100 + days) }
  expect window_of(diary, 2, 2).likely == nestmates

  for entry in clutch(3, 197) { diary.apply(entry) }
  expect window_of(diary, 3, 3).likely == on(200 + days)
}
