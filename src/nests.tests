import ./fixtures { band, between, day, nest_with_eggs, on }

test "a lost egg has failed, and a lost chick has still hatched" {
  var nest = nest_with_eggs([1, 2, 3, 4])
  nest.hatch(1, on(15))
  nest.hatch(2, on(15))
  nest.lose(2, Loss { day: day(16) })
  nest.lose(3, Loss { day: day(16) })
  expect nest.tally() == Tally { incubating: 1, failed: 1, hatched: 2 }
  expect nest.hatch(each(1, 2, 3), on(17)) fails :not_incubating(_)
  expect nest.lose(each(2, 3), Loss { day: day(17) }) fails :already_lost(_)
  expect nest.band(each(2, 3, 4), band("C"), day(20)) fails :no_chick(_)
  expect nest.hatch(5, on(17)) fails :no_such_egg(5)
  expect nest.lay(4, on(17)) fails :egg_exists(4)
}

test "a chick gets one band" {
  var nest = nest_with_eggs([1])
  nest.hatch(1, on(14))
  nest.band(1, band("C"), day(20))
  expect nest.band(1, band("D"), day(20)) fails :already_banded(_)
  expect nest.lose(1, Loss { day: day(21) }) fails :already_banded(_)
}

test "an egg hatches no earlier than the day that it was last seen whole" {
  var nest = nest_with_eggs([1])
  nest.see_unhatched(day(13))
  nest.see_unhatched(day(9))
  expect nest.hatch(1, on(12)) fails :too_early(:seen_unhatched, _)
  nest.hatch(1, between(10, 15))
  expect nest.egg(1).fate == :hatched(Chick { dated: between(13, 15) })
  expect nest.see_unhatched(day(16)) fails :nothing_incubating
}

test "things can't happen out of order" {
  var nest = nest_with_eggs([5])
  expect nest.lay(2, between(-1, 2)) fails :too_early(:opened, _)
  expect nest.lose(1, Loss { day: day(4) }) fails :too_early(:seen_unhatched, _)
  nest.start_sitting(day(5))
  expect nest.start_sitting(day(6)) fails :already_sitting(_)
  nest.hatch(1, on(18))
  expect nest.band(1, band("C"), day(17)) fails :too_early(:hatched, _)
  expect nest.close(day(17)) fails :too_early(:latest_record, _)
}

test "a nest closes once every egg has an ending, and its chicks can still be banded" {
  var nest = nest_with_eggs([1])
  expect nest.close(day(30)) fails :still_incubating
  nest.hatch(1, on(14))
  nest.close(day(30))
  expect nest.lay(2, on(31)) fails :closed
  expect nest.close(day(31)) fails :closed
  nest.band(1, band("C"), day(40))
}
