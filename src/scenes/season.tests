// A keeper follows chicks whose true hatch days only the test knows.
import server/scenarios
import ./helpers { enter, move_to_dawn, output_of, season_day, season_days, with_pair }

// What really happens to an egg, which the diary only learns of through the keeper's visits. Egg N
// is laid on day N of the season.
data Life {
  incubation: TrueIncubation,
  is_laying_seen: Bool,      // if not, it's entered as laid on that day or the one before
  banded_from_age: BandAge,  // the keeper puts off banding until then
}

type TrueIncubation = Int where 11 <= it <= 15
type BandAge = Int where 5 <= it <= 7

// How the keeper enters what he sees on one day.
type Habit =
  | away
  | finds              // new chicks with --found, and then that the other eggs are whole
  | finds_chicks_only  // he doesn't note the eggs
  | omits_options      // new chicks with neither --found nor --on
  | gives_days         // new chicks as hatched since his last visit
  | slips              // he enters every egg as whole, then the chicks, and undoes the mistake

type Keeper {
  lives: [Life; 3],
  last_visit: Int = 0,
  last_noted_whole: Int = 0,
  chicks: Set<Int> = Set(),
  banded: Set<Int> = Set(),
}

fn Keeper.true_age(self, egg: Int, today: Int) -> Int { today - egg - @lives[egg - 1].incubation }

fn Keeper.laid_from(self, egg: Int) -> Int {
  if @lives[egg - 1].is_laying_seen { egg } else { egg - 1 }
}

fn Keeper.enter_visit(edit self, habit: Habit, today: Int) {
  note_whole = "unhatched 1 --on {season_day(today)}"
  var mistake: Int? = none
  if habit is :slips and @chicks.size < 3 {
    enter([note_whole])
    mistake = output_of("log").count("\n")
  }

  for egg in 1..=3 {
    if @true_age(egg, today) >= 0 and @chicks.add(egg) { @enter_chick(egg, habit, today) }
  }

  if mistake is some(entry) { enter(["undo {entry}"]) }
  if habit is :finds and @chicks.size < 3 {
    enter([note_whole])
    @last_noted_whole = today
  }

  @last_visit = today
}

fn Keeper.enter_chick(self, egg: Int, habit: Habit, today: Int) {
  first_if_found = max(@last_noted_whole, @laid_from(egg) + 11)
  (options, first): (Text, Int) = match habit {
    :gives_days => ("--on {season_days(@last_visit, today)}", max(@last_visit, @laid_from(egg)))
    :omits_options => ("", first_if_found)
    else => ("--found --on {season_day(today)}", first_if_found)
  }

  allowed = season_days(if habit is :slips { today } else { first }, today)
  expect output_of("hatch 1 {egg} {options}")
    .contains("egg {egg}: laid {season_days(@laid_from(egg), egg)}, hatched {allowed}, ")
}

// Judges the printed checks by the chick's true age, and returns whether they ask for its band.
fn asks_for_band(checks: Str, egg: Int, is_entered: Bool, age: Int) -> Bool {
  (due, _) = checks.cut_text("Coming up:")
  is_last_chance = due.contains("chick {egg}: BAND NOW")
  is_sure = due.contains("chick {egg}: BAND today")
  is_asked = is_last_chance or is_sure or due.contains("chick {egg}: TRY THE BAND")

  if is_sure { expect 5 <= age < 7 }
  if checks.contains("chick {egg}: too young") { expect age < 5 }
  if checks.contains("chick {egg}: past its band age") { expect age > 7 }
  if not is_entered and age >= 0 { expect due.contains("egg {egg}: ") }
  if is_entered and 5 <= age <= 7 { expect is_asked }
  if is_entered and age == 7 { expect is_last_chance }
  is_asked
}

// The visits start a day before an egg can hatch, and end once every chick is too old to band.
fn follow_season(lives: [Life; 3], habits: [Habit; 16]) {
  var keeper = Keeper { lives }
  enter(["nest M F --on {season_day(0)}"])
  for egg in 1..=3 {
    enter(["egg 1 --on {season_days(keeper.laid_from(egg), egg)}"])
  }

  for at, habit in habits {
    today = 11 + at
    move_to_dawn("{season_day(today)}")
    if habit is not :away { keeper.enter_visit(habit, today) }

    checks = output_of("today --on {season_day(today)}")
    for egg in 1..=3 {
      age = keeper.true_age(egg, today)
      if keeper.banded.has(egg) {
        expect not checks.contains("chick {egg}: ")
      } else if asks_for_band(checks, egg, keeper.chicks.has(egg), age)
          and habit is not :away
          and lives[egg - 1].banded_from_age <= age <= 7 {
        enter(["band 1 {egg} C{egg} --on {season_day(today)}"])
        keeper.banded.add(egg)
      }
    }
  }

  // A chick only goes without a band if the keeper was away on each day that he'd have put it on.
  birds = output_of("birds")
  for at, life in lives {
    hatched = at + 1 + life.incubation - 11
    chances = habits[hatched + life.banded_from_age..hatched + 8]
    expect birds.contains("\nC{at + 1} ") == chances.any(habit => habit is not :away)
  }
}

test "a chick is followed from its true hatch day to its band, whenever the keeper visits" (
  lives: [Life; 3],
  habits: [Habit; 16],
) with scenarios {
  with_pair(() => follow_season(lives, habits))
}
