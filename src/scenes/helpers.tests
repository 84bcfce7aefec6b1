// What the scenes share. A scene runs the real main on a simulated machine, where it's 2027-01-20.
import time
import server/scenarios { CommandResult, read_file, run_command, write_file }
import /src/days { Day, Span }
import /src/main

pub fn output_of(command: Str) -> Text {
  ended = run_command(command)
  expect (ended.exit_code, ended.stderr) == (0, "")
  ended.stdout
}

pub fn enter(commands: [Str]) {
  for command in commands { _ = output_of(command) }
}

pub fn expect_refused(command: Str, message: Str) {
  before = read_file("songbird-diary.json")
  expect run_command(command) == CommandResult { exit_code: 1, stderr: "songbird: {message}\n" }
  expect read_file("songbird-diary.json") == before
}

pub fn expect_needed_by(undone: Int, later: Int) {
  expect_refused("undo {undone}", "entry {later} depends on that one, so undo it first")
}

// At dawn in Java, it's still the day before in UTC.
pub fn move_to_dawn(date: Str) {
  dawn = time.parse("{date}T05:30:00+07:00") else panic("that's a time")
  scenarios.move_clock(dawn - Clock.now())
}

// For scenes that work out their dates.
pub fn season_day(number: Int) -> Day {
  (Day.read("2027-01-10") else panic("that's a date")).plus(number)
}

pub fn season_days(first: Int, last: Int) -> Span {
  Span { first: season_day(first), last: season_day(last) }
}

pub fn saved_diary() -> Text {
  read_file("songbird-diary.json") else panic("there's a diary")
}

// Adds entries to the diary's file as an earlier version saved them, whatever is refused today.
pub fn add_saved(entries: [Str], is_undone: Bool = false) {
  var text = copy saved_diary().cut_last(']').0
  for entry in entries {
    text += `,{"entry":` + entry + `,"is_undone":` + "{is_undone}}"
  }

  write_file("songbird-diary.json", text + "]}")
}

pub const add_species = "species shama --incubation 11-15 --band 5-7 --rest 30 --adult 300"

pub fn with_empty_folder(scene: fn()) {
  scenarios.run(main.main, autostart: false, settings: ["TZ=WIB-7"], () => {
    move_to_dawn("2027-01-20")
    scene()
  })
}

// Starts with three entries: a species, the male M and the female F.
pub fn with_pair(scene: fn(), male_options: Str = "") {
  with_empty_folder(() => {
    enter([add_species, "bird M shama --sex male {male_options}", "bird F shama --sex female"])
    scene()
  })
}

// Adds entries 4 to 8 to a pair's diary: nest 1, its three eggs and the sitting.
pub fn lay_three_eggs() {
  enter(["nest M F --on 2027-01-01", "egg 1 --on 2027-01-02", "egg 1 --on 2027-01-03"])
  enter(["egg 1 --on 2027-01-04", "sitting 1 --on 2027-01-04"])
}

// Starts with four entries, the last of which opens nest 1.
pub fn with_nest(opened: Str, scene: fn()) {
  with_pair(() => {
    enter(["nest M F --on {opened}"])
    scene()
  })
}

// Starts with five entries, the last of which is an egg in nest 1.
pub fn with_one_egg(scene: fn()) {
  with_nest("2026-12-01", () => {
    enter(["egg 1 --on 2026-12-03"])
    scene()
  })
}

// Two visits to the nest with one egg.
pub const first_visit = "visit 1 --eggs 3 --on 2026-12-05"
pub const second_visit = "visit 1 --eggs 1 --chicks 1 --lost 1 --on 2026-12-16"
