// Calendar days, and the ranges that stand for a day or a wait that isn't known exactly.
import time

// A date, as a count from 1970-01-01, so that windows are plain sums.
pub data Day { number: Int }

pub Day is Ordered

pub Day is Shown {
  fn text(self) -> Text {
    number = time.DayNumber.of(@number) else panic("no window reaches the year 10000")
    "{time.Date.from_day_number(number)}"
  }
}

pub Day is FromText {
  misfit = "must be a date, such as 2027-01-31"

  fn read(text: Str) -> Day? { Day.from_date(try time.Date.parse(text)) }
}

pub fn Day.from_date(date: time.Date) -> Day { Day { number: date.day_number() } }

pub fn Day.plus(self, days: Int) -> Day { Day { number: @number + days } }

pub fn Day.days_since(self, earlier: Day) -> Int { @number - earlier.number }

pub fn earlier_of(a: Day, b: Day) -> Day {
  if a <= b { a } else { b }
}

pub fn later_of(a: Day, b: Day) -> Day {
  if a >= b { a } else { b }
}

// The days from `first` through `last`.
pub data Span { first: Day, last: Day } where first <= last

pub fn Span.of(first: Day, last: Day) -> Span? {
  if first <= last { Span { first, last } } else { none }
}

pub fn Span.only(day: Day) -> Span { Span { first: day, last: day } }

pub fn Span.has(self, day: Day) -> Bool { @first <= day <= @last }

// Returns the days on which a wait can end, if it starts in this span.
pub fn Span.after(self, wait: Wait) -> Span {
  claim every start: Day, end: Day {
    if @has(start) and wait.least <= end.number - start.number <= wait.most { result.has(end) }
  }

  Span { first: @first.plus(wait.least), last: @last.plus(wait.most) }
}

// Returns the days on which a wait can end, whichever day of this span it starts on.
pub fn Span.surely_after(self, wait: Wait) -> Span? {
  claim every start: Day, end: Day {
    if result is some(sure) and @has(start) and sure.has(end) {
      wait.least <= end.number - start.number <= wait.most
    }
  }

  Span.of(@last.plus(wait.least), @first.plus(wait.most))
}

// How long it can be from a day in this span to one in `end`. Returns none if `end` is all earlier.
pub fn Span.wait_until(self, end: Span) -> Wait? {
  if end.last < @first { return none }
  Wait { least: max(end.first.days_since(@last), 0), most: end.last.days_since(@first) }
}

pub Span is Shown {
  fn text(self) -> Text {
    if @first == @last { "{@first}" } else { "{@first}..{@last}" }
  }
}

pub Span is FromText {
  misfit = "must be a date, or two in order, such as 2027-01-29..2027-01-31"

  fn read(text: Str) -> Span? {
    (start, end) = text.cut_text("..")
    Span.of(try Day.read(start), try Day.read(end else start))
  }
}

// A number of days that the keeper types. A u16 keeps every window inside the calendar.
pub type DayCount = u16

// From `least` through `most` days.
pub data Wait { least: Int, most: Int } where 0 <= least <= most

pub fn Wait.including(self, other: Wait) -> Wait {
  Wait { least: min(@least, other.least), most: max(@most, other.most) }
}

// Widens this just enough to have a day in common with the other.
pub fn Wait.reaching(self, other: Wait) -> Wait {
  Wait { least: min(@least, other.most), most: max(@most, other.least) }
}

pub fn Wait.overlap(self, other: Wait) -> Wait? {
  least = max(@least, other.least)
  most = min(@most, other.most)
  if least <= most { Wait { least, most } } else { none }
}

pub Wait is Shown {
  fn text(self) -> Text {
    if @least == @most { "{@least}" } else { "{@least}-{@most}" }
  }
}

pub Wait is FromText {
  misfit = "must be a number of days, or two in order, such as 12-14"

  fn read(text: Str) -> Wait? {
    (low, high) = text.cut('-')
    least = try DayCount.of(try low.parse_digits(10))
    most = try DayCount.of(try (high else low).parse_digits(10))
    if least <= most { Wait { least, most } } else { none }
  }
}
