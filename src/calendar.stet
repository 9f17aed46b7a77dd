// Days, and unbroken periods of them.
import json { Json }
import time

// A count of days from 1970-01-01. The range is that of a `time.Date`.
pub type Day = distinct Int where -719_528 <= it <= 2_932_896

pub const start_of_time: Day = -719_528

// 9999-12-31, which is the last day of a period that has no end.
pub const end_of_time: Day = 2_932_896

pub Day is Shown, FromText {
  misfit = "must be a date, such as 2027-04-06"

  fn text(self) -> Text { time.Date.from_day_number(Int(self)).text() }
  fn read(text: Str) -> Day? { Day((try time.Date.parse(text)).day_number()) }
}

fn Day.date(self) -> time.Date { time.Date.from_day_number(Int(self)) }

pub fn Day.year(self) -> Int { @date().year }

pub fn Day.is_leap_day(self) -> Bool { @date().month == 2 and @date().day == 29 }

// Returns the same day of the same month, in a year that has to have one.
pub fn Day.plus_years(self, years: Int) -> Day {
  date = @date()
  later = time.Date.of(date.year + years, date.month, date.day) else panic("that year has this day")
  Day(later.day_number())
}

// It includes both its first day and its last.
pub data Period { first: Day, last: Day } where first <= last

pub const all_time = Period { first: start_of_time, last: end_of_time }

pub Period is Json

pub Period is Shown {
  fn text(self) -> Text {
    if @last == end_of_time { "from {@first}" } else { "from {@first} to {@last}" }
  }
}

pub fn Period.has(self, day: Day) -> Bool { @first <= day <= @last }

// Whether none of these days is covered, though the day before them and the day after them are.
pub spec fn Period.is_gap_in(self, covers: fn(Day) -> Bool) -> Bool {
  start_of_time < @first and @last < end_of_time and every day: Day {
    if Int(@first) - 1 <= Int(day) <= Int(@last) + 1 { covers(day) != @has(day) }
  }
}

// Returns the days that are in both periods, or none if there aren't any.
pub fn Period.shared_with(self, other: Period) -> Period? {
  claim every day: Day {
    (@has(day) and other.has(day)) == (result is some(both) and both.has(day))
  }

  first = max(@first, other.first)
  last = min(@last, other.last)
  if first <= last { Period { first, last } } else { none }
}

// Returns the days of this period that come after `part`, or none if there aren't any.
pub fn Period.after(self, part: Period) -> Period? {
  if part.last >= @last { return none }
  Period { first: max(@first, part.last + 1), last: @last }
}
