// Days, weeks and times on the runner's own wall clock. There are no time zones here, since she and
// her guides meet in one place.
import time

pub const minutes_per_day = 1440

// The calendar covers the years 1970 to 2199.
const week_count = 12_000

// A day is counted from Monday, December 29, 1969, so that dividing by seven gives its week.
pub type Day = Int where 0 <= it < week_count * 7
pub type Week = Int where 0 <= it < week_count

// Monday is 0.
pub type Weekday = Int where 0 <= it < 7

// Minutes after midnight.
pub type Minute = Int where 0 <= it < minutes_per_day

const days_before_1970 = 3

pub fn week_of(day: Day) -> Week {
  claim result * 7 <= day < result * 7 + 7

  day / 7
}

pub fn weekday_of(day: Day) -> Weekday { day % 7 }

pub fn monday_of(week: Week) -> Day { week * 7 }

pub fn days_of(week: Week) -> List<Day> {
  claim every day: Day { result.has(day) == (day / 7 == week) }

  var days = List<Day>()
  for weekday in 0..7 { days.push(monday_of(week) + weekday) }
  days
}

pub fn day_of(date: time.Date) -> Day? { Day.of(date.day_number() + days_before_1970) }

pub fn date_of(day: Day) -> time.Date { time.Date.from_day_number(day - days_before_1970) }

// A time on a day.
pub data Slot { day: Day, start: Minute }

// Slots can be compared and subtracted by this.
pub fn Slot.in_minutes(self) -> Int { @day * minutes_per_day + @start }

test "days agree with the real calendar" (day: Day) {
  expect day_of(date_of(day)) == day
  expect weekday_of(day) + 1 == date_of(day).weekday()
  expect date_of(monday_of(week_of(day))) == date_of(day).monday()
  expect days_of(week_of(day))[weekday_of(day)] == day
}
