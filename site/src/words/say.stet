// Amounts, times and dates, written so that they read well aloud.
import ../rules/days { Day, Slot, Week, Weekday, date_of, minutes_per_day, monday_of, weekday_of }
import ../rules/guide { Absence, Hours, Notice }
import ../rules/measures { Pace, kilometer }

const weekdays = ["Monday", "Tuesday", "Wednesday", "Thursday", "Friday", "Saturday", "Sunday"]

const months = [
  "January", "February", "March", "April", "May", "June",
  "July", "August", "September", "October", "November", "December",
]

pub fn kilometers(tenths: Int) -> Text {
  (whole, part) = (tenths / kilometer, tenths % kilometer)
  if part == 0 { "{whole}" } else { "{whole}.{part}" }
}

pub fn distance(tenths: Int) -> Text { "{kilometers(tenths)} km" }

pub fn minutes_and_seconds(seconds: Pace) -> Text { "{seconds / 60}:{(seconds % 60).zero_pad(2)}" }

pub fn pace(seconds: Pace) -> Text { "{minutes_and_seconds(seconds)} per km" }

pub fn effort(average: Pace, top: Pace) -> Text {
  if top == average { return pace(average) }
  "{pace(average)}, {minutes_and_seconds(top)} at its fastest"
}

pub fn clock(minutes: Int) -> Text {
  (hour, minute) = (minutes % minutes_per_day / 60, minutes % 60)
  on_dial = (hour + 11) % 12 + 1
  half = if hour < 12 { "am" } else { "pm" }
  if minute == 0 { "{on_dial} {half}" } else { "{on_dial}:{minute.zero_pad(2)} {half}" }
}

pub fn span(from: Int, to: Int) -> Text { "{clock(from)} to {clock(to)}" }

pub fn spans(hours: [Hours]) -> Text { hours.map(it => span(it.from, it.to)).join(" and ") }

pub fn weekday(number: Weekday) -> Str { weekdays[number] }

pub fn day_name(day: Day) -> Str { weekday(weekday_of(day)) }

pub fn month_and_day(day: Day) -> Text { "{months[date_of(day).month - 1]} {date_of(day).day}" }

pub fn date(day: Day) -> Text { "{day_name(day)}, {month_and_day(day)}" }

pub fn slot(at: Slot) -> Text { "{day_name(at.day)} at {clock(at.start)}" }

pub fn week(number: Week) -> Text { "week of {month_and_day(monday_of(number))}" }

pub fn absence(away: Absence) -> Text {
  if away.first == away.last {
    "on {date(away.first)}"
  } else {
    "from {date(away.first)} to {date(away.last)}"
  }
}

pub fn notice(hours: Notice) -> Text { "{hours.with_noun("hour's", "hours'")} notice" }

pub fn list(items: [Text]) -> Text {
  if items.size < 2 { return items.join("") }
  "{items[..items.size - 1].join(", ")} and {items[items.size - 1]}"
}

pub fn capitalized(text: Str) -> Text {
  first = text.first_bytes(1)
  "{first.upper_ascii()}{text[first.size..]}"
}

expect distance(50) == "5 km" and distance(211) == "21.1 km" and distance(5) == "0.5 km"
expect pace(305) == "5:05 per km"
expect span(0, 725) == "12 am to 12:05 pm" and span(1380, 1470) == "11 pm to 12:30 am"
expect date(20_837) == "Saturday, January 16" and week(2976) == "week of January 11"

expect list([]) == ""
  and list(["Ana"]) == "Ana"
  and list(["Ana", "Ben", "Cat"]) == "Ana, Ben and Cat"

expect capitalized("the long run") == "The long run"
