// Reads what she types. Plain text fields are quicker with a screen reader than pickers are, so
// each reader takes the usual ways of writing its value.
import ../rules/days { Minute, Weekday, minutes_per_day }
import ../rules/guide { Hours, Notice }
import ../rules/measures { Distance, Pace, kilometer }

const half_a_day = minutes_per_day / 2

pub const distance_advice = "Give a distance from 0.1 to 200, such as 8 or 21.1."
pub const pace_advice = "Give minutes and seconds from 2:00 to 20:00, such as 6:15."

// A field of a form that can't be read, and what to type there instead.
pub data Mistake { field: Text, advice: Text }

pub fn Mistake.new(field: Str, advice: Str) -> Mistake { Mistake { field, advice } }

// No entry needs more than four digits, and that limit keeps the sums here from overflowing.
pub fn whole_number(text: Str) -> Int? {
  digits = text.trim()
  if digits.size > 4 { none } else { digits.parse_digits(10) }
}

// Reads "8", "21.1" or "21,1 km", in tenths of a kilometer.
pub fn tenths(text: Str) -> Int? {
  plain = text.lower_ascii().replace("km", "").replace(",", ".")
  (whole, part) = plain.trim().cut('.')
  tenth = part else "0"
  if tenth.size != 1 { return none }
  try whole_number(whole) * kilometer + try whole_number(tenth)
}

pub fn distance(text: Str) -> Distance? { Distance.of(try tenths(text)) }

pub fn notice(text: Str) -> Notice? {
  if text.is_blank() { 0 } else { Notice.of(try whole_number(text)) }
}

// Reads "5", "5:30" or "5.30" as its two parts.
fn sixtieths(text: Str) -> (Int, Int)? {
  plain = text.trim().replace(".", ":")
  (large, rest) = plain.cut(':')
  digits = rest else "00"
  small = try whole_number(digits)
  if digits.size != 2 or small >= 60 { return none }
  (try whole_number(large), small)
}

pub fn pace(text: Str) -> Pace? {
  (minutes, seconds) = try sixtieths(text)
  Pace.of(minutes * 60 + seconds)
}

// Reads "7", "6:30 pm" or "18:30". Without am or pm, it's on the 24-hour clock.
pub fn clock(text: Str) -> Minute? {
  plain = text.trim().lower_ascii()
  if plain.strip_suffix("am") is some(digits) { return on_dial(digits) }
  if plain.strip_suffix("pm") is some(digits) { return Minute.of(try on_dial(digits) + half_a_day) }

  (hour, minute) = try sixtieths(plain)
  Minute.of(hour * 60 + minute)
}

fn on_dial(text: Str) -> Minute? {
  (hour, minute) = try sixtieths(text)
  if 1 <= hour <= 12 { Minute.of(hour % 12 * 60 + minute) } else { none }
}

// Reads "7-9", "5-8 pm" or "9 am to 1 pm".
fn span(text: Str, weekday: Weekday) -> Hours? {
  (opening, some(closing)) = text.cut('-') else return none
  is_midnight = clock(closing) == 0 or sixtieths(closing) == (24, 0)
  to: Int = if is_midnight { minutes_per_day } else { try clock(closing) }

  // In "5-8 pm" the pm is for both times, but in "9-1 pm" it can't be.
  var from = try clock(opening)
  if clock("{opening}pm") is some(later) {
    if closing.contains("pm") and later < to { from = later }

    // People write "10-12am" both for a morning and for a late evening.
    if closing.contains("am") and is_midnight { return none }
  }

  if from < to { Hours { weekday, from, to } } else { none }
}

// Reads a day's free hours, such as "6:30-8, 5-8 pm". Stretches that touch are joined, so that one
// run can use both.
pub fn free_hours(text: Str, weekday: Weekday) -> List<Hours>? {
  plain = text.lower_ascii().replace("and", ",").replace("to", "-").replace("–", "-")
  var stretches = List<Hours>()
  for part in plain.split(',') {
    if not part.is_blank() { stretches.push(try span(part, weekday)) }
  }

  var joined = List<Hours>()
  for next in stretches.sorted_by(it => it.from) {
    if edit joined.last() is some(last) and next.from <= last.to {
      last.to = max(last.to, next.to)
    } else {
      joined.push(next)
    }
  }

  joined
}
