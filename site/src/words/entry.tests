import ./say

fn hours(text: Str) -> Text? { say.spans(try free_hours(text, 0)) }

test "a typed distance is read to a tenth of a kilometer, or refused" {
  expect distance("8") == 80 and distance(" 21,1 KM ") == 211 and distance("0.5") == 5
  expect distance(each("", "0", "-5", "5.25", "5.", "200.1", "far", "99999999999999999999")) is none
}

test "a typed pace is read as minutes and seconds, or refused" {
  expect pace("5:30") == 330 and pace("5.30") == 330 and pace("6") == 360
  expect pace(each("", "5.5", "5:60", "1:59", "20:01", "5:30:00")) is none
}

test "a typed time is read on the 12-hour or the 24-hour clock, or refused" {
  expect clock("7") == 420 and clock("6:30 PM") == 1110 and clock("18.30") == 1110
  expect clock("12am") == 0 and clock("12 pm") == 720
  expect clock(each("", "24:00", "13 pm", "0 am", "7:5", "noonish")) is none
}

test "typed free hours are read, sorted and joined, or refused" {
  expect hours("") == ""
  expect hours("5-8 pm, 6:30–8") == "6:30 am to 8 am and 5 pm to 8 pm"
  expect hours("9-1pm") == "9 am to 1 pm" and hours("12-2pm") == "12 pm to 2 pm"
  expect hours("5 am to 8 pm") == "5 am to 8 pm"
  expect hours("20-24") == "8 pm to 12 am"
  expect hours("7-9, 9-12, 10-11") == "7 am to 12 pm"
  expect hours(each("9-5", "7", "7-7", "mornings", "7-9, later")) is none
}

test "hours that could end at noon or begin in the evening are refused" {
  expect hours("10-12am") is none
  expect hours(each("10pm-12am", "22-12am")) == "10 pm to 12 am"
}

test "a start that has no am or pm is never more than twelve hours before an end that has" {
  (from, to) = (each(1..=12), each(1..=12))
  for text in ["{from}-{to}am", "{from}-{to}pm", "{from}:30 to {to}:00 AM", "{from}-{to}:30 pm"] {
    expect (free_hours(text, 0) else []).all(it => it.to - it.from <= 12 * 60)
  }
}

test "what the page writes in a field reads back the same" (
  far: Distance,
  fast: Pace,
  free: Hours,
) {
  expect distance(say.kilometers(far)) == far
  expect pace(say.minutes_and_seconds(fast)) == fast
  expect clock(say.clock(free.from)) == free.from
  expect free_hours(say.spans([free]), free.weekday) == [free]
}

test "no text makes a reader panic" (text: Text) {
  _ = (distance(text), pace(text), clock(text), free_hours(text, 0))
}
