import random
import test_tabs { css }
import ../rules/fixtures { run, saturday, sunday }
import ./helpers { focused, open_calendar, open_plan, press, text_of }

with test_tabs

test "the week lists every session and rest day, and who is free" {
  tab = open_calendar()
  expect text_of(tab, "#week-total") == "36 km in 5 sessions, the first week."
  expect tab.texts(css(".entry")) == [
    "Rest day",
    "Intervals, 7 km Hard 6:30 am to 7:11 am, with Priya.",
    "Easy run, 5 km 6 pm to 6:33 pm, on the treadmill.",
    "Tempo run, 6 km Hard 6 pm to 6:33 pm, with no guide yet. Needs a guide.",
    "Rest day",
    "Long run, 14 km Hard 8 am to 9:29 am, with Marcus.",
    "Easy run, 4 km 10 am to 10:26 am, with Elena.",
  ]
  press(tab, "right")
  expect text_of(tab, ":focus .sr-only")
    == "Priya is free 6 am to 8 am. Tom is free 5:30 pm to 8 pm."
  press(tab, "left")
  expect focused(tab).starts_with("Intervals")
}

test "the arrows go on into the next week, and the grid stays one stop for Tab" {
  tab = open_calendar()
  press(tab, "end down")
  expect text_of(tab, ".current .date") == "Monday March 15" and focused(tab) == "Rest day"
  expect text_of(tab, "#week-total") == "37.5 km in 5 sessions, up 5% on 36 km."
  press(tab, "up up pagedown")
  expect focused(tab).starts_with("Long run, 15.5 km")
  expect tab.count(css("[role=grid] [tabindex='0']")) == 1
}

test "Up from a Monday goes to the last of Sunday's sessions" {
  tab = open_plan([run(1, :easy, sunday, 50), run(2, :tempo, sunday, 60, start: 18 * 60)], [])
  press(tab, "down down up")
  expect focused(tab).starts_with("Tempo run")
}

test "Down meets each session in order, and Up goes back the same way" {
  var dice = random.new(each(0..6))
  runs =
    List.filled_by(8, id => run(id, :easy, saturday + dice.below(4), 50, start: (20 - id) * 60))
  tab = open_plan(runs, [])
  var way_down = List<Text>()
  for _ in 0..12 {
    way_down.push(tab.attribute(css(":focus"), "id") else "")
    press(tab, "down")
  }

  expect way_down.filter(it => it.starts_with("session"))
    == runs.sorted_by(it => (it.day, it.start)).map(it => "session-{Int(it.id)}")
  for id in reverse way_down {
    press(tab, "up")
    expect tab.attribute(css(":focus"), "id") == id
  }
}

test "an empty week says so" {
  tab = open_calendar()
  press(tab, "pageup home")
  expect text_of(tab, ".current .date") == "Monday March 1 Today"
  expect text_of(tab, "#week-total") == "Nothing planned yet."
}

test "the picture puts a run and the free hours at their times" {
  tab = open_calendar()
  press(tab, "end up")
  expect tab.texts(css(".axis span")) == ["6 am", "9 am", "12 pm", "3 pm", "6 pm"]
  expect tab.texts(css(".current .free")) == ["Priya", "Marcus", "Elena"]
  expect tab.texts(css(".current .booked")) == ["Marcus"]

  whole = tab.bounding_box(css(".current .timeline"))
  bars = tab.bounding_boxes(css(".current .free, .current .band"))
  minute = whole.width / 900.0
  expect bars.map(it => ((it.x - whole.x) / minute).round()) == [60.0, 60.0, 150.0, 120.0]
  expect bars.map(it => (it.width / minute).round()) == [120.0, 300.0, 210.0, 89.0]
}
