import random
import test_tabs { css }
import ../rules/fixtures {
  ana, away, free, office_hours, run, saturday, six_pm, sunday, thursday, tuesday, volunteer,
}
import ../rules/free_time { FreeTime }
import ./helpers {
  enter_her_hours, focused, go_to, mark_her_away, open_calendar, open_plan, press, text_of,
}

with test_tabs

test "the week lists every session and rest day, and who is free" {
  tab = open_calendar()
  expect text_of(tab, "#week-total") == "36 km in 5 sessions, the first week."
  expect tab.texts(css(".entry")) == [
    "Rest day",
    "Intervals, 7 km Hard 6:30 am to 7:11 am, with Priya.",
    "Easy run, 5 km 6 pm to 6:33 pm, on the treadmill.",
    "Tempo run, 6 km Hard 6 pm to 6:33 pm, with no guide yet. Needs a guide.",
    "Rest day",
    "Long run, 14 km Hard 8 am to 9:29 am, with Marcus.",
    "Easy run, 4 km 10 am to 10:26 am, with Elena.",
  ]
  press(tab, "right")
  expect text_of(tab, ":focus .sr-only")
    == "Priya is free 6 am to 8 am. Tom is free 5:30 pm to 8 pm."
  press(tab, "left")
  expect focused(tab).starts_with("Intervals")
}

test "the arrows go on into the next week, and the grid stays one stop for Tab" {
  tab = open_calendar()
  press(tab, "end down")
  expect text_of(tab, ".current .date") == "Monday March 15" and focused(tab) == "Rest day"
  expect text_of(tab, "#week-total") == "37.5 km in 5 sessions, up 5% on 36 km."
  press(tab, "up up pagedown")
  expect focused(tab).starts_with("Long run, 15.5 km")
  expect tab.count(css("[role=grid] [tabindex='0']")) == 1
}

test "Up from a Monday goes to the last of Sunday's sessions" {
  tab = open_plan([run(1, :easy, sunday, 50), run(2, :tempo, sunday, 60, start: six_pm)], [])
  press(tab, "down down up")
  expect focused(tab).starts_with("Tempo run")
}

test "Down meets each session in order, and Up goes back the same way" {
  var dice = random.new(each(0..6))
  runs =
    List.filled_by(8, id => run(id, :easy, saturday + dice.below(4), 50, start: (20 - id) * 60))
  tab = open_plan(runs, [])
  var way_down = List<Text>()
  for _ in 0..12 {
    way_down.push(tab.attribute(css(":focus"), "id") else "")
    press(tab, "down")
  }

  expect way_down.filter(it => it.starts_with("session"))
    == runs.sorted_by(it => (it.day, it.start)).map(it => "session-{Int(it.id)}")
  for id in reverse way_down {
    press(tab, "up")
    expect tab.attribute(css(":focus"), "id") == id
  }
}

test "an empty week says so" {
  tab = open_calendar()
  press(tab, "pageup home")
  expect text_of(tab, ".current .date") == "Monday March 1 Today"
  expect text_of(tab, "#week-total") == "Nothing planned yet."
}

test "the picture puts a run and the free hours at their times" {
  tab = open_calendar()
  press(tab, "end up")
  expect tab.texts(css(".axis span")) == ["6 am", "9 am", "12 pm", "3 pm", "6 pm"]
  expect tab.texts(css(".current .free")) == ["Priya", "Marcus", "Elena"]
  expect tab.texts(css(".current .booked")) == ["Marcus"]

  whole = tab.bounding_box(css(".current .timeline"))
  bars = tab.bounding_boxes(css(".current .free, .current .band"))
  minute = whole.width / 900.0
  expect bars.map(it => ((it.x - whole.x) / minute).round()) == [60.0, 60.0, 150.0, 120.0]
  expect bars.map(it => (it.width / minute).round()) == [120.0, 300.0, 210.0, 89.0]
}

test "Right gives her own time before the guides', unless she's free at any time" {
  tab = open_plan([run(1, :easy, tuesday, 50)], [volunteer(ana, [free(tuesday, 12, 14)])])
  (for_ana, nobody) = ("Ana is free 12 pm to 2 pm.", "No guide is free.")
  expect not text_of(tab, ".hint").contains("shading") and tab.count(css(".busy")) == 0

  enter_her_hours(tab, ["", "6-8, 5-9pm", "", "", "", "7-12"])
  mark_her_away(tab, "2027-03-11")
  go_to(tab, "Calendar")
  tab.press_in(css(".current .entry"), "right")
  expect text_of(tab, ":focus .sr-only") == "You're free 6 am to 8 am and 5 pm to 9 pm. {for_ana}"
  expect tab.texts(css(".guides .sr-only"))[2..4]
    == ["You're not free. {nobody}", "You're away. {nobody}"]
  expect text_of(tab, ".hint").ends_with("run. The gray shading is the time when you aren't free.")

  enter_her_hours(tab, [])
  go_to(tab, "Calendar")
  expect tab.texts(css(".guides .sr-only"))[1..4] == [for_ana, nobody, "You're away. {nobody}"]
  expect tab.count(css(".busy")) == 1
}

test "the picture shades the time when she isn't free, and has room for all of her hours" {
  hours = office_hours.hours + [free(saturday, 21, 22)]
  free_time = away(FreeTime { hours }, thursday, thursday)
  tab = open_plan([run(1, :easy, tuesday, 50)], [], free_time: free_time)
  (keys, stretches) = each(
    ("left", "8-17 21-24"),
    ("down down", "6-24"),
    ("end up", "6-7 12-21 22-24"),
    ("end", "6-24"),
  )

  press(tab, keys)
  whole = tab.bounding_box(css(".current .timeline"))
  shaded = tab.bounding_boxes(css(".current .busy")).map(bar => {
    edges =
      [bar.x, bar.x + bar.width].map(x => (6.0 + (x - whole.x) * 18.0 / whole.width).to_fixed(1))
    edges.join("-").replace(".0", "")
  })

  expect shaded.join(" ") == stretches
}
