import test_tabs { BrowserTab, css }
import ../rules/fixtures { run }
import ../rules/plan { Limits, LookBack }
import ./helpers { focused, go_to, heard, march_1, open_calendar, open_plan, press, text_of }

with test_tabs

fn column_of(tab: BrowserTab, number: Int) -> List<Text> {
  tab.texts(css("tbody tr > :nth-child({number})"))
}

test "each week is listed against her limits" {
  tab = open_calendar()
  go_to(tab, "Build-up")
  expect text_of(tab, ".stats dd") == "10% | 2 km | 2 weeks | 1 day"
  expect column_of(tab, 2)[..5] == ["36 km", "37.5 km", "39 km", "34 km", "40.5 km"]
  expect column_of(tab, 3)[..5] == ["None", "39.6 km", "41.2 km", "42.9 km", "42.9 km"]
  expect column_of(tab, 4)[3..5] == ["Down 12% on 39 km", "Up 4% on 39 km"]
  expect column_of(tab, 5)[..5] == ["14 km", "15.5 km", "17 km", "12 km", "18.5 km"]

  // The scale runs to the highest limit, which is 46.2 km.
  (track, bar, mark) = (
    tab.bounding_boxes(css(".track"))[1],
    tab.bounding_boxes(css(".bar"))[1],
    tab.bounding_boxes(css(".mark"))[0],
  )
  expect (bar.width / track.width * 462.0).round() == 375.0
  expect ((mark.x - track.x) / track.width * 462.0).round() == 396.0

  tab.click("Play as a tune")
  tab.click("Week of March 22")
  expect text_of(tab, "#week-title") == "Week of March 22" and focused(tab) == "Rest day"
}

test "tighter limits name the weeks that break them" {
  tab = open_calendar()
  go_to(tab, "Build-up")
  tab.click("Change your limits")
  tab.type("Weeks to look back", "0")
  tab.click("Save")
  expect tab.is_focused("Weeks to look back")

  tab.type("Weeks to look back", "1")
  tab.type("Weekly increase in percent", "15%")
  tab.type("Longest run's increase in km", "6.5")
  tab.type("Recovery days", "0")
  tab.click("Save")
  expect text_of(tab, ".stats dd") == "15% | 6.5 km | 1 week | 0 days"
  expect heard(tab)
    == "Your limits are saved. The week of April 5 is up 20% on 34 km. Your limit is 15%. "
      + "The longest run in the week of April 26 is up 7.1 km. Your limit is 6.5 km."
  expect text_of(tab, ".distance:has(.over)") == "40.5 km"
  expect column_of(tab, 6)[4..] == [
    "The week is over your limit.",
    "Within your limits.",
    "Within your limits.",
    "The longest run is over your limit.",
  ]
}

test "a screen reader can reach every week of a long plan" {
  set_time_limit(120s)
  tab = open_calendar()
  for _ in 0..7 { press(tab, "pagedown") }
  for _ in 0..52 { press(tab, "r") }
  go_to(tab, "Build-up")
  expect tab.bounding_boxes(css(".bar")).size == 60
}

// Each entry is a week, counted from March 1, with Thursday's easy run and Saturday's long one. She
// is left in the last of them.
fn open_weeks(weeks: [(Int, Int, Int)], look_back: LookBack = 1) -> BrowserTab {
  sessions = weeks.flat_map(((week, easy, long)) => [
    run(week * 2, :easy, march_1 + week * 7 + 3, easy, cover: :treadmill),
    run(week * 2 + 1, :long, march_1 + week * 7 + 5, long, cover: :treadmill),
  ])

  tab = open_plan(sessions, [], limits: Limits { look_back })
  for _ in 0..weeks[weeks.size - 1].0 { press(tab, "pagedown") }
  tab
}

test "the first week after a break is measured against half, wherever it's given" {
  tab = open_weeks([(0, 200, 200), (10, 200, 200)])
  expect text_of(tab, "#week-total")
    == "40 km in 2 sessions, up 100% on 20 km, halved after 9 weeks off."
  expect tab.texts(css("#problems li")) == [
    "The week of May 10 is up 100% on 20 km, halved after 9 weeks off. Your limit is 10%.",
    "The longest run in the week of May 10 is up 10 km on 10 km, halved after 9 weeks off. Your limit is 2 km.",
  ]

  go_to(tab, "Build-up")
  expect column_of(tab, 3) == ["None", "22 km"]
  expect column_of(tab, 4) == ["The first week", "Up 100% on 20 km, halved after 9 weeks off"]
  expect column_of(tab, 6)[1] == "The week is over your limit. The longest run is over your limit."
  (track, mark) = (tab.bounding_boxes(css(".track"))[1], tab.bounding_box(css(".mark")))
  expect ((mark.x - track.x) / track.width * 40.0).round() == 22.0
}

test "a week that eases back, or follows two empty ones, has no problem" {
  (week, total) = each(
    ((10, 100, 120), "22 km in 2 sessions, up 10% on 20 km, halved after 9 weeks off."),
    ((10, 100, 100), "20 km in 2 sessions, level with 20 km, halved after 9 weeks off."),
    ((10, 50, 100), "15 km in 2 sessions, down 25% on 20 km, halved after 9 weeks off."),
    ((3, 200, 200), "40 km in 2 sessions, level with 40 km."),
  )

  tab = open_weeks([(0, 200, 200), week])
  expect text_of(tab, "#week-total") == total and tab.is_visible("Nothing in this week.")
}

test "three empty weeks are a break, and each half is rounded up" {
  (easy, change, longest) = each(
    (200, "up 100% on 20 km", "up 10 km on 10 km"),
    (201, "up 100% on 20.1 km", "up 9.9 km on 10.1 km"),
  )

  expect open_weeks([(0, easy, 200), (4, 200, 200)]).texts(css("#problems li")) == [
    "The week of March 29 is {change}, halved after 3 weeks off. Your limit is 10%.",
    "The longest run in the week of March 29 is {longest}, halved after 3 weeks off. Your limit is 2 km.",
  ]
}

test "the second week back isn't measured against the weeks before the break" {
  tab = open_weeks([(0, 200, 200), (10, 100, 120), (11, 130, 140)], look_back: 3)
  expect text_of(tab, "#problems li") == "The week of May 17 is up 23% on 22 km. Your limit is 10%."
}
