import test_tabs { BrowserTab, css }
import ./helpers { focused, go_to, heard, open_calendar, press, text_of }

with test_tabs

fn column_of(tab: BrowserTab, number: Int) -> List<Text> {
  tab.texts(css("tbody tr > :nth-child({number})"))
}

test "each week is listed against her limits" {
  tab = open_calendar()
  go_to(tab, "Build-up")
  expect text_of(tab, ".stats dd") == "10% | 2 km | 2 weeks | 1 day"
  expect column_of(tab, 2)[..5] == ["36 km", "37.5 km", "39 km", "34 km", "40.5 km"]
  expect column_of(tab, 3)[..5] == ["None", "39.6 km", "41.2 km", "42.9 km", "42.9 km"]
  expect column_of(tab, 4)[3..5] == ["Down 12% on 39 km", "Up 4% on 39 km"]
  expect column_of(tab, 5)[..5] == ["14 km", "15.5 km", "17 km", "12 km", "18.5 km"]

  // The scale runs to the highest limit, which is 46.2 km.
  (track, bar, mark) = (
    tab.bounding_boxes(css(".track"))[1],
    tab.bounding_boxes(css(".bar"))[1],
    tab.bounding_boxes(css(".mark"))[0],
  )
  expect (bar.width / track.width * 462.0).round() == 375.0
  expect ((mark.x - track.x) / track.width * 462.0).round() == 396.0

  tab.click("Play as a tune")
  tab.click("Week of March 22")
  expect text_of(tab, "#week-title") == "Week of March 22" and focused(tab) == "Rest day"
}

test "tighter limits name the weeks that break them" {
  tab = open_calendar()
  go_to(tab, "Build-up")
  tab.click("Change your limits")
  tab.type("Weeks to look back", "0")
  tab.click("Save")
  expect tab.is_focused("Weeks to look back")

  tab.type("Weeks to look back", "1")
  tab.type("Weekly increase in percent", "15%")
  tab.type("Longest run's increase in km", "6.5")
  tab.type("Recovery days", "0")
  tab.click("Save")
  expect text_of(tab, ".stats dd") == "15% | 6.5 km | 1 week | 0 days"
  expect heard(tab)
    == "Your limits are saved. The week of April 5 is up 20% on 34 km. Your limit is 15%. "
      + "The longest run in the week of April 26 is up 7.1 km. Your limit is 6.5 km."
  expect text_of(tab, ".distance:has(.over)") == "40.5 km"
  expect column_of(tab, 6)[4..] == [
    "The week is over your limit.",
    "Within your limits.",
    "Within your limits.",
    "The longest run is over your limit.",
  ]
}

test "a screen reader can reach every week of a long plan" {
  set_time_limit(120s)
  tab = open_calendar()
  for _ in 0..7 { press(tab, "pagedown") }
  for _ in 0..52 { press(tab, "r") }
  go_to(tab, "Build-up")
  expect tab.bounding_boxes(css(".bar")).size == 60
}
