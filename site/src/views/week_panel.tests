import test_tabs { css, wait }
import ../rules/fixtures { run, six_pm, tuesday }
import ./helpers { focused, go_to, heard, open_calendar, open_plan, press, text_of }

with test_tabs

test "the week is read out with its problems" {
  tab = open_calendar()
  expect text_of(tab, "#problems li") == "Thursday's tempo run needs a guide."
  press(tab, "w")
  expect tab.texts(css(".sentences li")) == [
    "Week of March 8. 36 km in 5 sessions, the first week.",
    "Tuesday at 6:30 am: interval session, 7 km, with Priya.",
    "Wednesday at 6 pm: easy run, 5 km, on the treadmill.",
    "Thursday at 6 pm: tempo run, 6 km, with no guide yet.",
    "Saturday at 8 am: long run, 14 km, with Marcus.",
    "Sunday at 10 am: easy run, 4 km, with Elena.",
    "Thursday's tempo run needs a guide.",
  ]
  press(tab, "d")
  expect heard(tab)
    == "Tuesday, 6:30 am to 7:11 am. 5:45 per km, 5:00 at its fastest. With Priya, from the track gate."
}

test "the search for problems passes over good weeks, and comes round again" {
  tab = open_calendar()
  press(tab, "p")
  expect text_of(tab, ".current .date") == "Tuesday March 23"
  press(tab, "p")
  expect focused(tab).starts_with("Tempo run")
    and heard(tab) == "Thursday's tempo run needs a guide."
  press(tab, "a p a p")
  expect heard(tab) == "Nothing in your plan needs attention."
    and tab.is_visible("Nothing in this week.")
}

test "a week is copied only into an empty one, and without a guide who's away" {
  tab = open_calendar()
  press(tab, "r")
  expect heard(tab) == "Next week already has sessions, so nothing was copied."

  go_to(tab, "Guides")
  tab.click("Time away for Priya")
  tab.type("First day", "2027-05-04")
  tab.click("Save")
  go_to(tab, "Calendar")
  for _ in 0..7 { tab.click("Next week") }
  expect heard(tab) == "Week of April 26. 33.1 km in 3 sessions, down 21% on 42 km."

  tab.click("Repeat week")
  expect text_of(tab, "#week-title") == "Week of May 3"
  expect text_of(tab, "#problems li") == "Tuesday's interval session needs a guide."
  expect text_of(tab, ".entry").contains("Race, 21.1 km Hard 8 am to 10:05 am, with Marcus.")
}

test "a problem is dropped once its day is over" {
  tab = open_calendar()
  tab.click("Today")
  tab.click("Add session")
  tab.click("Save")
  expect text_of(tab, "#problems li") == "Monday's easy run needs a guide."
  wait(15h + 1m)
  expect tab.is_visible("Nothing in this week.")
}

test "two hard sessions on one day are a problem even if she wants no recovery days" {
  tab = open_plan(
    [
      run(1, :tempo, tuesday, 60, cover: :treadmill),
      run(2, :hills, tuesday, 60, cover: :treadmill, start: six_pm),
    ],
    [],
  )

  expect text_of(tab, "#problems li")
    == "No recovery day between Tuesday's tempo run and Tuesday's hill session. You want 1."
  go_to(tab, "Build-up")
  tab.click("Change your limits")
  tab.type("Recovery days", "0")
  tab.click("Save")
  go_to(tab, "Calendar")
  expect text_of(tab, "#problems li")
    == "Tuesday's tempo run and Tuesday's hill session are both hard, and on the same day."
}

test "the buttons that repeat and build a week are side by side" {
  tab = open_calendar()
  tab.resize(each(1366, 760, 390), 900)
  (repeat, build) = (tab.bounding_box("Repeat week"), tab.bounding_box("Build next week"))
  expect repeat.y == build.y and repeat.x < build.x
}
