import test_tabs { BrowserTab, css, wait }
import ../rules/fixtures {
  ana, away, free, friday, office_hours, run, saturday, sunday, thursday, tuesday, volunteer,
  wednesday,
}
import ../rules/free_time { FreeTime }
import ../rules/plan { Plan }
import ../views/helpers {
  enter_her_hours, focused, go_to, heard, march_1, mark_her_away, open_as_dated, open_plan, press,
  stored_plan, text_of,
}

with test_tabs

const six_pm = 18 * 60

test "she may move a run out of her free hours, and is told as it goes and comes back" {
  tab = open_plan(
    [run(1, :easy, tuesday, 80, cover: :treadmill, start: 420)],
    [],
    free_time: office_hours,
  )
  press(tab, "shift+right")
  expect heard(tab) == "Now 7:15 am to 8:03 am. Tuesday's easy run is outside your free hours."
  expect text_of(tab, ".entry .problem") == "Outside your free hours."
  expect text_of(tab, "#problems li") == "Tuesday's easy run is outside your free hours."
  press(tab, "a")
  expect heard(tab) == "No coming run in this week needs a guide."
  press(tab, "shift+left")
  expect heard(tab) == "Now 7 am to 7:48 am. Tuesday's easy run fits your free time now."
  expect tab.is_visible("Nothing in this week.")
}

// She has a tempo run with Ana on Thursday, and marks Wednesday and Thursday as away.
fn go_away(days_for_ana: [Int]) -> BrowserTab {
  tab = open_plan(
    [
      run(1, :tempo, thursday, 60, cover: :solo(ana), start: six_pm),
      run(2, :long, saturday, 160, cover: :treadmill),
    ],
    [volunteer(ana, days_for_ana.map(day => free(day, 17, 20)), longest: 250)],
    free_time: office_hours,
  )

  mark_her_away(tab, "2027-03-10", last: "2027-03-11")
  go_to(tab, "Calendar")
  tab.focus(css(".current .entry"))
  tab
}

test "going away moves no run and releases no guide, and comes before her hours" {
  tab = go_away([thursday])
  expect heard(tab)
    == "You're marked as away from Wednesday, March 10 to Thursday, March 11. "
      + "Thursday's tempo run is on a day that you're away."
  expect focused(tab) == "Tempo run, 6 km Hard 6 pm to 6:36 pm, with Ana. You're away."

  enter_her_hours(tab, ["", "", "", "", "", "7-12"])
  expect heard(tab) == "Your free hours are saved. Saturday, 7 am to 12 pm."
  tab.click("Clear time away from Wednesday, March 10 to Thursday, March 11")
  expect heard(tab).ends_with("March 11. Thursday's tempo run is outside your free hours.")
  go_to(tab, "Calendar")
  expect text_of(tab, ".entry .problem") == "Outside your free hours."
}

test "a run outside her free time is a problem until it has ended, even past midnight" {
  // It's 9 am, and these end at 9 am, 9:30 am and 9:30 am.
  (session, is_listed) = each(
    (run(1, :easy, march_1, 100, cover: :treadmill), false),
    (run(1, :easy, march_1, 150, cover: :treadmill), true),
    (run(1, :long, march_1 - 1, 1000, cover: :treadmill, start: 1410), true),
  )

  tab = open_as_dated(Plan { sessions: [session], free_time: office_hours })
  press(tab, "p")
  expect heard(tab).ends_with("is outside your free hours.") == is_listed
  wait(31m)
  press(tab, "p")
  expect heard(tab) == "Nothing in your plan needs attention."
}
