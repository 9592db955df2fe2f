import test_tabs { css }
import ../rules/free_time { FreeTime }
import ./helpers {
  back_up, clear_plan, enter_her_hours, focused, go_to, heard, mark_her_away, open_plan, press,
  restore_backup, stored_plan, text_of,
}

with test_tabs

test "her hours are checked, read back and shown, and can be emptied" {
  tab = open_plan([], [])
  enter_her_hours(tab, ["", "9-7"])
  expect tab.is_focused("Tuesday") and text_of(tab, "#note-hours-1").starts_with("Give hours")
  tab.click("Cancel")
  expect text_of(tab, "#her-hours li") == "You're free at any time."

  enter_her_hours(tab, ["", "6-8, 5-9pm", "", "", "", "7-12"])
  lines = "Tuesday, 6 am to 8 am and 5 pm to 9 pm. Saturday, 7 am to 12 pm."
  expect heard(tab) == "Your free hours are saved. {lines}"
  expect tab.texts(css("#her-hours li")).join(" ") == lines
  tab.click("Change your free hours")
  tab.click("Save")
  expect heard(tab) == "Your free hours are saved. {lines}"

  enter_her_hours(tab, [])
  expect heard(tab) == "Your free hours are saved. You're free at any time."
}

test "her time away is listed once, outlasts a change of hours, and can be cleared" {
  tab = open_plan([], [])
  for _ in 0..2 { mark_her_away(tab, "2027-03-10", last: "2027-03-11") }
  expect heard(tab) == "You're marked as away from Wednesday, March 10 to Thursday, March 11."
  mark_her_away(tab, "2027-03-14")
  enter_her_hours(tab, ["6-8"])
  expect text_of(tab, ".away span")
    == "Away from Wednesday, March 10 to Thursday, March 11. | Away on Sunday, March 14."

  tab.click("Clear time away on Sunday, March 14")
  expect heard(tab) == "Removed your time away on Sunday, March 14."
  expect tab.count(css(".away")) == 1 and focused(tab) == "Your free time"
}

test "her free time is undone, saved, backed up and cleared with the plan" {
  tab = open_plan([], [])
  enter_her_hours(tab, ["6-8"])
  mark_her_away(tab, "2027-03-14")
  entered = stored_plan(tab).free_time
  expect entered.hours.size == 1 and entered.absences.size == 1
  press(tab, "ctrl+z ctrl+z")
  expect stored_plan(tab).free_time == FreeTime {}
  press(tab, "ctrl+shift+z ctrl+shift+z")
  tab.reload()
  go_to(tab, "Build-up")
  tab.click("Change your limits")
  tab.type("Recovery days", "2")
  tab.click("Save")
  expect text_of(tab, "#her-hours li, .away span")
    == "Monday, 6 am to 8 am. | Away on Sunday, March 14."

  back_up(tab)
  clear_plan(tab)
  expect stored_plan(tab).free_time == FreeTime {}
  restore_backup(tab)
  expect stored_plan(tab).free_time == entered
}
