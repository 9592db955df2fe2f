import random
import test_tabs { css, open_blank_tab, open_tab, role, wait }
import ./views/helpers {
  back_up, choose_backup, choose_file, clear_plan, focused, go_to, heard, messages, open_calendar,
  press, restore_backup, storage_key, text_of,
}

with test_tabs

test "the first Tab skips to the week, and the welcome leads to a long run" {
  tab = open_tab("/")
  press(tab, "tab enter")
  expect focused(tab).starts_with("Intervals")
  tab.click("Try it on a long run")
  expect focused(tab).starts_with("Long run, 14 km")
  tab.click("Keep this one")
  expect focused(tab).starts_with("Long run") and not tab.is_visible("Try it on a long run")
}

test "README.md's example runs as shown, on any day of the week" {
  wait(24h * each(0..7))
  tab = open_tab("/")
  tab.click("Try it on a long run")
  expect focused(tab) == "Long run, 14 km Hard 8 am to 9:29 am, with Marcus."
  press(tab, "c")
  expect tab.count(css(".choice")) == 3
  expect focused(tab)
    == "Relay of Priya and Elena. Saturday at 8 am: long run, 14 km, with Priya for 7 km, then Elena for 7 km."
  press(tab, "enter")
  expect heard(tab).ends_with("Messages are ready for Priya, Marcus and Elena.")
  expect messages(tab) is [to_priya, to_marcus, to_elena]
    and to_priya.starts_with("Hi Priya, Could you guide me")
    and to_marcus.contains("I've taken you off it.")
    and to_elena.starts_with("Hi Elena, Could you guide me")
}

test "her own plan starts empty, with no messages for the example's guides" {
  tab = open_calendar()
  press(tab, "t")
  tab.click("Start my own plan")
  tab.click("Clear it")
  expect heard(tab).starts_with("Your plan is empty.") and focused(tab) == "Your guides"
  press(tab, "ctrl+z")
  expect text_of(tab, ".empty").starts_with("You have no guides yet.")
  go_to(tab, "Messages")
  expect text_of(tab, ".empty").starts_with("There's nothing to send.")
  go_to(tab, "Build-up")
  expect tab.is_disabled("Play as a tune")
  go_to(tab, "Calendar")
  expect text_of(tab, "#week-title") == "Week of March 1"
    and not tab.is_visible("Start my own plan")
}

test "a backup brings back the plan and its unsent messages, and another file does nothing" {
  tab = open_calendar()
  press(tab, "=")
  back_up(tab)
  clear_plan(tab)

  choose_file(tab, "[]")
  expect heard(tab).starts_with("That file isn't a backup")
  choose_backup(tab)
  press(tab, "escape")
  expect tab.count(css("article")) == 0
  restore_backup(tab)
  expect heard(tab) == "Restored 38 sessions. A message is ready for Priya."
    and text_of(tab, ".count") == "1 to send"
  go_to(tab, "Calendar")
  expect text_of(tab, "#panel-title") == "Intervals, 7.5 km"
}

test "she's told if what was saved can't be read" {
  tab = open_tab("/")
  tab.store(:local, storage_key, "garbled")
  tab.reload()
  expect text_of(tab, "main [role=alert]").starts_with("Your saved plan couldn't be read")
}

test "today is the day on her own clock" {
  tab = open_blank_tab()
  tab.set_time_zone("Pacific/Honolulu")
  tab.visit("/")
  tab.click("Today")
  expect text_of(tab, ".current .date") == "Sunday February 28 Today"
}

test "a command can be found by its name" {
  tab = open_calendar()
  press(tab, "ctrl+k")
  tab.type(css("dialog input"), "guide canceled")
  press(tab, "enter")
  expect tab.is_visible(role(:dialog, "Choices for Tuesday's interval session"))
}

test "every screen fits a small phone, where a tap on a session goes to its buttons" {
  tab = open_tab("/")
  tab.resize(320, 640)
  for screen in ["Guides", "Build-up", "Messages", "Calendar"] {
    go_to(tab, screen)
    expect not tab.overflows_horizontally(css("html"))
  }

  tab.click(css(".entry", showing: "Long run"))
  expect focused(tab) == "Long run, 14 km"
  tab.click("Back to the week")
  expect focused(tab).ends_with("with Marcus.")
}

test "no run of keys makes the page panic or lose the focus" {
  set_time_limit(120s)
  keys = "up down pagedown shift+up shift+down shift+left shift+right = - f t delete g c c a p r b n enter enter escape ctrl+z ctrl+shift+z".split(
    ' '
  ).list()
  var dice = random.new(each(0..4))
  tab = open_calendar()
  for _ in 0..120 {
    tab.press(keys[dice.below(keys.size)])
    expect tab.count(css(".current .entry:focus, dialog :focus")) == 1
  }
}

test "random clicks and typing don't break it" {
  set_time_limit(120s)
  open_tab("/").run_random_steps(80)
}

test "choices begin from the time on her own clock" {
  tab = open_blank_tab()
  tab.set_time_zone("Asia/Tokyo")
  tab.visit("/")
  for button in ["Today", "Add session", "Save", "Find a guide"] { tab.click(button) }
  expect focused(tab).starts_with("Run with Elena at 6:15 pm.")
}
