import test_tabs { css, role }
import ../rules/fixtures { ana, ben, cat, free, run, saturday, six_pm, sunday, volunteer }
import ./helpers {
  back_to_week, focused, go_to, heard, open_calendar, open_plan, open_relay, press, text_of,
}

with test_tabs

test "a cancellation offers a relay, a swap and the treadmill" {
  tab = open_calendar()
  press(tab, "end up c")
  expect text_of(tab, "#offers-intro").starts_with(
    "Marcus is marked as away on Saturday, March 13. Saturday's long run needs a guide."
  )

  // Marcus is free on Wednesday too, but that's between two hard sessions.
  expect tab.texts(css(".choice")) == [
    "Relay of Priya and Elena. Saturday at 8 am: long run, 14 km, with Priya for 7 km, then Elena for 7 km.",
    "Swap with Sunday's easy run. Sunday at 8 am: long run, 14 km, with Marcus. Saturday at 10 am: easy run, 4 km, with Elena.",
    "Run on the treadmill. Saturday at 8 am: long run, 14 km, on the treadmill.",
  ]
  tab.click(css("dialog summary"))
  expect tab.texts(css(".reasons li"))[..2]
    == ["Priya runs up to 12 km a day, not 14.", "Marcus is away that day."]
}

test "taking a swap moves both runs, and leaves her on the one that she was fixing" {
  tab = open_calendar()
  press(tab, "end up c tab enter")
  expect focused(tab) == "Long run, 14 km Hard 8 am to 9:29 am, with Marcus."
  expect text_of(tab, ".current .date") == "Sunday March 14"
  expect text_of(tab, "#week-total") == "36 km in 5 sessions, the first week."
  expect heard(tab).contains("Sunday's long run is covered now.")
  press(tab, "up")
  expect focused(tab) == "Easy run, 4 km 10 am to 10:26 am, with Elena."
  expect text_of(tab, ".current .guides .sr-only").contains("Marcus is away.")
}

test "she can decide later, and can undo a cancellation" {
  tab = open_calendar()
  press(tab, "end up c escape")
  expect focused(tab).ends_with("Needs a guide.")
  press(tab, "c")
  expect heard(tab) == "This session has no guide."
  press(tab, "ctrl+z")
  expect focused(tab).ends_with("with Marcus.")
}

test "stretching a relay lengthens its second leg, until that guide's limit" {
  tab = open_calendar()
  press(tab, "end up c enter = = = = = =")
  expect focused(tab).ends_with("with Priya for 7 km, then Elena for 10 km.")
  press(tab, "=")
  expect heard(tab).contains("Saturday's long run: Elena runs up to 10 km a day, not 10.5.")
}

test "when a relay loses a guide, she's asked which" {
  tab = open_calendar()
  press(tab, "end up c enter c")
  tab.click(role(:button, "Elena"))
  expect text_of(tab, "#offers-intro").starts_with("Elena is marked as away")
  expect focused(tab).ends_with("Saturday at 8:30 am: easy run, 4 km, with Priya.")
  press(tab, "escape")
  expect focused(tab).starts_with("Long run")
}

test "if neither guide of a relay canceled, nothing changes" {
  tab = open_relay()
  press(tab, "c")
  tab.click("Neither")
  expect focused(tab)
    == "Long run, 10.5 km Hard 8 am to 9:03 am, with Ana for 10 km, then Ben for 0.5 km."
  press(tab, "ctrl+z")
  expect heard(tab) == "There's nothing to undo."
  press(tab, "ctrl+shift+z")
  expect heard(tab) == "There's nothing to redo."
}

test "clearing a guide's time away doesn't book them again, but they're offered first" {
  tab = open_plan(
    [run(1, :long, saturday, 140, cover: :solo(ana))],
    [volunteer(ana, [free(saturday, 7, 12)])],
  )

  press(tab, "c escape")
  go_to(tab, "Guides")
  tab.click("Clear time away on Saturday, March 13")
  expect heard(tab) == "Removed Ana's time away on Saturday, March 13."
  back_to_week(tab)
  expect focused(tab).ends_with("Needs a guide.")
  press(tab, "g")
  expect tab.texts(css(".choice"))[0]
    == "Run with Ana. Saturday at 8 am: long run, 14 km, with Ana."
}

test "a run is moved to the hours of a guide who's fast enough" {
  tab = open_calendar()
  press(tab, "down down g")
  expect focused(tab)
    == "Run with Priya at 7:15 am. Thursday at 7:15 am: tempo run, 6 km, with Priya."
  expect text_of(tab, "#offers-intro").starts_with("3 choices. The week stays at 36 km,")
  expect not text_of(tab, ".choice").contains("Elena")
}

test "one key fits a whole week, key sessions first" {
  tab = open_calendar()
  press(tab, "pagedown pagedown")
  expect tab.count(css(".entry .problem")) == 4
  press(tab, "a")
  expect heard(tab).starts_with("Saturday at 8 am: long run, 17 km, with Marcus.")
  expect tab.count(css(".entry .problem")) == 0
  press(tab, "a")
  expect heard(tab) == "No coming run in this week needs a guide."
  press(tab, "ctrl+z")
  expect tab.count(css(".entry .problem")) == 4
}

test "nothing is offered in a week that's over" {
  tab = open_calendar()
  press(tab, "pageup pageup n")
  tab.click("Save")
  press(tab, "g")
  expect text_of(tab, "#offers-intro").starts_with("Nothing fits")
    and tab.count(css(".choice")) == 0
}

test "a race that has the only guide who fits is left as it is" {
  tab = open_calendar()
  for _ in 0..7 { press(tab, "pagedown") }
  press(tab, "end up g")
  expect text_of(tab, "#offers-intro")
    == "It's covered as it is, and no other guide was found. A relay is looked for if this one cancels."
}

test "a treadmill run that nobody can guide has no choices" {
  tab = open_plan([run(1, :easy, saturday, 50, cover: :treadmill)], [])
  press(tab, "g")
  expect text_of(tab, "#offers-intro") == "It's covered as it is, and nothing else fits."
}

test "she isn't told that nothing else fits a race that a relay could run" {
  morning = [free(saturday, 7, 12)]
  tab = open_plan(
    [run(1, :race, saturday, 160, cover: :solo(ana))],
    [
      volunteer(ana, morning),
      volunteer(ben, morning, longest: 100),
      volunteer(cat, morning, longest: 100),
    ],
  )

  press(tab, "g")
  expect text_of(tab, "#offers-intro")
    == "It's covered as it is, and no other guide was found. A relay is looked for if this one cancels."
  press(tab, "escape c")
  expect focused(tab).starts_with("Relay of Ben and Cat.")
}

const easy_twice = [
  run(1, :easy, sunday, 50, cover: :solo(ana)),
  run(2, :easy, sunday, 60, cover: :solo(ana), start: six_pm),
]

const ana_all_sunday = volunteer(ana, [free(sunday, 7, 21)])

test "when a guide cancels two easy runs on one day, she hears of each" {
  tab = open_plan(easy_twice, [ana_all_sunday])
  press(tab, "c")
  expect text_of(tab, "#offers-intro")
    .contains("Sunday's 8 am easy run needs a guide. Sunday's 6 pm easy run needs a guide.")
  expect text_of(tab, "#offers-title") == "Choices for Sunday's 8 am easy run"
  press(tab, "enter")
  expect heard(tab).ends_with("Sunday's 8 am easy run is covered now.")
}

test "a swap says which of two easy runs it's with" {
  tab = open_plan(easy_twice + [run(3, :long, saturday, 100)], [ana_all_sunday])
  press(tab, "g")
  expect tab.texts(css(".choice strong"))[..2]
    == ["Swap with Sunday's 8 am easy run.", "Swap with Sunday's 6 pm easy run."]
}
