import test_tabs { BrowserTab, css, wait }
import ../rules/fixtures {
  ana, away, ben, free, friday, office_hours, run, saturday, six_pm, sunday, thursday, tuesday,
  volunteer, wednesday,
}
import ../rules/free_time { FreeTime }
import ../rules/guide { Hours }
import ../views/helpers {
  back_to_week, enter_her_hours, focused, go_to, heard, march_1, mark_her_away, open_plan, press,
  stored_plan, text_of,
}
import ../words/entry { free_hours }

with test_tabs

test "she may move a run out of her free hours, and is told as it goes and comes back" {
  tab = open_plan(
    [run(1, :easy, tuesday, 80, cover: :treadmill, start: 420)],
    [],
    free_time: office_hours,
  )
  press(tab, "shift+right")
  expect heard(tab) == "Now 7:15 am to 8:03 am. Tuesday's easy run is outside your free hours."
  expect text_of(tab, ".entry .problem") == "Outside your free hours."
  expect text_of(tab, "#problems li") == "Tuesday's easy run is outside your free hours."
  press(tab, "a")
  expect heard(tab) == "No coming run in this week needs a guide."
  press(tab, "shift+left")
  expect heard(tab) == "Now 7 am to 7:48 am. Tuesday's easy run fits your free time now."
  expect tab.is_visible("Nothing in this week.")
}

// She has a tempo run with Ana on Thursday, and marks Wednesday and Thursday as away.
fn go_away(days_for_ana: [Int]) -> BrowserTab {
  tab = open_plan(
    [
      run(1, :tempo, thursday, 60, cover: :solo(ana), start: six_pm),
      run(2, :long, saturday, 160, cover: :treadmill),
    ],
    [volunteer(ana, days_for_ana.map(day => free(day, 17, 20)), longest: 250)],
    free_time: office_hours,
  )

  mark_her_away(tab, "2027-03-10", last: "2027-03-11")
  back_to_week(tab)
  tab
}

test "going away moves no run and releases no guide, and comes before her hours" {
  tab = go_away([thursday])
  expect heard(tab)
    == "You're marked as away from Wednesday, March 10 to Thursday, March 11. "
      + "Thursday's tempo run is on a day that you're away."
  expect focused(tab) == "Tempo run, 6 km Hard 6 pm to 6:36 pm, with Ana. You're away."

  enter_her_hours(tab, ["", "", "", "", "", "7-12"])
  expect heard(tab) == "Your free hours are saved. Saturday, 7 am to 12 pm."
  tab.click("Clear time away from Wednesday, March 10 to Thursday, March 11")
  expect heard(tab).ends_with("March 11. Thursday's tempo run is outside your free hours.")
  go_to(tab, "Calendar")
  expect text_of(tab, ".entry .problem") == "Outside your free hours."
}

test "a run outside her free time is a problem until it has ended, even past midnight" {
  // It's 9 am, and these end at 9 am, 9:30 am and 9:30 am.
  (session, is_listed) = each(
    (run(1, :easy, march_1, 100, cover: :treadmill), false),
    (run(1, :easy, march_1, 150, cover: :treadmill), true),
    (run(1, :long, march_1 - 1, 1000, cover: :treadmill, start: 1410), true),
  )

  tab = open_plan([session], [], free_time: office_hours)
  press(tab, "p")
  expect heard(tab).ends_with("is outside your free hours.") == is_listed
  wait(31m)
  press(tab, "p")
  expect heard(tab) == "Nothing in your plan needs attention."
}

fn choices(tab: BrowserTab) -> List<Text> {
  press(tab, "g")
  found = tab.texts(css(".choice"))
  press(tab, "escape")
  found
}

fn with_tuesday(typed: Str) -> FreeTime {
  on_tuesday = free_hours(typed, 1) else panic("the hours can't be read")
  FreeTime { hours: office_hours.hours.filter(it => it.weekday != 1) + on_tuesday }
}

// Ana is free at midday, and Ben from `ben_from` until 8 am.
fn open_tuesday(free_time: FreeTime, ben_from: Int) -> BrowserTab {
  open_plan(
    [run(1, :easy, tuesday, 80, start: six_pm)],
    [
      volunteer(ana, [free(tuesday, 12, 14)]),
      volunteer(ben, [Hours { weekday: 1, from: ben_from, to: 480 }]),
    ],
    free_time: free_time,
  )
}

fn easy_run(when: Str, cover: Str) -> Text { "{when}: easy run, 8 km, {cover}." }

test "a guide who's free only while she's at work isn't offered" {
  expect choices(open_tuesday(FreeTime {}, 390))[0].starts_with("Run with Ana at 1 pm.")

  tab = open_tuesday(office_hours, 390)
  with_ben = easy_run("Tuesday at 7 am", "with Ben")
  expect choices(tab) == [
    "Run with Ben at 7 am. {with_ben}",
    "Run on the treadmill. {easy_run("Tuesday at 6 pm", "on the treadmill")}",
  ]
  press(tab, "a")
  expect heard(tab).starts_with(with_ben)
}

test "a choice may fill her hours to the minute, and start when they do" {
  (typed, headlines) = each(
    ("6-7:08", "Run with Ben at 6:20 am. | Run on the treadmill at 6:20 am."),
    ("6-7:07", "Run on the treadmill at 6:15 am."),
    ("6:25-7:13", "Run with Ben at 6:25 am. | Run on the treadmill at 6:25 am."),
  )

  tab = open_tuesday(with_tuesday(typed), 380)
  press(tab, "g")
  expect text_of(tab, ".choice strong") == headlines
}

test "a race is no problem on a day that she's busy or away, and is offered a guide" {
  tab = open_plan(
    [run(1, :race, sunday, 100, start: 540)],
    [volunteer(ana, [free(sunday, 9, 10)])],
    free_time: each(office_hours, away(office_hours, sunday, sunday)),
  )

  expect text_of(tab, "#problems li") == "Sunday's race needs a guide."
  expect choices(tab) == ["Run with Ana. Sunday at 9 am: race, 10 km, with Ana."]
}

test "fitting the week moves a guided run off a day that she's away" {
  tab = go_away([tuesday, wednesday, thursday, friday])
  press(tab, "a")
  expect heard(tab)
    == "Tuesday at 6 pm: tempo run, 6 km, with Ana. Tuesday's tempo run fits your free time now."
}

test "a week that can't be fitted is left alone, and she hears if a time or a guide is missing" {
  (day_for_ana, missing) = each((thursday, "time"), (wednesday, "guide"))
  tab = go_away([day_for_ana])
  before = stored_plan(tab)
  press(tab, "a")
  expect heard(tab) == "No {missing} was found for Thursday's tempo run."
  expect stored_plan(tab) == before
}

test "a run that she's away for isn't said to be covered as it is" {
  tab = open_plan(
    [run(1, :easy, tuesday, 80, cover: each(:treadmill, :solo(ana)))],
    [volunteer(ana, [free(tuesday, 7, 12)])],
    free_time: away(FreeTime {}, march_1, march_1 + 13),
  )

  press(tab, "g")
  expect text_of(tab, "#offers-intro")
    == "Nothing fits in what's left of this week. Try a shorter run, or change your free time."
}

test "both runs of a swap end up in her hours" {
  tempo = "Swap with Saturday's easy run. Saturday at 11:15 am: tempo run, 6 km, with Ana."
  (distance, typed, swap) = each(
    (200, "6-8, 5-9pm", "{tempo} Tuesday at 6 am: easy run, 20 km, on the treadmill."),
    (205, "6-8, 5-9pm", "{tempo} Tuesday at 5 pm: easy run, 20.5 km, on the treadmill."),
    (205, "6-8", ""),
  )

  tab = open_plan(
    [
      run(1, :tempo, tuesday, 60, start: six_pm),
      run(2, :easy, saturday, distance, cover: :treadmill, start: 540),
    ],
    [volunteer(ana, [free(saturday, 7, 12)], longest: 250)],
    free_time: with_tuesday(typed),
  )

  expect choices(tab).filter(it => it.starts_with("Swap")).join("") == swap
}

test "with no room on its own day, the treadmill is offered on the earlier of two rest days" {
  tab = open_tuesday(with_tuesday("6-6:30"), 380)
  on_monday = easy_run("Monday at 6 pm", "on the treadmill")
  expect choices(tab) == ["Move to Monday, on the treadmill. {on_monday}"]
  press(tab, "a")
  expect heard(tab) == "No guide was found for Tuesday's easy run."
  press(tab, "g enter")
  expect heard(tab)
    == "{on_monday} Monday's easy run is covered now. Monday's easy run fits your free time now."
}

test "the treadmill on another day comes last, and avoids her days away and her recovery gap" {
  expect choices(go_away([tuesday, wednesday, thursday, friday])) == [
    "Move to Tuesday. Tuesday at 6 pm: tempo run, 6 km, with Ana.",
    "Move to Tuesday, on the treadmill. Tuesday at 6 pm: tempo run, 6 km, on the treadmill.",
  ]
}
