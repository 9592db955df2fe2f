import test_tabs { BrowserTab, css, wait }
import ../rules/fixtures { ana, ben, free, friday, run, saturday, six_pm, volunteer }
import ../rules/guide { Guide }
import ../rules/session { Cover }
import ../views/helpers {
  back_to_week, back_up, clear_plan, focused, go_to, heard, mark_sent, open_calendar, open_plan,
  press, restore_backup, stored_plan,
}
import ./commands { SessionCommand, WeekCommand }

// It begins at 6 pm on Thursday, March 11, and no timer notices the time that it's asleep.
shared type SleepyClock { ahead: Duration = 24h * 10 + 9h, readings: Int = 0 }

SleepyClock is WallClock {
  fn now(edit self) -> Moment {
    @readings += 1
    Clock.now() + @ahead
  }
}

fn SleepyClock.sleep_for(edit self, time: Duration) { @ahead += time }

fn SleepyClock.set_to(edit self, moment: Moment) { @ahead = moment - Clock.now() }

with test_tabs, WallClock = SleepyClock {}

const until_saturday_at_7 = 37h
const too_late = "It's too late for that choice now. Find a guide again for those that are left."
const ana_on_fridays = volunteer(ana, [free(friday, 7, 12)])
const ben_on_saturdays = volunteer(ben, [free(saturday, 7, 12)])

// She's left on that run.
fn open_long_run(cover: Cover, guides: [Guide]) -> BrowserTab {
  open_plan([run(1, :long, saturday, 140, cover: cover)], guides)
}

fn day_of_run(tab: BrowserTab) -> Int { stored_plan(tab).sessions[0].day % 7 }

test "just after the device wakes, a day that's over isn't offered" {
  tab = open_long_run(:solo(ben), [ana_on_fridays, ben_on_saturdays])
  WallClock.sleep_for(until_saturday_at_7)
  wait(2s)
  press(tab, "c")
  expect tab.texts(css(".choice strong")) == ["Run on the treadmill."]
}

test "a choice that lapsed while the device slept isn't applied" {
  tab = open_long_run(:solo(ben), [ana_on_fridays, ben_on_saturdays])
  press(tab, "c")
  expect tab.texts(css(":focus strong")) == ["Move to Friday."]
  before = stored_plan(tab)
  WallClock.sleep_for(until_saturday_at_7)
  wait(2s)
  press(tab, "enter")
  expect stored_plan(tab) == before
  expect heard(tab) == too_late and focused(tab).starts_with("Long run")
}

test "open choices are brought up to date as the device wakes, and Enter takes no other" {
  tab = open_long_run(:solo(ben), [ana_on_fridays, ben_on_saturdays])
  press(tab, "c")
  before = stored_plan(tab)
  tab.hide()
  WallClock.sleep_for(until_saturday_at_7)
  tab.show()
  expect tab.texts(css(".choice strong")) == ["Run on the treadmill."]
  expect tab.is_focused(css("dialog"))
  press(tab, "enter")
  expect stored_plan(tab) == before
}

test "a choice is taken up to the last minute of its guide's notice" {
  // Ana is wanted at 8 am on Friday, which is 14 hours away.
  (asleep, day) = each((2h, friday), (2h + 1m, saturday))
  tab = open_long_run(:unguided, [Guide { ..ana_on_fridays, notice: 12 }])
  press(tab, "g")
  WallClock.sleep_for(asleep)
  press(tab, "enter")
  expect day_of_run(tab) == day % 7 and (heard(tab) == too_late) == (day == saturday)
}

test "a swap lapses when the other run begins" {
  (asleep, day) = each((11h + 59m, friday), (12h, saturday))
  at_dawn = run(2, :easy, friday, 50, cover: :treadmill, start: 6 * 60)
  tab = open_plan([run(1, :long, saturday, 140), at_dawn], [ana_on_fridays])
  press(tab, "down g")
  expect tab.texts(css(":focus strong")) == ["Swap with Friday's easy run."]
  WallClock.sleep_for(asleep)
  press(tab, "enter")
  expect day_of_run(tab) == day % 7 and (heard(tab) == too_late) == (day == saturday)
}

test "just after the device wakes, fitting the week moves no run to a day that's over" {
  tab = open_long_run(:unguided, [ana_on_fridays])
  WallClock.sleep_for(until_saturday_at_7)
  wait(2s)
  tab.click("Fit all guides")
  expect heard(tab) == "No guide was found for Saturday's long run."
  expect day_of_run(tab) == saturday % 7
}

// The last two are begun before the device sleeps, and finished after it wakes.
type Deed =
  | key(Text)
  | button(Text)
  | screen(Text)
  | clearing
  | restoring
  | naming_who_canceled
  | time_away

const deeds = SessionCommand.all.map(it => Deed.key(it.keys))
  + WeekCommand.all.map(it => Deed.key(it.keys))
  + ["Today", "Undo", "Download a backup"].map(it => Deed.button(it))
  + ["Guides", "Messages"].map(it => Deed.screen(it))
  + [Deed.clearing, :restoring, :naming_who_canceled, :time_away]

// Friday's runs are still to come when the device sleeps, and have ended when it wakes. Returns all
// that she can hear and see if she does it after that `pause`.
fn outcome_of(deed: Deed, pause: Duration) -> Text {
  hours = [free(friday, 7, 21), free(saturday, 7, 12)]
  tab = open_plan(
    [
      run(1, :easy, friday, 60, cover: :relay(ana, ben, 30)),
      run(2, :easy, friday, 50, cover: :solo(ana), start: six_pm),
      run(3, :tempo, friday, 50, start: 12 * 60),
    ],
    [volunteer(ana, hours), Guide { ..volunteer(ben, hours), notice: 168 }],
  )

  mark_sent(tab, "Ana")
  back_up(tab)
  back_to_week(tab)
  press(tab, "=")
  if deed == :naming_who_canceled { press(tab, "c") }
  if deed == :time_away {
    go_to(tab, "Guides")
    tab.click("Time away for Ana")
  }

  WallClock.sleep_for(until_saturday_at_7)
  wait(pause)
  match deed {
    :key(keys) => press(tab, if keys == "plus" { "+" } else { keys })
    :button(label) => tab.click(label)
    :screen(title) => go_to(tab, title)
    :clearing => clear_plan(tab)
    :restoring => restore_backup(tab)
    :naming_who_canceled => press(tab, "enter")
    :time_away => tab.click("Save")
  }

  outcome = "{heard(tab)} {tab.screen()}"
  tab.close()
  outcome
}

test "whatever she does as the device wakes, it's as if the page had been awake" {
  set_time_limit(120s)
  deed = deeds[each(0..deeds.size)]
  thursday_evening = WallClock.now()
  at_once = outcome_of(deed, 0s)
  WallClock.set_to(thursday_evening)
  expect at_once == outcome_of(deed, 40s)
}

fn readings_in(deed: fn()) -> Int {
  before = WallClock.readings
  deed()
  WallClock.readings - before
}

test "a command's key reads the clock just once" {
  keys = each(SessionCommand.all.map(it => it.keys) + WeekCommand.all.map(it => it.keys))
  tab = open_calendar()
  expect readings_in(() => press(tab, keys.replace("plus", "+"))) == 1
}

// Each path has the buttons that she presses, and it's the last that's counted.
test "a button that goes by the time reads the clock just once" {
  (screen, path) = each(
    ("Calendar", "Today"),
    ("Calendar", "Try it on a long run"),
    ("Calendar", "Download a backup"),
    ("Calendar", "Edit > Save"),
    ("Guides", "Remove Tom"),
    ("Guides", "Edit Tom > Save"),
    ("Guides", "Time away for Tom > Save"),
    ("Guides", "Time away for Tom > Save > Clear time away on Tuesday, March 16"),
    ("Build-up", "Change your limits > Save"),
    ("Build-up", "Change your free hours > Save"),
    ("Build-up", "Mark time away > Save > Clear time away on Tuesday, March 16"),
    ("Build-up", "Week of March 22"),
    ("Messages", "Mark as sent to Priya"),
    ("Messages", "Mark as sent to Priya > Bring back Priya's message"),
  )

  tab = open_calendar()
  press(tab, "=")
  go_to(tab, screen)
  labels = path.split_text(" > ").list()
  for label in labels[..labels.size - 1] { tab.click(label) }
  expect readings_in(() => tab.click(labels[labels.size - 1])) == 1
}

// Until something is saved, the example begins on whichever Monday is next.
test "a form that's saved after the device sleeps into a new week is as if it had been awake" {
  tab = open_calendar()
  go_to(tab, "Build-up")
  tab.click("Change your limits")
  tab.type("Recovery days", "0")
  WallClock.sleep_for(24h * 4)
  wait(each(0s, 40s))
  tab.click("Save")
  expect heard(tab) == "Your limits are saved."
}
