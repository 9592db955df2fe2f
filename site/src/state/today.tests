import test_tabs { BrowserTab, css, wait }
import ../rules/fixtures { ana, ben, free, friday, run, saturday, volunteer }
import ../rules/guide { Guide }
import ../rules/session { Cover }
import ../views/helpers { heard, open_plan, press, stored_plan }

// It begins at 6 pm on Thursday, March 11, and no timer notices the time that it's asleep.
shared type SleepyClock { ahead: Duration = 24h * 10 + 9h }

SleepyClock is WallClock {
  fn now(self) -> Moment { Clock.now() + @ahead }
}

fn SleepyClock.sleep_for(edit self, time: Duration) { @ahead += time }

with test_tabs, WallClock = SleepyClock {}

const until_saturday_at_7 = 37h
const ana_on_fridays = volunteer(ana, [free(friday, 7, 12)])
const ben_on_saturdays = volunteer(ben, [free(saturday, 7, 12)])

// She's left on that run.
fn open_long_run(cover: Cover, guides: [Guide]) -> BrowserTab {
  open_plan([run(1, :long, saturday, 140, cover: cover)], guides)
}

fn day_of_run(tab: BrowserTab) -> Int { stored_plan(tab).sessions[0].day % 7 }

test "just after the device wakes, a day that's over isn't offered" {
  tab = open_long_run(:solo(ben), [ana_on_fridays, ben_on_saturdays])
  WallClock.sleep_for(until_saturday_at_7)
  wait(2s)
  press(tab, "c")
  expect tab.texts(css(".choice strong")) == ["Run on the treadmill."]
}

test "a choice that lapsed while the device slept isn't applied" {
  tab = open_long_run(:solo(ben), [ana_on_fridays, ben_on_saturdays])
  press(tab, "c")
  expect tab.texts(css(":focus strong")) == ["Move to Friday."]
  before = stored_plan(tab)
  WallClock.sleep_for(until_saturday_at_7)
  wait(2s)
  press(tab, "enter")
  expect stored_plan(tab) == before
}

test "nor does fitting the week move a run to a day that's over" {
  tab = open_long_run(:unguided, [ana_on_fridays])
  WallClock.sleep_for(until_saturday_at_7)
  wait(2s)
  tab.click("Fit all guides")
  expect heard(tab) == "No guide was found for Saturday's long run."
  expect day_of_run(tab) == saturday % 7
}
