// The day and time on the runner's own clock.
import locale
import ../rules/days { Slot, day_of, minutes_per_day }

// A sleeping device's clock goes on while its timers stand still. This port lets a test do that.
pub port WallClock {
  now() -> Moment
}

pub data DeviceClock {}

pub DeviceClock is WallClock {
  fn now(self) -> Moment { Clock.now() }
}

// This can be days behind just after the device wakes. So `catch_up` is called where she comes in,
// and everything further in just reads `now`. There are five ways in:
// - `commands.perform`, for each command, by its key, its button or its name.
// - `screens.show`, for a change of screen.
// - `FormDialog`, as any form is saved.
// - `backup.is_sure`, for her yes to a Clear or a restore.
// - `TimelyButton`, for any other button that changes the plan or her messages, or reads `now`.
// So a new command, screen or form needs no call of its own.
pub var now = read_clock()

pub fn catch_up() { @now = read_clock() }

task keep_time {
  loop {
    await sleep(30s)
    catch_up()
  }
}

task notice_waking {
  loop {
    await Window.wait_for(["focus", "visibilitychange"])
    if Window.is_visible() { catch_up() }
  }
}

fn read_clock() -> Slot {
  moment = WallClock.now()
  (some(date), some(offset)) =
    (locale.local_date(moment), locale.utc_offset(moment)) else panic("the device has no time zone")
  day = day_of(date) else panic("the device's clock is outside the years 1970 to 2199")
  Slot { day, start: (moment + offset).ms().floor_div(60_000).floor_mod(minutes_per_day) }
}
