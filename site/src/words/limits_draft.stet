// Her limits as their form holds them, before they're known to make sense.
import ../rules/plan { Growth, Limits, LookBack, Percent, RecoveryDays }
import ./entry { Mistake, tenths, whole_number }
import ./say

pub data LimitsDraft { weekly: Text, long_run: Text, look_back: Text, recovery: Text }

pub fn LimitsDraft.new(limits: Limits) -> LimitsDraft {
  LimitsDraft {
    weekly: "{limits.weekly_growth}",
    long_run: say.kilometers(limits.long_run_growth),
    look_back: "{limits.look_back}",
    recovery: "{limits.recovery_days}",
  }
}

pub fn LimitsDraft.finish(self) -> Limits {
  Limits {
    weekly_growth: percent(@weekly)
      else fail Mistake("weekly", "Give a whole number from 0 to 100."),
    long_run_growth: growth(@long_run)
      else fail Mistake("long-run", "Give a distance such as 2 or 1.5."),
    look_back: weeks(@look_back) else fail Mistake("look-back", "Give 1, 2, 3 or 4."),
    recovery_days: days(@recovery)
      else fail Mistake("recovery", "Give a whole number from 0 to 6."),
  }
}

fn percent(text: Str) -> Percent? { Percent.of(try whole_number(text.replace("%", ""))) }

fn growth(text: Str) -> Growth? { Growth.of(try tenths(text)) }

fn weeks(text: Str) -> LookBack? { LookBack.of(try whole_number(text)) }

fn days(text: Str) -> RecoveryDays? { RecoveryDays.of(try whole_number(text)) }

test "a form of limits that's saved untouched changes none of them" (limits: Limits) {
  expect LimitsDraft(limits).finish() == limits
}
