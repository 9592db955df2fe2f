// What it means for a list of concerns to be complete and true, written apart from the code that
// makes it.
import ./concerns { Concern }
import ./fit { is_within_limits }
import ./free_time { has_time_for, is_away_on }
import ./load { Load, Volume }
import ./plan { Limits, Plan }
import ./session { Session, are_apart }

spec fn lacks_recovery(a: Session, b: Session, limits: Limits) -> Bool {
  days_between = max(a.day, b.day) - min(a.day, b.day) - 1
  a.kind != :easy and b.kind != :easy and days_between < limits.recovery_days
}

spec fn grows_too_fast(load: Load, base: Volume, limits: Limits) -> Bool {
  (load.volume.total - base.total) * 100 > base.total * limits.weekly_growth
}

spec fn lengthens_too_fast(load: Load, base: Volume, limits: Limits) -> Bool {
  load.volume.longest - base.longest > limits.long_run_growth
}

pub spec fn lists_guide_problems(found: [Concern], plan: Plan, run: Session) -> Bool {
  (run.cover != :unguided or found.has(:no_guide(run))) and every guide in plan.guides {
    if run.leg_of(guide.id) is some(leg) and not is_within_limits(guide, leg, run, plan.sessions) {
      any concern in found {
        concern is :wrong_guide(named, who, _) and named == run and who == guide
      }
    }
  }
}

pub spec fn lists_time_problem(found: [Concern], plan: Plan, run: Session) -> Bool {
  has_time_for(plan.free_time, run)
    or found.has(:no_time(run, :away))
    or found.has(:no_time(run, :outside_hours))
}

pub spec fn lists_clashes(found: [Concern], a: Session, b: Session, limits: Limits) -> Bool {
  (are_apart(a, b) or found.has(:overlap(a, b)) or found.has(:overlap(b, a)))
    and (not lacks_recovery(a, b, limits)
      or found.has(:short_recovery(a, b))
      or found.has(:short_recovery(b, a)))
}

pub spec fn lists_growth(found: [Concern], load: Load, limits: Limits) -> Bool {
  base = load.base else return true
  (not grows_too_fast(load, base, limits) or found.has(:big_week(load, base)))
    and (not lengthens_too_fast(load, base, limits) or found.has(:big_run(load, base)))
}

pub spec fn is_true_of_runs(concern: Concern, plan: Plan) -> Bool {
  runs = plan.sessions
  match concern {
    :no_guide(run) => runs.has(run) and run.cover == :unguided
    :wrong_guide(run, guide, _) => runs.has(run)
      and plan.guides.has(guide)
      and run.leg_of(guide.id) is some(leg)
      and not is_within_limits(guide, leg, run, runs)
    :no_time(run, reason) => runs.has(run)
      and not has_time_for(plan.free_time, run)
      and (reason == :away) == is_away_on(plan.free_time, run.day)
    :overlap(a, b) => are_in_order(a, b, runs) and not are_apart(a, b)
    :short_recovery(a, b) => are_in_order(a, b, runs) and lacks_recovery(a, b, plan.limits)
    else => false
  }
}

spec fn are_in_order(earlier: Session, later: Session, runs: [Session]) -> Bool {
  runs.has(earlier)
    and runs.has(later)
    and (earlier.day, earlier.start) <= (later.day, later.start)
    and (earlier.id != later.id or not runs.all_distinct(it => it.id))
}

pub spec fn is_true_of_weeks(concern: Concern, loads: [Load], limits: Limits) -> Bool {
  match concern {
    :big_week(load, base) =>
      loads.has(load) and load.base == base and grows_too_fast(load, base, limits)
    :big_run(load, base) =>
      loads.has(load) and load.base == base and lengthens_too_fast(load, base, limits)
    else => false
  }
}
