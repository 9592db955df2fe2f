// What it means to copy a week or build on it, written apart from the code that does so.
import ./days { Slot }
import ./fit { has_fitting_guides }
import ./load { weekly_loads }
import ./notice { gives_notice }
import ./plan { Limits, Plan }
import ./session { Session }

// All that was in her plan is as it was, and there are `count` more runs after hers.
pub spec fn only_adds_runs(plan: Plan, next: Plan, count: Int) -> Bool {
  next == Plan { ..plan, sessions: next.sessions }
    and next.sessions.size == plan.sessions.size + count
    and every at, was in plan.sessions { next.sessions[at] == was }
}

// It's the same run a week later, whatever its distance and its guides.
pub spec fn is_a_week_after(was: Session, run: Session) -> Bool {
  run.day == was.day + 7
    and (run.kind, run.start, run.pace, run.surge) == (was.kind, was.start, was.pace, was.surge)
    and run.meeting_place == was.meeting_place
}

// `plan` has the whole of the new week, so a guide's other runs that day are counted.
pub spec fn may_keep_guides(plan: Plan, run: Session, now: Slot) -> Bool {
  has_fitting_guides(plan, run)
    and ((run.day, run.start) <= (now.day, now.start) or gives_notice(plan, run, now, []))
}

// A run has the guides and the handover that it had, unless they can't take it as it now is.
pub spec fn carries_guides_over(plan: Plan, was: Session, run: Session, now: Slot) -> Bool {
  may_keep_guides(plan, run, now)
    and (run.cover == was.cover
      or (run.cover == :unguided
        and was.cover.suits(run.distance)
        and not may_keep_guides(plan, Session { ..run, cover: was.cover }, now)))
}

pub spec fn are_copied(plan: Plan, runs: [Session], next: Plan, now: Slot) -> Bool {
  only_adds_runs(plan, next, runs.size) and every at, was in runs {
    run = next.sessions[plan.sessions.size + at]
    is_a_week_after(was, run)
      and run.distance == was.distance
      and carries_guides_over(next, was, run, now)
  }
}

spec fn may_grow_to(distance: Int, was: Session, runs: [Session], limits: Limits) -> Bool {
  (distance - was.distance) * 100 <= was.distance * limits.weekly_growth
    and (any other in runs { distance - other.distance <= limits.long_run_growth })
    and distance <= 2000
}

// A race keeps its distance, and any other of the week's `runs` is as long as it may be.
pub spec fn has_grown(was: Session, distance: Int, runs: [Session], limits: Limits) -> Bool {
  if was.kind == :race { return distance == was.distance }
  may_grow_to(distance, was, runs, limits) and not may_grow_to(distance + 1, was, runs, limits)
}

// The week isn't over either limit, by the measure that her list of problems uses.
pub spec fn is_within_her_limits(plan: Plan, week: Int) -> Bool {
  every load in weekly_loads(plan) {
    if load.week == week and load.base is some(base) {
      (load.volume.total - base.total) * 100 <= base.total * plan.limits.weekly_growth
        and load.volume.longest - base.longest <= plan.limits.long_run_growth
    }
  }
}
