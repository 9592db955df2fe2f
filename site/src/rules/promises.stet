// What the page promises of any change that it suggests or makes for her. Each rule compares the
// plan before with the plan after, so it serves for one offer and for the whole of "Fit all
// guides". A run keeps its place in the list.
import ./days { Slot, Week }
import ./fit { is_within_limits }
import ./free_time { has_time_for }
import ./notice { LastTold, gives_notice }
import ./plan { Plan, has_sound_ids, week_distance }
import ./session { are_apart }

// The check of an offer, her choices and "Fit all guides" each claim this, so a promise that's
// added here binds them all.
pub spec fn keeps_every_promise(
  plan: Plan,
  changed: Plan,
  now: Slot,
  last_told: [LastTold],
) -> Bool {
  takes_no_shortcut(plan, changed)
    and keeps_recovery(plan, changed)
    and keeps_weekly_distance(plan, changed)
    and keeps_her_training(plan, changed, now)
    and keeps_runs_apart(plan, changed)
    and keeps_her_free_time(plan, changed)
    and keeps_notice(plan, changed, now, last_told)
    and keeps_races(plan, changed)
    and if has_sound_ids(plan) { overtaxes_no_guide(plan, changed) and has_sound_ids(changed) }
}

// If a guide is beyond their limits on a run, then she had booked it so herself. This covers the
// runs that don't change too, since a new run could use up their guide's distance.
pub spec fn overtaxes_no_guide(plan: Plan, changed: Plan) -> Bool {
  (before, after) = (plan.sessions, changed.sessions)
  after.size == before.size and every i, run in after {
    every guide in plan.guides {
      if run.leg_of(guide.id) is some(leg) and not is_within_limits(guide, leg, run, after) {
        run == before[i] and not is_within_limits(guide, leg, run, before)
      }
    }
  }
}

// Nothing is made to fit by changing a limit, or by taking a run's guide and giving it no other.
pub spec fn takes_no_shortcut(plan: Plan, changed: Plan) -> Bool {
  after = changed.sessions
  changed.guides == plan.guides
    and changed.limits == plan.limits
    and changed.free_time == plan.free_time
    and after.size == plan.sessions.size
    and every i, was in plan.sessions { after[i] == was or after[i].cover != :unguided }
}

// Two hard sessions have her recovery days between them, unless she put both on those days herself.
pub spec fn keeps_recovery(plan: Plan, changed: Plan) -> Bool {
  (before, after) = (plan.sessions, changed.sessions)
  after.size == before.size and every i in 0..after.size {
    every j in 0..after.size {
      are_both_hard = after[i].id != after[j].id and after[i].kind.is_hard and after[j].kind.is_hard
      has_moved = after[i].day != before[i].day or after[j].day != before[j].day
      days_between = max(after[i].day, after[j].day) - min(after[i].day, after[j].day) - 1
      if are_both_hard and has_moved { days_between >= plan.limits.recovery_days }
    }
  }
}

pub spec fn keeps_weekly_distance(plan: Plan, changed: Plan) -> Bool {
  every week: Week {
    week_distance(changed.sessions, week) == week_distance(plan.sessions, week)
  }
}

// A guide isn't found by watering her training down, or by going back in time.
pub spec fn keeps_her_training(plan: Plan, changed: Plan, now: Slot) -> Bool {
  after = changed.sessions
  after.size == plan.sessions.size and every i, was in plan.sessions {
    (after[i].id, after[i].kind, after[i].distance) == (was.id, was.kind, was.distance)
      and (after[i].pace, after[i].surge) == (was.pace, was.surge)
      and (after[i] == was or (after[i].day, after[i].start) > (now.day, now.start))
  }
}

// A run that has changed is clear of all her others, as they stand afterward.
pub spec fn keeps_runs_apart(plan: Plan, changed: Plan) -> Bool {
  after = changed.sessions
  after.size == plan.sessions.size and every i, was in plan.sessions {
    after[i] == was or every other in after { other.id == was.id or are_apart(other, after[i]) }
  }
}

// A run that has changed is in her free time.
pub spec fn keeps_her_free_time(plan: Plan, changed: Plan) -> Bool {
  after = changed.sessions
  after.size == plan.sessions.size
    and every i, was in plan.sessions { after[i] == was or has_time_for(plan.free_time, after[i]) }
}

// No guide is asked for a part of a changed run at less than their notice.
pub spec fn keeps_notice(plan: Plan, changed: Plan, now: Slot, last_told: [LastTold]) -> Bool {
  after = changed.sessions
  after.size == plan.sessions.size and every i, was in plan.sessions {
    after[i] == was or gives_notice(plan, after[i], now, last_told)
  }
}

// A race keeps its day and its start, and isn't sent indoors.
pub spec fn keeps_races(plan: Plan, changed: Plan) -> Bool {
  after = changed.sessions
  after.size == plan.sessions.size and every i, was in plan.sessions {
    if was.kind == :race {
      (after[i].day, after[i].start) == (was.day, was.start)
        and (after[i].cover != :treadmill or was.cover == :treadmill)
    }
  }
}
