// Why it's enough to check each copy's guides as it's added, and each run's growth by itself.
part of repeat

// A later copy can't spoil an earlier one's guides, since its own check counted both runs.
proof fn one_more_copy(plan: Plan, added: Session, next: Plan) {
  require next.sessions == plan.sessions + [added], next.guides == plan.guides
  require has_fitting_guides(plan, added), every run in plan.sessions { run.id != added.id }
  claim every run in plan.sessions {
    if has_fitting_guides(plan, run) { has_fitting_guides(next, run) }
  }

  prove every at, run in plan.sessions {
    every guide: Guide {
      if run.leg_of(guide.id) is some(leg)
          and is_within_limits(guide, leg, run, plan.sessions)
          and (if added.leg_of(guide.id) is some(taken) {
            is_within_limits(guide, taken, added, plan.sessions)
          }) {
        is_within_limits(guide, leg, run, next.sessions)
      }
    }
  } by {
    if run.day == added.day { later_run_counts_earlier(guide, plan.sessions, at, added) }
  }
}

proof fn later_run_counts_earlier(guide: Guide, runs: [Session], at: Int, added: Session) {
  require 0 <= at < runs.size, runs[at].day == added.day, every run in runs { run.id != added.id }
  claim share_beside(runs[at], added, guide.id)
      + runs.sum(it => share_beside(it, runs[at], guide.id))
    <= runs.sum(it => share_beside(it, added, guide.id))

  sum_le(
    runs.without(at),
    it => share_beside(it, runs[at], guide.id),
    it => share_beside(it, added, guide.id),
  )
}

proof fn a_fuller_day_is_no_easier(plan: Plan, added: Session, next: Plan, run: Session) {
  require next.sessions == plan.sessions + [added], next.guides == plan.guides
  claim if has_fitting_guides(next, run) { has_fitting_guides(plan, run) }
  claim if run.id == added.id and has_fitting_guides(plan, run) { has_fitting_guides(next, run) }
}

proof fn copies_stay_right(
  plan: Plan,
  runs: [Session],
  at: Int,
  before: Plan,
  added: Session,
  next: Plan,
  now: Slot,
) {
  require 0 <= at < runs.size, are_copied(plan, runs[..at], before, now)
  require next == Plan { ..before, sessions: next.sessions },
    next.sessions == before.sessions + [added]
  require every run in before.sessions { run.id != added.id }
  require is_a_week_after(runs[at], added), added.distance == runs[at].distance
  require carries_guides_over(before, runs[at], added, now)
  claim are_copied(plan, runs[..at + 1], next, now)

  one_more_copy(before, added, next)
  prove every run: Session {
    (if has_fitting_guides(next, run) { has_fitting_guides(before, run) })
      and if run.id == added.id and has_fitting_guides(before, run) {
        has_fitting_guides(next, run)
      }
  } by {
    a_fuller_day_is_no_easier(before, added, next, run)
  }
}

proof fn shares_add_up(runs: [Session], longer: [Session], percent: Percent) {
  require longer.size == runs.size
  require every at, was in runs { longer[at].distance * 100 <= was.distance * (100 + percent) }
  claim longer.sum(it => Int(it.distance)) * 100
    <= runs.sum(it => Int(it.distance)) * (100 + percent)

  if runs.size > 0 { shares_add_up(runs[1..], longer[1..], percent) }
}

proof fn growth_is_within_limits(plan: Plan, week: Week, runs: [Session], next: Plan) {
  require runs.size > 0, is_permutation(runs, plan.sessions.filter(it => it.week() == week))
  require every run in plan.sessions { run.day / 7 != week + 1 }
  require only_adds_runs(plan, next, runs.size)
  require every at, was in runs {
    run = next.sessions[plan.sessions.size + at]
    run.day == was.day + 7 and has_grown(was, run.distance, runs, plan.limits)
  }

  claim is_within_her_limits(next, week + 1)

  spec added = next.sessions[plan.sessions.size..]
  spec following = week_of(added[0].day)
  prove next.sessions == plan.sessions + added
  prove every run in runs { run.day / 7 == week }
  prove every run in added { run.day / 7 == following }
  prove week_distance(plan.sessions, week) == runs.sum(it => Int(it.distance))
  prove week_distance(added, week) == 0
  prove week_distance(plan.sessions, following) == 0
  prove week_distance(added, following) == added.sum(it => Int(it.distance))
  shares_add_up(runs, added, plan.limits.weekly_growth)
  prove every run in next.sessions {
    run.day / 7 != following or any was in next.sessions {
      was.day / 7 == week and run.distance - was.distance <= plan.limits.long_run_growth
    }
  }

  steady_week_is_within_limits(next, week, following)
}

proof fn steady_week_is_within_limits(plan: Plan, week: Week, following: Week) {
  require following == week + 1, any run in plan.sessions { run.day / 7 == week }
  require week_distance(plan.sessions, following) * 100
    <= week_distance(plan.sessions, week) * (100 + plan.limits.weekly_growth)
  require every run in plan.sessions {
    run.day / 7 != following or any was in plan.sessions {
      was.day / 7 == week and run.distance - was.distance <= plan.limits.long_run_growth
    }
  }

  claim is_within_her_limits(plan, following)

  spec loads = weekly_loads(plan)
  prove every j in 0..loads.size {
    every i in 0..j { loads[i].week < loads[j].week }
  }

  // The week that's built on is the last with any running, so it's in view and isn't halved.
  prove every at, load in loads {
    if load.week == following { at > 0 and loads[at - 1].week == week }
  }

  prove every at, load in loads {
    if load.week == following and load.base is some(base) {
      loads[at - 1].volume.total <= base.total and loads[at - 1].volume.longest <= base.longest
    }
  }
}
