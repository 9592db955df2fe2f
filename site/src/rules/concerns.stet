// What's wrong with a plan. She may do as she likes with her own calendar, so these are things to
// tell her, and never reasons to refuse a change.
import ./concern_specs {
  is_true_of_runs, is_true_of_weeks, lists_clashes, lists_growth, lists_guide_problems,
  lists_time_problem,
}
import ./days { Day, Slot, Week }
import ./fit { Misfit, is_within_limits, limits_survive_sorting, limits_survive_trimming, misfit }
import ./free_time { Conflict, FreeTime }
import ./guide { Guide }
import ./load { Load, Volume, weekly_loads }
import ./plan { Limits, Plan }
import ./session { Leg, Session, is_finished }

pub type Concern =
  | no_guide(session: Session)
  | wrong_guide(session: Session, guide: Guide, reason: Misfit)
  | no_time(session: Session, reason: Conflict)
  | overlap(earlier: Session, later: Session)
  | short_recovery(earlier: Session, later: Session)
  | big_week(load: Load, base: Volume)
  | big_run(load: Load, base: Volume)

pub fn are_too_close(a: Session, b: Session, limits: Limits) -> Bool {
  a.kind.is_hard and b.kind.is_hard and (a.day - b.day).abs() <= limits.recovery_days
}

pub fn concerns_of(plan: Plan) -> List<Concern> {
  // Every broken rule is listed.
  claim every run in plan.sessions { lists_guide_problems(result, plan, run) }
  claim every run in plan.sessions { lists_time_problem(result, plan, run) }
  claim every a in plan.sessions {
    every b in plan.sessions { a.id == b.id or lists_clashes(result, a, b, plan.limits) }
  }

  claim every load in weekly_loads(plan) { lists_growth(result, load, plan.limits) }

  // None is a false alarm.
  claim every concern in result {
    is_true_of_runs(concern, plan) or is_true_of_weeks(concern, weekly_loads(plan), plan.limits)
  }

  about_guides(plan) + about_her_time(plan) + about_spacing(plan) + about_growth(plan)
}

fn about_guides(plan: Plan) -> List<Concern> {
  claim every run in plan.sessions { lists_guide_problems(result, plan, run) }
  claim every concern in result { is_true_of_runs(concern, plan) }

  ordered = in_order(plan)
  var by_day = Map<Day, List<Session>>()
  for at, session in ordered {
    invariant every run in ordered[..at] { by_day.has(run.day) }
    invariant every day, sessions in by_day {
      sessions == ordered[..at].filter(it => it.day == day)
    }

    by_day.get_or_insert(session.day, []).push(session)
  }

  var found = List<Concern>()
  for _, sessions in by_day {
    invariant every run in plan.sessions {
      _rest.has(run.day) or lists_guide_problems(found, plan, run)
    }

    spec known = found
    for at, session in sessions {
      invariant every concern in found { is_true_of_runs(concern, plan) }
      invariant every concern in known { found.has(concern) }
      invariant every run in sessions[..at] { lists_guide_problems(found, plan, run) }

      found.append(about_guides_of(plan, session, sessions))
    }
  }

  found
}

fn about_guides_of(plan: Plan, session: Session, that_day: [Session]) -> List<Concern> {
  proved require plan.sessions.has(session)
  proved require that_day == in_order(plan).filter(it => it.day == session.day)
  claim lists_guide_problems(result, plan, session)
  claim every concern in result { is_true_of_runs(concern, plan) }

  if session.cover == :unguided { return [:no_guide(session)] }

  // The day's runs give the same answer as the whole plan would.
  prove every guide: Guide {
    every leg: Leg {
      is_within_limits(guide, leg, session, that_day)
        == is_within_limits(guide, leg, session, plan.sessions)
    }
  } by {
    limits_survive_sorting(guide, leg, session, in_order(plan), plan.sessions)
    limits_survive_trimming(guide, leg, session, in_order(plan), it => it.day == session.day)
  }

  plan.guides.filter_map(guide => {
    reason = try misfit(guide, try session.leg_of(guide.id), session, that_day)
    some(Concern.wrong_guide(session, guide, reason))
  })
}

fn about_her_time(plan: Plan) -> List<Concern> {
  claim every run in plan.sessions { lists_time_problem(result, plan, run) }
  claim every concern in result { is_true_of_runs(concern, plan) }

  if plan.free_time == FreeTime {} { return [] }
  in_order(plan).filter_map(run => some(Concern.no_time(run, try plan.free_time.conflict(run))))
}

fn about_spacing(plan: Plan) -> List<Concern> {
  claim every a in plan.sessions {
    every b in plan.sessions { a.id == b.id or lists_clashes(result, a, b, plan.limits) }
  }

  claim every concern in result { is_true_of_runs(concern, plan) }

  sessions = in_order(plan)
  var found = List<Concern>()
  for at, earlier in sessions {
    invariant every concern in found { is_true_of_runs(concern, plan) }
    invariant every i in 0..at {
      every j in i + 1..sessions.size {
        lists_clashes(found, sessions[i], sessions[j], plan.limits)
      }
    }

    spec known = found
    for next in at + 1..sessions.size {
      invariant every concern in known { found.has(concern) }
      invariant every j in at + 1..next { lists_clashes(found, earlier, sessions[j], plan.limits) }

      later = sessions[next]

      // No run lasts a week, and no recovery gap does.
      if later.day - earlier.day >= 7 { break }
      if earlier.overlaps(later) { found.push(:overlap(earlier, later)) }
      if are_too_close(earlier, later, plan.limits) { found.push(:short_recovery(earlier, later)) }
    }
  }

  found
}

fn about_growth(plan: Plan) -> List<Concern> {
  claim every load in weekly_loads(plan) { lists_growth(result, load, plan.limits) }
  claim every concern in result { is_true_of_weeks(concern, weekly_loads(plan), plan.limits) }

  var found = List<Concern>()
  for load in weekly_loads(plan) {
    base = load.base else continue
    if load.is_too_big(plan.limits) { found.push(:big_week(load, base)) }
    if load.has_too_long_a_run(plan.limits) { found.push(:big_run(load, base)) }
  }

  found
}

fn in_order(plan: Plan) -> List<Session> { plan.sessions.sorted_by(it => (it.day, it.start)) }

pub fn Concern.sessions(self) -> List<Session> {
  match self {
    :no_guide(session) | :wrong_guide(session, _, _) | :no_time(session, _) => [session]
    :overlap(earlier, later) | :short_recovery(earlier, later) => [earlier, later]
    :big_week(_, _) | :big_run(_, _) => []
  }
}

pub fn Concern.is_in(self, week: Week) -> Bool {
  if self is :big_week(load, _) | :big_run(load, _) { return load.week == week }
  @sessions().any(it => it.week() == week)
}

// Whether it's too late to do anything about it.
pub fn Concern.is_over(self, now: Slot) -> Bool {
  claim result == match self {
    :no_guide(run) => run.day < now.day
    :wrong_guide(run, _, _) => run.day < now.day or is_finished(run, now)
    :no_time(run, _) => is_finished(run, now)
    :overlap(a, b) | :short_recovery(a, b) => max(a.day, b.day) < now.day
    :big_week(load, _) | :big_run(load, _) => load.week * 7 + 6 < now.day
  }

  if self is :big_week(load, _) | :big_run(load, _) { return load.week < days.week_of(now.day) }
  if self is :no_time(run, _) { return run.has_ended(now) }
  if self is :wrong_guide(run, _, _) and run.has_ended(now) { return true }
  @sessions().all(it => it.day < now.day)
}

// Whether two concerns, from before and after a change, are about the same thing. A run whose guide
// doesn't fit and the same run with no guide are one matter, since neither can go ahead.
pub fn Concern.is_same_matter(self, other: Concern) -> Bool {
  match (self, other) {
    (:no_guide(a) | :wrong_guide(a, _, _), :no_guide(b) | :wrong_guide(b, _, _)) => a.id == b.id
    (:no_time(a, _), :no_time(b, _)) => a.id == b.id
    (:overlap(a, b), :overlap(c, d)) | (:short_recovery(a, b), :short_recovery(c, d)) =>
      (a.id, b.id) == (c.id, d.id) or (a.id, b.id) == (d.id, c.id)
    (:big_week(a, _), :big_week(b, _)) | (:big_run(a, _), :big_run(b, _)) => a.week == b.week
    else => false
  }
}
