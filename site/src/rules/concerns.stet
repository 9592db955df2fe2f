// What's wrong with a plan. She may do as she likes with her own calendar, so these are things to
// tell her, and never reasons to refuse a change.
import ./days { Day, Week }
import ./fit { Misfit, misfit }
import ./guide { Guide }
import ./load { Load, Volume, weekly_loads }
import ./plan { Limits, Plan }
import ./session { Session }

pub type Concern =
  | no_guide(session: Session)
  | wrong_guide(session: Session, guide: Guide, reason: Misfit)
  | overlap(earlier: Session, later: Session)
  | short_recovery(earlier: Session, later: Session)
  | big_week(load: Load, base: Volume)
  | big_run(load: Load, base: Volume)

pub fn are_too_close(a: Session, b: Session, limits: Limits) -> Bool {
  a.kind.is_hard and b.kind.is_hard and (a.day - b.day).abs() <= limits.recovery_days
}

pub fn concerns_of(plan: Plan) -> List<Concern> {
  about_guides(plan) + about_spacing(plan) + about_growth(plan)
}

fn about_guides(plan: Plan) -> List<Concern> {
  var by_day = Map<Day, List<Session>>()
  for session in in_order(plan) { by_day.get_or_insert(session.day, []).push(session) }

  var found = List<Concern>()
  for _, sessions in by_day {
    for session in sessions {
      if session.cover == :unguided { found.push(:no_guide(session)) }
      for guide in plan.guides {
        leg = session.leg_of(guide.id) else continue
        reason = misfit(guide, leg, session, sessions) else continue
        found.push(:wrong_guide(session, guide, reason))
      }
    }
  }

  found
}

fn about_spacing(plan: Plan) -> List<Concern> {
  sessions = in_order(plan)
  var found = List<Concern>()
  for at, earlier in sessions {
    for later in sessions[at + 1..] {
      // No run lasts a week, and no recovery gap does.
      if later.day - earlier.day >= 7 { break }
      if earlier.overlaps(later) { found.push(:overlap(earlier, later)) }
      if are_too_close(earlier, later, plan.limits) { found.push(:short_recovery(earlier, later)) }
    }
  }

  found
}

fn about_growth(plan: Plan) -> List<Concern> {
  var found = List<Concern>()
  for load in weekly_loads(plan) {
    base = load.base else continue
    if load.is_too_big(plan.limits) { found.push(:big_week(load, base)) }
    if load.has_too_long_a_run(plan.limits) { found.push(:big_run(load, base)) }
  }

  found
}

fn in_order(plan: Plan) -> List<Session> { plan.sessions.sorted_by(it => (it.day, it.start)) }

pub fn Concern.sessions(self) -> List<Session> {
  match self {
    :no_guide(session) | :wrong_guide(session, _, _) => [session]
    :overlap(earlier, later) | :short_recovery(earlier, later) => [earlier, later]
    :big_week(_, _) | :big_run(_, _) => []
  }
}

pub fn Concern.is_in(self, week: Week) -> Bool {
  if self is :big_week(load, _) | :big_run(load, _) { return load.week == week }
  @sessions().any(it => it.week() == week)
}

// Whether it's too late to do anything about it.
pub fn Concern.is_over(self, today: Day) -> Bool {
  if self is :big_week(load, _) | :big_run(load, _) { return load.week < days.week_of(today) }
  @sessions().all(it => it.day < today)
}

// Whether two concerns, from before and after a change, are about the same thing. A run whose guide
// doesn't fit and the same run with no guide are one matter, since neither can go ahead.
pub fn Concern.is_same_matter(self, other: Concern) -> Bool {
  match (self, other) {
    (:no_guide(a) | :wrong_guide(a, _, _), :no_guide(b) | :wrong_guide(b, _, _)) => a.id == b.id
    (:overlap(a, b), :overlap(c, d)) | (:short_recovery(a, b), :short_recovery(c, d)) =>
      (a.id, b.id) == (c.id, d.id) or (a.id, b.id) == (d.id, c.id)
    (:big_week(a, _), :big_week(b, _)) | (:big_run(a, _), :big_run(b, _)) => a.week == b.week
    else => false
  }
}
