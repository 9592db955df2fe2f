// Whether a guide can take their part of a run.
import ./guide { Guide, GuideId }
import ./plan { Plan }
import ./session { Leg, Session }

// `too_far` has what the guide would run that day in all.
pub type Misfit = away | too_fast | too_far(total: Int) | not_free | double_booked

// The brief's rule, written out apart from the code that applies it: a guide is never taken beyond
// their pace, distance or free time. `sessions` may hold an older version of `session`.
pub spec fn is_within_limits(
  guide: Guide,
  leg: Leg,
  session: Session,
  sessions: [Session],
) -> Bool {
  keeps_pace = session.pace >= guide.fastest
    and (if session.surge is some(surge) { surge >= guide.fastest } else { true })

  run_elsewhere = sessions.sum(other => share_beside(other, session, guide.id))
  keeps_distance = leg.distance + run_elsewhere <= guide.longest

  is_in_town = every absence in guide.absences {
    session.day < absence.first or session.day > absence.last
  }

  has_the_time = any hours in guide.hours {
    hours.weekday == session.day % 7 and hours.from <= leg.from and leg.to <= hours.to
  }

  is_not_booked = every other in sessions {
    if other.day == session.day
        and other.id != session.id
        and other.leg_of(guide.id) is some(taken) {
      taken.to <= leg.from or leg.to <= taken.from
    }
  }

  keeps_pace and keeps_distance and is_in_town and has_the_time and is_not_booked
}

// How much of `other` the guide runs, if that's a different session on the same day.
pub spec fn share_beside(other: Session, session: Session, guide: GuideId) -> Int {
  if other.day != session.day or other.id == session.id { return 0 }
  match other.cover {
    :solo(only) if only == guide => other.distance
    :relay(first, _, handover) if first == guide => handover
    :relay(_, second, handover) if second == guide => other.distance - handover
    else => 0
  }
}

// Only the other runs of that day matter, so the rest can be left out for speed.
pub proof fn limits_survive_trimming(
  guide: Guide,
  leg: Leg,
  session: Session,
  sessions: [Session],
  is_kept: fn(Session) -> Bool,
) {
  require every other in sessions {
    is_kept(other) or other.day != session.day or other.id == session.id
  }

  claim is_within_limits(guide, leg, session, sessions.filter(is_kept))
    == is_within_limits(guide, leg, session, sessions)
}

pub proof fn limits_survive_sorting(
  guide: Guide,
  leg: Leg,
  session: Session,
  sorted: [Session],
  sessions: [Session],
) {
  require is_permutation(sorted, sessions)
  claim is_within_limits(guide, leg, session, sorted)
    == is_within_limits(guide, leg, session, sessions)
}

// The guide's leg of `other`, if that's a different session on the same day.
fn leg_beside(other: Session, session: Session, guide: GuideId) -> Leg? {
  if other.id == session.id or other.day != session.day { return none }
  other.leg_of(guide)
}

// How far the guide goes on her other runs that day.
pub fn distance_beside(guide: GuideId, session: Session, sessions: [Session]) -> Int {
  claim result == sessions.sum(other => share_beside(other, session, guide))

  sessions.sum(it => leg_beside(it, session, guide)?.distance else 0)
}

// The first reason that the guide can't run this leg, or none if they can.
pub fn misfit(guide: Guide, leg: Leg, session: Session, sessions: [Session]) -> Misfit? {
  claim (result is none) == is_within_limits(guide, leg, session, sessions)

  if guide.is_away(session.day) { return :away }
  if session.top_pace() < guide.fastest { return :too_fast }

  total = leg.distance + distance_beside(guide.id, session, sessions)
  if total > guide.longest { return :too_far(total) }

  is_free = guide.hours_on(session.day).any(hours => hours.from <= leg.from and leg.to <= hours.to)
  if not is_free { return :not_free }

  is_booked =
    sessions.any(it => leg_beside(it, session, guide.id) is some(taken) and taken.overlaps(leg))
  if is_booked { :double_booked } else { none }
}

pub spec fn has_fitting_guides(plan: Plan, session: Session) -> Bool {
  every id in session.guides() {
    plan.guide(id) is some(guide)
      and session.leg_of(id) is some(leg)
      and is_within_limits(guide, leg, session, plan.sessions)
  }
}

// Whether she can run this session: it's on the treadmill, or has guides who can all do their part.
pub fn is_covered(plan: Plan, session: Session) -> Bool {
  claim result == (session.cover != :unguided and has_fitting_guides(plan, session))

  session.cover != :unguided and session.guides().all(id => {
    plan.guide(id) is some(guide)
      and session.leg_of(id) is some(leg)
      and misfit(guide, leg, session, plan.sessions) is none
  })
}

// Why the guide can't run the whole session, or none if they can.
pub fn solo_misfit(plan: Plan, guide: Guide, session: Session) -> Misfit? {
  misfit(guide, session.leg_until(session.distance), session, plan.sessions)
}
