// A change that the page may suggest, and the check that each one has to pass first.
import ./concerns { are_too_close }
import ./days { Slot, Week }
import ./fit { has_fitting_guides, is_covered }
import ./plan { Plan, week_distance }
import ./session { Session }

// New versions of a session and, in a swap, of the one that it trades days with.
pub data Offer { session: Session, partner: Session? = none }

pub fn Offer.changes(self, session: Session) -> Bool {
  session.id == @session.id or session.id == @partner?.id
}

fn Offer.version_of(self, session: Session) -> Session {
  if session.id == @session.id { return @session }
  if @partner is some(partner) and partner.id == session.id { partner } else { session }
}

pub fn Offer.applied_to(self, plan: Plan) -> Plan {
  Plan { ..copy plan, sessions: plan.sessions.map(it => @version_of(it)) }
}

// Each run that the offer changes is on the treadmill, or has guides who are within their limits.
pub spec fn respects_guides(plan: Plan, offer: Offer) -> Bool {
  after = offer.applied_to(plan)
  every session in after.sessions {
    if offer.changes(session) {
      session.cover != :unguided and has_fitting_guides(after, session)
    }
  }
}

// Two hard sessions have her recovery days between them, unless she put both on those days herself.
pub spec fn keeps_recovery(plan: Plan, offer: Offer) -> Bool {
  (before, after) = (plan.sessions, offer.applied_to(plan).sessions)
  every i in 0..after.size {
    every j in 0..after.size {
      are_both_hard = after[i].id != after[j].id and after[i].kind.is_hard and after[j].kind.is_hard
      has_moved = after[i].day != before[i].day or after[j].day != before[j].day
      days_between = max(after[i].day, after[j].day) - min(after[i].day, after[j].day) - 1
      if are_both_hard and has_moved { days_between >= plan.limits.recovery_days }
    }
  }
}

pub spec fn keeps_weekly_distance(plan: Plan, offer: Offer) -> Bool {
  every week: Week {
    week_distance(offer.applied_to(plan).sessions, week) == week_distance(plan.sessions, week)
  }
}

// A guide isn't found by watering her training down, or by going back in time.
pub spec fn keeps_her_training(plan: Plan, offer: Offer, now: Slot) -> Bool {
  after = offer.applied_to(plan).sessions
  after.size == plan.sessions.size and every i, was in plan.sessions {
    (after[i].kind, after[i].distance) == (was.kind, was.distance)
      and (after[i].pace, after[i].surge) == (was.pace, was.surge)
      and (after[i] == was or (after[i].day, after[i].start) > (now.day, now.start))
  }
}

pub fn Offer.is_safe(self, plan: Plan, now: Slot) -> Bool {
  claim if result { respects_guides(plan, self) }
  claim if result { keeps_recovery(plan, self) }
  claim if result { keeps_weekly_distance(plan, self) }
  claim if result { keeps_her_training(plan, self, now) }

  after = @applied_to(plan)
  plan.sessions.all(was => not @changes(was) or may_become(was, @version_of(was), after, now))
}

fn may_become(was: Session, next: Session, after: Plan, now: Slot) -> Bool {
  is_same_workout = next.kind == was.kind
    and next.distance == was.distance
    and next.pace == was.pace
    and next.surge == was.surge

  is_same_workout
    and next.week() == was.week()
    and not next.has_begun(now)
    and is_covered(after, next)
    and (next.day == was.day or has_recovery(next, after))
}

fn has_recovery(session: Session, plan: Plan) -> Bool {
  plan.sessions.all(it => it.id == session.id or not are_too_close(it, session, plan.limits))
}
