// A change that the page may suggest, and the check that each one has to pass first.
import ./concerns { are_too_close }
import ./days { Slot }
import ./fit { has_fitting_guides, is_covered, is_within_limits, share_beside }
import ./guide { Guide }
import ./notice { LastTold, can_ask_guides }
import ./plan { Plan, has_sound_ids }
import ./promises { keeps_every_promise, keeps_her_training, keeps_notice, overtaxes_no_guide }
import ./session { Leg, Session }

part proofs/offer

// New versions of a session and, in a swap, of the one that it trades days with.
pub data Offer { session: Session, partner: Session? = none }

pub fn Offer.changes(self, session: Session) -> Bool {
  session.id == @session.id or session.id == @partner?.id
}

fn Offer.version_of(self, session: Session) -> Session {
  if session.id == @session.id { return @session }
  if @partner is some(partner) and partner.id == session.id { partner } else { session }
}

pub fn Offer.applied_to(self, plan: Plan) -> Plan {
  Plan { ..copy plan, sessions: plan.sessions.map(it => @version_of(it)) }
}

// Each run that the offer changes is on the treadmill, or has guides who are within their limits.
pub spec fn respects_guides(plan: Plan, offer: Offer) -> Bool {
  after = offer.applied_to(plan)
  every session in after.sessions {
    if offer.changes(session) {
      session.cover != :unguided and has_fitting_guides(after, session)
    }
  }
}

pub fn Offer.is_safe(self, plan: Plan, now: Slot, last_told: [LastTold]) -> Bool {
  claim if result { respects_guides(plan, self) }
  claim if result { keeps_every_promise(plan, @applied_to(plan), now, last_told) } by {
    if has_sound_ids(plan) { other_runs_still_fit(plan, self) }
  }

  after = @applied_to(plan)
  plan.sessions.all(
    was => not @changes(was) or may_become(was, @version_of(was), after, now, last_told)
  )
}

// The plan after she takes it, or none if it has lapsed since it was listed.
pub fn Offer.taken(self, plan: Plan, now: Slot, last_told: [LastTold]) -> Plan? {
  claim if result is some(next) {
    next == @applied_to(plan)
      and keeps_her_training(plan, next, now)
      and keeps_notice(plan, next, now, last_told)
  }

  // A run that has begun isn't swapped away. Any other choice that's still safe is taken.
  claim (result is none)
    == (not @is_safe(plan, now, last_told) or any was in plan.sessions {
      was.id == @partner?.id and (was.day, was.start) <= (now.day, now.start)
    })

  has_partner_begun = plan.sessions.any(it => it.id == @partner?.id and it.has_begun(now))
  if has_partner_begun or not @is_safe(plan, now, last_told) { none } else { @applied_to(plan) }
}

fn may_become(was: Session, next: Session, after: Plan, now: Slot, last_told: [LastTold]) -> Bool {
  is_same_workout = next.kind == was.kind
    and next.distance == was.distance
    and next.pace == was.pace
    and next.surge == was.surge

  is_same_workout
    and next.week() == was.week()
    and not next.has_begun(now)
    and after.free_time.allows(next)
    and is_covered(after, next)
    and can_ask_guides(after, next, now, last_told)
    and (next.day == was.day or has_recovery(next, after))
    and after.sessions.all(it => it.id == next.id or not it.overlaps(next))
    and (was.kind != :race or (next.slot() == was.slot() and next.cover != :treadmill))
}

fn has_recovery(session: Session, plan: Plan) -> Bool {
  plan.sessions.all(it => it.id == session.id or not are_too_close(it, session, plan.limits))
}
