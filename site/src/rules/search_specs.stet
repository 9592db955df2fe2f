// What her choices have to include. A check that refused everything would keep every promise, so
// these say when it mustn't.
import ./days { Day, Minute, Slot }
import ./offer { Offer }
import ./placing { can_be_guided, is_placement, is_usual_start, may_start, solo_fits }
import ./plan { Plan }
import ./relay_starts { any_relay_fits }
import ./session { Session }

// On that day, a relay fits at some whole minute, or one guide does at a usual start.
pub spec fn has_a_way(plan: Plan, session: Session, day: Day, now: Slot) -> Bool {
  any start: Minute {
    timed = session.moved_to(Slot { day, start })
    fits_alone = is_usual_start(start, plan.guides, session, day)
      and any guide in plan.guides { solo_fits(plan, guide, timed) }
    may_start(plan, timed, now) and (fits_alone or any_relay_fits(plan, plan.guides, timed))
  }
}

// The run could be guided just when it's planned for.
pub spec fn fits_on_time(plan: Plan, session: Session, now: Slot) -> Bool {
  may_start(plan, session, now) and can_be_guided(plan, session)
}

// It's a rest day of the same week, on which the run would have her recovery gap.
pub spec fn may_move_to(plan: Plan, session: Session, day: Day) -> Bool {
  session.kind != :race
    and day != session.day
    and day / 7 == session.day / 7
    and every other in plan.sessions {
      needs_a_gap = other.id != session.id and other.kind.is_hard and session.kind.is_hard
      (other.day - day).abs() > if needs_a_gap { plan.limits.recovery_days } else { 0 }
    }
}

// The offer gives the run a guide or a relay on that day, and changes no other.
pub spec fn guides_on(offer: Offer, day: Day) -> Bool {
  offer.partner is none
    and offer.session.day == day
    and offer.session.cover is :solo(_) | :relay(_, _, _)
}

// She isn't offered the arrangement that she has, which may be the only one that's found.
pub spec fn is_settled(plan: Plan, session: Session, now: Slot) -> Bool {
  is_placement(session, plan, session, session.day, now)
}
