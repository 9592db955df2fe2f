// What her choices have to include, since a check that refused everything would keep every promise,
// and what they may be.
import ./days { Day, Minute, Slot, Week }
import ./notice { LastTold }
import ./offer { Offer }
import ./placing { is_placement, is_version_of, may_start }
import ./plan { Plan }
import ./session { Session }
import ./starts { can_be_guided }

// On that day, one guide or a relay fits at some whole minute.
pub spec fn has_a_way(
  plan: Plan,
  session: Session,
  day: Day,
  now: Slot,
  last_told: [LastTold],
) -> Bool {
  opaque
  any start: Minute {
    timed = Session { ..session, day, start }
    may_start(plan, timed, now) and can_be_guided(plan, timed, now, last_told)
  }
}

// The run could be guided just when it's planned for.
pub spec fn fits_on_time(plan: Plan, session: Session, now: Slot, last_told: [LastTold]) -> Bool {
  may_start(plan, session, now) and can_be_guided(plan, session, now, last_told)
}

// It's a rest day of the same week, on which the run would have her recovery gap.
pub spec fn may_move_to(plan: Plan, session: Session, day: Day) -> Bool {
  session.kind != :race
    and day != session.day
    and day / 7 == session.day / 7
    and every other in plan.sessions {
      needs_a_gap = other.id != session.id and other.kind.is_hard and session.kind.is_hard
      (other.day - day).abs() > if needs_a_gap { plan.limits.recovery_days } else { 0 }
    }
}

// The offer gives the run a guide or a relay on that day, and changes no other.
pub spec fn guides_on(offer: Offer, day: Day) -> Bool {
  offer.partner is none
    and offer.session.day == day
    and offer.session.cover is :solo(_) | :relay(_, _, _)
}

// She isn't offered the arrangement that she has, which may be the only one that's found.
pub spec fn is_settled(plan: Plan, session: Session, now: Slot, last_told: [LastTold]) -> Bool {
  is_placement(session, plan, session, session.day, now, last_told)
}

pub spec fn has_no_short_leg(run: Session) -> Bool {
  if run.cover is :relay(_, _, handover) { 10 <= handover <= run.distance - 10 } else { true }
}

// `next` is `was` on the day that `session` leaves. It goes indoors only if it was there already,
// or is an easy run that makes way for a key one.
pub spec fn makes_way(was: Session, next: Session, session: Session) -> Bool {
  may_go_indoors = was.cover == :treadmill or (was.kind == :easy and session.kind != :easy)
  is_version_of(next, was)
    and next.day == session.day
    and has_no_short_leg(next)
    and (next.cover != :treadmill or may_go_indoors)
}

// The run that she asked about stays on its day, moves to a rest day, or trades days with one that
// hasn't begun.
pub spec fn is_choice_for(offer: Offer, plan: Plan, session: Session, now: Slot) -> Bool {
  day = offer.session.day
  is_version_of(offer.session, session)
    and day / 7 == session.day / 7
    and has_no_short_leg(offer.session)
    and if offer.partner is some(partner) {
      day != session.day and any was in plan.sessions {
        was.day == day
          and (was.day, was.start) > (now.day, now.start)
          and makes_way(was, partner, session)
      }
    } else {
      day == session.day or every other in plan.sessions { other.day != day }
    }
}

// The runs that she's shown are in the plan afterward, and the rest are as they were.
pub spec fn does_what_it_shows(offer: Offer, plan: Plan, changed: Plan) -> Bool {
  after = changed.sessions
  after.has(offer.session)
    and (if offer.partner is some(partner) { after.has(partner) } else { true })
    and every was in plan.sessions {
      was.id == offer.session.id or was.id == offer.partner?.id or after.has(was)
    }
}

// "Fit all guides" changes only that week's coming runs, and sends no key session indoors.
pub spec fn stays_in_bounds(plan: Plan, changed: Plan, week: Week, now: Slot) -> Bool {
  after = changed.sessions
  after.size == plan.sessions.size and every i, was in plan.sessions {
    if after[i] != was {
      was.day / 7 == week
        and after[i].day / 7 == week
        and (was.day, was.start) > (now.day, now.start)
        and (after[i].cover != :treadmill or was.cover == :treadmill or was.kind == :easy)
    }
  }
}
