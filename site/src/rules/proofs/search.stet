// Why a way that's found on a trimmed plan holds on the whole one, and gets through the check.
part of search

spec fn are_alike_for(
  timed: Session,
  trimmed: Plan,
  plan: Plan,
  now: Slot,
  last_told: [LastTold],
) -> Bool {
  may_start(trimmed, timed, now) == may_start(plan, timed, now)
    and is_guided(trimmed, timed, now, last_told) == is_guided(plan, timed, now, last_told)
    and any_relay_fits(trimmed, plan.guides, timed, now, last_told)
      == any_relay_fits(plan, plan.guides, timed, now, last_told)
    and every guide in plan.guides {
      solo_fits(trimmed, guide, timed, now, last_told)
        == solo_fits(plan, guide, timed, now, last_told)
    }
}

proof fn trimming_changes_nothing(
  timed: Session,
  trimmed: Plan,
  plan: Plan,
  session: Session,
  now: Slot,
  last_told: [LastTold],
) {
  require timed.id == session.id, trimmed.guides == plan.guides, trimmed.free_time == plan.free_time
  require trimmed.sessions
    == plan.sessions.filter(it => (it.day - timed.day).abs() <= most_days_running and it != session)
  claim are_alike_for(timed, trimmed, plan, now, last_told)

  // The runs that were trimmed away are too far off to overlap it.
  prove every other in plan.sessions {
    (other.day - timed.day).abs() <= most_days_running or are_apart(other, timed)
  }

  prove every guide: Guide {
    every leg: Leg {
      is_within_limits(guide, leg, timed, trimmed.sessions)
        == is_within_limits(guide, leg, timed, plan.sessions)
    }
  } by {
    limits_survive_trimming(
      guide,
      leg,
      timed,
      plan.sessions,
      it => (it.day - timed.day).abs() <= most_days_running and it != session,
    )
  }
}

// It changes just the one run, to a way of guiding it on a day and at a time that it may have.
spec fn is_good(
  offer: Offer,
  plan: Plan,
  session: Session,
  now: Slot,
  last_told: [LastTold],
) -> Bool {
  opaque
  way = offer.session
  offer.partner is none
    and is_placement(way, plan, session, way.day, now, last_told)
    and (way.day == session.day or may_move_to(plan, session, way.day))
    and (session.kind != :race or way.start == session.start)
}

proof fn good_offers_pass(
  offer: Offer,
  plan: Plan,
  session: Session,
  now: Slot,
  last_told: [LastTold],
) {
  require has_sound_ids(plan),
    plan.sessions.has(session),
    is_good(offer, plan, session, now, last_told)
  claim offer.is_safe(plan, now, last_told)

  spec way = offer.session
  spec after = offer.applied_to(plan)
  prove every was in plan.sessions { was.id != session.id or was == session }
  prove every guide in plan.guides { after.guide(guide.id) == guide }
  prove every guide in plan.guides {
    after.sessions.sum(it => share_beside(it, way, guide.id))
      == plan.sessions.sum(it => share_beside(it, way, guide.id))
  }

  prove every guide in plan.guides {
    every leg: Leg {
      if is_within_limits(guide, leg, way, plan.sessions) {
        is_within_limits(guide, leg, way, after.sessions)
      }
    }
  }

  prove is_covered(after, way)
}
