// Finds the times on one day at which a session could be guided, and by whom.
import ./days { Day, Minute, Slot, minutes_per_day }
import ./fit { misfit, solo_misfit }
import ./guide { Guide }
import ./measures { Distance, kilometer }
import ./plan { Plan }
import ./relay_starts { any_relay_fits, relay_fits, relay_starts, shortest_leg }
import ./session { Session, are_apart }

const start_step = 15

// The session at each usual start on that day when she's free to run it, the nearest to its own
// time first. The usual starts are its own, the quarter hours, and those of the guides' free hours.
pub fn open_times(plan: Plan, session: Session, day: Day, now: Slot) -> List<Session> {
  var starts = Set<Minute>()
  starts.add(session.start)
  for start in 0..minutes_per_day by start_step { starts.add(start) }
  for hours in plan.guides.flat_map(guide => guide.hours_on(day)) { starts.add(hours.from) }
  open_times_among(starts.keys(), plan, session, day, now)
}

// Starts that are equally near stay in their order.
fn open_times_among(
  starts: [Minute],
  plan: Plan,
  session: Session,
  day: Day,
  now: Slot,
) -> List<Session> {
  claim every start in starts {
    timed = session.moved_to(Slot { day, start })
    if may_start(plan, timed, now) { result.has(timed) }
  }

  var found = List<Session>()
  for start in starts {
    moved = session.moved_to(Slot { day, start })
    is_busy = plan.sessions.any(other => other.id != session.id and other.overlaps(moved))
    if not is_busy and not moved.has_begun(now) { found.push(moved) }
  }

  found.sorted_by(it => (it.start - session.start).abs())
}

// It's still to come, and she's on no other run.
spec fn may_start(plan: Plan, session: Session, now: Slot) -> Bool {
  (session.day, session.start) > (now.day, now.start)
    and every other in plan.sessions { other.id == session.id or are_apart(other, session) }
}

// The ways to have the session guided on that day, the nearest to its own time first. Each guide
// who can run it alone is there once. A relay asks more of everyone, so it's there only if it comes
// nearer to the session's time than any of those. Other minutes than the usual starts are tried
// only if those give nothing, and only for a relay.
pub fn placements(plan: Plan, session: Session, day: Day, now: Slot) -> List<Session> {
  // She isn't left without a guide on a day when a relay fits.
  claim every start: Minute {
    timed = session.moved_to(Slot { day, start })
    if may_start(plan, timed, now) and any_relay_fits(plan, plan.guides, timed) {
      not result.is_empty()
    }
  }

  guides = plan.guides.filter(guide => not guide.hours_on(day).is_empty())
  var found = List<Session>()
  for timed in open_times(plan, session, day, now) {
    for guide in guides {
      is_new = found.all(it => it.cover != :solo(guide.id))
      if is_new and solo_misfit(plan, guide, timed) is none {
        found.push(Session { ..timed, cover: :solo(guide.id) })
      }
    }

    if found.is_empty() { found = relays(plan, guides, timed) }
  }

  if found.is_empty() { nearest_relays(plan, session, day, now) } else { found }
}

// The relays at the minute nearest to the session's own time that has any, or the earlier of two.
fn nearest_relays(plan: Plan, session: Session, day: Day, now: Slot) -> List<Session> {
  claim every start: Minute {
    timed = session.moved_to(Slot { day, start })
    if may_start(plan, timed, now) and any_relay_fits(plan, plan.guides, timed) {
      not result.is_empty()
    }
  }

  starts = relay_starts(plan, Session { ..session, day })
  for timed in open_times_among(starts, plan, session, day, now) {
    found = relays(plan, plan.guides, timed)
    if not found.is_empty() { return found }
  }

  []
}

spec fn has_no_partner(plan: Plan, guide: Guide, others: [Guide], session: Session) -> Bool {
  every other in others {
    not relay_fits(plan, guide, other, session) and not relay_fits(plan, other, guide, session)
  }
}

// One relay for each pair of guides who can share the session at its present time.
fn relays(plan: Plan, guides: [Guide], session: Session) -> List<Session> {
  claim if any_relay_fits(plan, guides, session) { not result.is_empty() }

  var found = List<Session>()
  for at, one in guides {
    invariant not found.is_empty()
      or every tried in guides[..at] { has_no_partner(plan, tried, guides, session) }

    for next in at + 1..guides.size {
      invariant not found.is_empty() or has_no_partner(plan, one, guides[..next], session)

      other = guides[next]
      if relay(plan, one, other, session) is some(shared) {
        found.push(shared)
      } else if relay(plan, other, one, session) is some(shared) {
        found.push(shared)
      }
    }
  }

  found
}

// The handover is as near halfway as both guides allow, and at a whole kilometer if it can be.
fn relay(plan: Plan, first: Guide, second: Guide, session: Session) -> Session? {
  claim if relay_fits(plan, first, second, session) { result is not none }

  var handovers = List<Distance>()
  for handover in shortest_leg..=session.distance - shortest_leg {
    // A guide who can't get this far can't get any further.
    if misfit(first, session.leg_until(handover), session, plan.sessions) is not none { break }
    if misfit(second, session.leg_after(handover), session, plan.sessions) is none {
      handovers.push(handover)
    }
  }

  best = try handovers.min_by(it => (it % kilometer != 0, (2 * it - session.distance).abs()))
  Session { ..session, cover: :relay(first.id, second.id, best) }
}
