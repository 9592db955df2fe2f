// Finds the times on one day at which a session could be guided, and by whom.
import ./days { Day, Minute, Slot, minutes_per_day }
import ./fit { misfit }
import ./free_time { has_time_for }
import ./guide { Guide, GuideId, Hours }
import ./measures { Distance, kilometer }
import ./notice { LastTold, can_ask }
import ./plan { Plan }
import ./session { Leg, Session, are_apart }
import ./starts {
  any_relay_fits, can_be_guided, can_take, guided_starts, relay_fits, shortest_leg, solo_fits,
}

const start_step = 15

// Nothing but its day, its start and its cover may differ.
pub spec fn is_version_of(way: Session, session: Session) -> Bool {
  (way.id, way.kind, way.distance) == (session.id, session.kind, session.distance)
    and (way.pace, way.surge) == (session.pace, session.surge)
    and way.meeting_place == session.meeting_place
}

// It has a guide or two, who are within their limits and have their notice, and each leg of a relay
// is at least 1 km.
pub spec fn is_guided(plan: Plan, way: Session, now: Slot, last_told: [LastTold]) -> Bool {
  match way.cover {
    :solo(only) => can_run(plan, only, way.leg_until(way.distance), way, now, last_told)
    :relay(first, second, handover) => 10 <= handover <= way.distance - 10
      and can_run(plan, first, way.leg_until(handover), way, now, last_told)
      and can_run(plan, second, way.leg_after(handover), way, now, last_told)
    else => false
  }
}

spec fn can_run(
  plan: Plan,
  id: GuideId,
  leg: Leg,
  way: Session,
  now: Slot,
  last_told: [LastTold],
) -> Bool {
  any guide in plan.guides {
    guide.id == id and can_take(plan, guide, leg, way, now, last_told)
  }
}

spec fn is_guided_version(
  way: Session,
  plan: Plan,
  timed: Session,
  now: Slot,
  last_told: [LastTold],
) -> Bool {
  is_version_of(way, timed) and way.slot() == timed.slot() and is_guided(plan, way, now, last_told)
}

pub spec fn is_placement(
  way: Session,
  plan: Plan,
  session: Session,
  day: Day,
  now: Slot,
  last_told: [LastTold],
) -> Bool {
  is_version_of(way, session)
    and way.day == day
    and may_start(plan, way, now)
    and is_guided(plan, way, now, last_told)
}

pub spec fn is_usual_start(start: Minute, plan: Plan, session: Session, day: Day) -> Bool {
  start == session.start
    or start % 15 == 0
    or begins_hours(start, plan.free_time.hours, day)
    or any guide in plan.guides {
      not guide.is_away(day) and begins_hours(start, guide.hours, day)
    }
}

spec fn begins_hours(start: Minute, weekly: [Hours], day: Day) -> Bool {
  any hours in weekly { hours.weekday == day % 7 and hours.from == start }
}

// The session at each usual start on that day when she's free to run it, the nearest to its own
// time first. The usual starts are its own, the quarter hours, and those of anyone's free hours.
pub fn open_times(plan: Plan, session: Session, day: Day, now: Slot) -> List<Session> {
  claim every start: Minute {
    timed = session.moved_to(Slot { day, start })
    if is_usual_start(start, plan, session, day) and may_start(plan, timed, now) {
      result.has(timed)
    }
  }

  claim every timed in result {
    timed == Session { ..session, day, start: timed.start } and may_start(plan, timed, now)
  }

  claim every timed in result {
    (result[0].start - session.start).abs() <= (timed.start - session.start).abs()
  }

  var starts = Set<Minute>()
  starts.add(session.start)
  for start in 0..minutes_per_day by start_step {
    invariant starts.has(session.start) and every earlier: Minute {
      if earlier < start and earlier % 15 == 0 { starts.has(earlier) }
    }

    starts.add(start)
  }

  free_hours = plan.guides.flat_map(guide => guide.hours_on(day)) + plan.free_time.hours_on(day)
  for hours in free_hours { starts.add(hours.from) }

  prove starts.has(session.start)
  prove every hours in free_hours { starts.has(hours.from) }
  prove every guide in plan.guides {
    every hours in guide.hours {
      if not guide.is_away(day) and hours.weekday == day % 7 {
        guide.hours_on(day).has(hours) and free_hours.has(hours) and starts.has(hours.from)
      }
    }
  }

  prove every start: Minute {
    if start % 15 == 0 { starts.has(start) }
  }

  prove every start: Minute {
    if is_usual_start(start, plan, session, day) { starts.has(start) }
  }

  open_times_among(starts.keys(), plan, session, day, now)
}

// The same at every whole minute, with the earlier of two that are as near first.
pub fn open_minutes(plan: Plan, session: Session, day: Day, now: Slot) -> List<Session> {
  open_times_among(List.filled_by(minutes_per_day, start => start), plan, session, day, now)
}

// Starts that are equally near stay in their order.
fn open_times_among(
  starts: [Minute],
  plan: Plan,
  session: Session,
  day: Day,
  now: Slot,
) -> List<Session> {
  claim every start in starts {
    timed = session.moved_to(Slot { day, start })
    if may_start(plan, timed, now) { result.has(timed) }
  }

  claim every timed in result {
    timed == Session { ..session, day, start: timed.start } and may_start(plan, timed, now)
  }

  claim every timed in result {
    (result[0].start - session.start).abs() <= (timed.start - session.start).abs()
  }

  var found = List<Session>()
  for start in starts {
    moved = session.moved_to(Slot { day, start })
    is_busy = not plan.free_time.allows(moved)
      or plan.sessions.any(other => other.id != session.id and other.overlaps(moved))
    if not is_busy and not moved.has_begun(now) { found.push(moved) }
  }

  found.sorted_by(it => (it.start - session.start).abs())
}

// It's still to come and in her free time, and she's on no other run.
pub spec fn may_start(plan: Plan, session: Session, now: Slot) -> Bool {
  (session.day, session.start) > (now.day, now.start)
    and has_time_for(plan.free_time, session)
    and every other in plan.sessions { other.id == session.id or are_apart(other, session) }
}

// The ways to have the session guided on that day, the nearest to its own time first. Each guide
// who can run it alone is there once. A relay asks more of everyone, so it's there only if it comes
// nearer to the session's time than any of those. Other minutes than the usual starts are tried
// only if those give nothing.
pub fn placements(
  plan: Plan,
  session: Session,
  day: Day,
  now: Slot,
  last_told: [LastTold],
) -> List<Session> {
  // She isn't left without a guide on a day when one fits, or a relay does.
  claim every start: Minute {
    timed = Session { ..session, day, start }
    if may_start(plan, timed, now) and can_be_guided(plan, timed, now, last_told) {
      not result.is_empty()
    }
  }

  // Each guide who could run it alone at a usual start is there.
  claim every start: Minute {
    timed = session.moved_to(Slot { day, start })
    every guide in plan.guides {
      if is_usual_start(start, plan, session, day)
          and may_start(plan, timed, now)
          and solo_fits(plan, guide, timed, now, last_told) {
        any way in result { way.cover == :solo(guide.id) }
      }
    }
  }

  // A race can't move, so its own start mustn't be passed over.
  claim if may_start(plan, Session { ..session, day }, now)
      and can_be_guided(plan, Session { ..session, day }, now, last_told) {
    any way in result { way.start == session.start }
  }

  claim every way in result { is_placement(way, plan, session, day, now, last_told) }

  // Trying every pair of guides at every handover is slow, so it's done for one start at most.
  tested claim relays.calls.size <= 1

  guides = plan.guides.filter(guide => not guide.hours_on(day).is_empty())
  var found = List<Session>()
  starts = guided_starts(plan, Session { ..session, day }, now, last_told)
  times = open_times(plan, session, day, now)
  for at, timed in times {
    invariant at > 0 or found.is_empty()
    invariant if at > 0 and can_be_guided(plan, times[0], now, last_told) {
      any way in found { way.start == times[0].start }
    }

    invariant every tried in times[..at] {
      every guide in plan.guides {
        if solo_fits(plan, guide, tried, now, last_told) {
          any way in found { way.cover == :solo(guide.id) }
        }
      }
    }

    if starts.has(timed.start) { add_ways(edit found, plan, guides, timed, now, last_told) }
    prove if at == 0 and can_be_guided(plan, timed, now, last_told) {
      found.size > 0 and found[0].start == timed.start
    }
  }

  if found.is_empty() {
    nearest_ways(starts, plan, guides, session, day, now, last_told)
  } else {
    found
  }
}

fn can_suggest(
  plan: Plan,
  guide: Guide,
  leg: Leg,
  run: Session,
  now: Slot,
  last_told: [LastTold],
) -> Bool {
  claim result == can_take(plan, guide, leg, run, now, last_told)

  misfit(guide, leg, run, plan.sessions) is none and can_ask(guide, leg, run, now, last_told)
}

// Adds the ways that are new at this start. `guides` are those who have any free hours that day.
fn add_ways(
  edit found: List<Session>,
  plan: Plan,
  guides: [Guide],
  timed: Session,
  now: Slot,
  last_told: [LastTold],
) {
  proved require guides == plan.guides.filter(guide => not guide.hours_on(timed.day).is_empty())
  claim every way in old found { found.has(way) }
  claim every way in found {
    (old found).has(way) or is_guided_version(way, plan, timed, now, last_told)
  }

  claim if can_be_guided(plan, timed, now, last_told) { not found.is_empty() }
  claim every guide in plan.guides {
    if solo_fits(plan, guide, timed, now, last_told) {
      any way in found { way.cover == :solo(guide.id) }
    }
  }

  for at, guide in guides {
    invariant every way in found {
      (old found).has(way) or is_guided_version(way, plan, timed, now, last_told)
    }

    invariant every tried in guides[..at] {
      if solo_fits(plan, tried, timed, now, last_told) {
        any way in found { way.cover == :solo(tried.id) }
      }
    }

    is_new = found.all(it => it.cover != :solo(guide.id))
    if is_new and can_suggest(plan, guide, timed.leg_until(timed.distance), timed, now, last_told) {
      found.push(Session { ..timed, cover: :solo(guide.id) })
    }
  }

  prove if any_relay_fits(plan, plan.guides, timed, now, last_told) {
    any_relay_fits(plan, guides, timed, now, last_told)
  }

  if found.is_empty() { found = relays(plan, guides, timed, now, last_told) }
}

// The ways at the start nearest to the session's own time that has any, or the earlier of two.
fn nearest_ways(
  starts: [Minute],
  plan: Plan,
  guides: [Guide],
  session: Session,
  day: Day,
  now: Slot,
  last_told: [LastTold],
) -> List<Session> {
  proved require guides == plan.guides.filter(guide => not guide.hours_on(day).is_empty())
  claim every start in starts {
    timed = Session { ..session, day, start }
    if may_start(plan, timed, now) and can_be_guided(plan, timed, now, last_told) {
      not result.is_empty()
    }
  }

  claim every way in result { is_placement(way, plan, session, day, now, last_told) }

  times = open_times_among(starts, plan, session, day, now)
  for at, timed in times {
    invariant every tried in times[..at] { not can_be_guided(plan, tried, now, last_told) }

    var found = List<Session>()
    add_ways(edit found, plan, guides, timed, now, last_told)
    if not found.is_empty() { return found }
  }

  []
}

spec fn has_no_partner(
  plan: Plan,
  guide: Guide,
  others: [Guide],
  session: Session,
  now: Slot,
  last_told: [LastTold],
) -> Bool {
  every other in others {
    not relay_fits(plan, guide, other, session, now, last_told)
      and not relay_fits(plan, other, guide, session, now, last_told)
  }
}

// One relay for each pair of guides who can share the session at its present time.
fn relays(
  plan: Plan,
  guides: [Guide],
  session: Session,
  now: Slot,
  last_told: [LastTold],
) -> List<Session> {
  proved require every guide in guides { plan.guides.has(guide) }
  claim if any_relay_fits(plan, guides, session, now, last_told) { not result.is_empty() }
  claim every way in result { is_guided_version(way, plan, session, now, last_told) }

  var found = List<Session>()
  for at, one in guides {
    invariant not found.is_empty() or every tried in guides[..at] {
      has_no_partner(plan, tried, guides, session, now, last_told)
    }

    for next in at + 1..guides.size {
      invariant not found.is_empty()
        or has_no_partner(plan, one, guides[..next], session, now, last_told)

      other = guides[next]
      if relay(plan, one, other, session, now, last_told) is some(shared) {
        found.push(shared)
      } else if relay(plan, other, one, session, now, last_told) is some(shared) {
        found.push(shared)
      }
    }
  }

  found
}

// The handover is as near halfway as both guides allow, and at a whole kilometer if it can be.
fn relay(
  plan: Plan,
  first: Guide,
  second: Guide,
  session: Session,
  now: Slot,
  last_told: [LastTold],
) -> Session? {
  proved require plan.guides.has(first) and plan.guides.has(second)
  claim if relay_fits(plan, first, second, session, now, last_told) { result is not none }
  claim if result is some(way) { is_guided_version(way, plan, session, now, last_told) }

  var handovers = List<Distance>()
  for handover in shortest_leg..=session.distance - shortest_leg {
    invariant every tried in 10..handover {
      if can_take(plan, second, session.leg_after(tried), session, now, last_told) {
        not handovers.is_empty()
      }
    }

    // A guide who can't get this far can't get any further.
    if not can_suggest(plan, first, session.leg_until(handover), session, now, last_told) { break }

    if can_suggest(plan, second, session.leg_after(handover), session, now, last_told) {
      handovers.push(handover)
    }
  }

  best = try handovers.min_by(it => (it % kilometer != 0, (2 * it - session.distance).abs()))
  Session { ..session, cover: :relay(first.id, second.id, best) }
}
