// Works out when a guided run could start, from the guides' hours, notice and distances. Trying
// every handover at every minute of the day would keep her waiting.
import ./days { Minute, Slot, minutes_per_day }
import ./fit { distance_beside, is_within_limits }
import ./guide { Guide, GuideId }
import ./measures { distance_at_least, distance_at_most, kilometer }
import ./notice { LastTold, Span, has_notice, spans_to_ask }
import ./plan { Plan }
import ./session { Leg, Session }

// Nobody is asked to come out for less.
pub const shortest_leg = kilometer

// The guide could be suggested for this part of the run.
pub spec fn can_take(
  plan: Plan,
  guide: Guide,
  leg: Leg,
  run: Session,
  now: Slot,
  last_told: [LastTold],
) -> Bool {
  is_within_limits(guide, leg, run, plan.sessions) and has_notice(guide, leg, run, now, last_told)
}

// Two guides can each run at least a kilometer of the session, at its present time.
pub spec fn relay_fits(
  plan: Plan,
  first: Guide,
  second: Guide,
  session: Session,
  now: Slot,
  last_told: [LastTold],
) -> Bool {
  first.id != second.id and any handover in 10..=session.distance - 10 {
    can_take(plan, first, session.leg_until(handover), session, now, last_told)
      and can_take(plan, second, session.leg_after(handover), session, now, last_told)
  }
}

pub spec fn any_relay_fits(
  plan: Plan,
  guides: [Guide],
  session: Session,
  now: Slot,
  last_told: [LastTold],
) -> Bool {
  any first in guides {
    any second in guides { relay_fits(plan, first, second, session, now, last_told) }
  }
}

pub spec fn solo_fits(
  plan: Plan,
  guide: Guide,
  timed: Session,
  now: Slot,
  last_told: [LastTold],
) -> Bool {
  can_take(plan, guide, timed.leg_until(timed.distance), timed, now, last_told)
}

pub spec fn can_be_guided(plan: Plan, timed: Session, now: Slot, last_told: [LastTold]) -> Bool {
  opaque
  any_relay_fits(plan, plan.guides, timed, now, last_told)
    or any guide in plan.guides { solo_fits(plan, guide, timed, now, last_told) }
}

// Some free hours that a guide who's fast enough can be asked for, and how far they can still run
// that day.
data Opening { guide: GuideId, hours: Span, spare: Int }

spec fn Opening.holds(self, leg: Leg) -> Bool {
  @hours.from <= leg.from and leg.to <= @hours.to and leg.distance <= @spare
}

// Whether the guide could run all of it from then.
fn Opening.can_start(self, session: Session, start: Minute) -> Bool {
  session.distance <= @spare and @hours.from <= start and start + session.minutes() <= @hours.to
}

spec fn can_share(first: Opening, second: Opening, session: Session) -> Bool {
  first.guide != second.guide and any handover in 10..=session.distance - 10 {
    first.holds(session.leg_until(handover)) and second.holds(session.leg_after(handover))
  }
}

// The hours of a first and a second guide, whose distances allow a handover anywhere from `nearest`
// to `furthest`.
data Pairing { first: Span, second: Span, nearest: Int, furthest: Int }

// The minutes of the session's day at which one guide or two could run it, the earliest first.
pub fn guided_starts(
  plan: Plan,
  session: Session,
  now: Slot,
  last_told: [LastTold],
) -> List<Minute> {
  claim every start: Minute {
    if can_be_guided(plan, Session { ..session, start }, now, last_told) { result.has(start) }
  }

  openings = plan.guides.flat_map(guide => openings_of(plan, guide, session, now, last_told))
  pairings = pairings_of(openings, session)

  prove every start: Minute {
    if any_relay_fits(plan, plan.guides, Session { ..session, start }, now, last_told) {
      any first in openings {
        any second in openings { can_share(first, second, Session { ..session, start }) }
      }
    }
  }

  prove every start: Minute {
    every guide in plan.guides {
      if solo_fits(plan, guide, Session { ..session, start }, now, last_told) {
        any opening in openings { opening.can_start(session, start) }
      }
    }
  }

  var starts = List<Minute>()
  for start in 0..minutes_per_day {
    invariant every earlier: Minute {
      if earlier < start
          and can_be_guided(plan, Session { ..session, start: earlier }, now, last_told) {
        starts.has(earlier)
      }
    }

    fits_one = openings.any(it => it.can_start(session, start))
    if fits_one or pairings.any(it => it.can_start(session, start)) { starts.push(start) }
  }

  starts
}

fn openings_of(
  plan: Plan,
  guide: Guide,
  session: Session,
  now: Slot,
  last_told: [LastTold],
) -> List<Opening> {
  claim every start: Minute {
    every leg: Leg {
      if can_take(plan, guide, leg, Session { ..session, start }, now, last_told) {
        any opening in result { opening.guide == guide.id and opening.holds(leg) }
      }
    }
  }

  if session.top_pace() < guide.fastest { return [] }
  spare = guide.longest - distance_beside(guide.id, session, plan.sessions)
  spans = spans_to_ask(guide, session, now, last_told)
  guide.hours_on(session.day).flat_map(free => spans.map(span => {
    hours = Span { from: max(free.from, span.from), to: min(free.to, span.to) }
    Opening { guide: guide.id, hours, spare }
  }))
}

fn pairings_of(openings: [Opening], session: Session) -> List<Pairing> {
  claim every first in openings {
    every second in openings {
      if pairing(first, second, session) is some(pair) { result.has(pair) }
    }
  }

  openings.flat_map(first => openings.filter_map(second => pairing(first, second, session)))
}

// Most pairs that can't share the session are ruled out here, before any minute is tried.
fn pairing(first: Opening, second: Opening, session: Session) -> Pairing? {
  claim every start: Minute {
    if can_share(first, second, Session { ..session, start }) {
      result is some(pair) and pair.can_start(session, start)
    }
  }

  nearest = max(shortest_leg, session.distance - second.spare)
  furthest = min(session.distance - shortest_leg, first.spare)
  has_the_time =
    second.hours.from <= first.hours.to and first.hours.from + session.minutes() <= second.hours.to
  if first.guide == second.guide or nearest > furthest or not has_the_time { return none }
  Pairing { first: first.hours, second: second.hours, nearest, furthest }
}

// She has to reach a handover once the second guide's hours have begun, and before the first's end.
fn Pairing.can_start(self, session: Session, start: Minute) -> Bool {
  if start < @first.from or start + session.minutes() > @second.to { return false }

  on_arrival = distance_at_most(@second.from - start, session.pace)
  on_leaving = distance_at_least(@first.to - start, session.pace)
  max(@nearest, on_arrival) <= min(@furthest, on_leaving)
}
