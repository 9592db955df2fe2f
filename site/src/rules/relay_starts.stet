// Works out when a relay could start, from the guides' hours and distances. Trying every handover
// at every minute of the day would keep her waiting.
import ./days { Minute, minutes_per_day }
import ./fit { distance_beside }
import ./guide { Guide, GuideId, Hours }
import ./measures { distance_at_least, distance_at_most, kilometer }
import ./plan { Plan }
import ./session { Session }

// Nobody is asked to come out for less.
pub const shortest_leg = kilometer

// Some free hours of a guide who's fast enough, and how far they can still run that day.
data Opening { guide: GuideId, hours: Hours, spare: Int }

// The hours of a first and a second guide, whose distances allow a handover anywhere from `nearest`
// to `furthest`.
data Pairing { first: Hours, second: Hours, nearest: Int, furthest: Int }

// The minutes of the session's day at which two guides could share it, the earliest first.
pub fn relay_starts(plan: Plan, session: Session) -> List<Minute> {
  openings = plan.guides.flat_map(guide => openings_of(plan, guide, session))
  pairings = openings.flat_map(first => openings.filter_map(second => pairing(first, second, session)))

  var starts = List<Minute>()
  for start in 0..minutes_per_day {
    if pairings.any(it => it.can_start(session, start)) { starts.push(start) }
  }

  starts
}

fn openings_of(plan: Plan, guide: Guide, session: Session) -> List<Opening> {
  if session.top_pace() < guide.fastest { return [] }
  spare = guide.longest - distance_beside(guide.id, session, plan.sessions)
  guide.hours_on(session.day).map(hours => Opening { guide: guide.id, hours, spare })
}

// Most pairs that can't share the session are ruled out here, before any minute is tried.
fn pairing(first: Opening, second: Opening, session: Session) -> Pairing? {
  nearest = max(shortest_leg, session.distance - second.spare)
  furthest = min(session.distance - shortest_leg, first.spare)
  has_the_time = second.hours.from <= first.hours.to and first.hours.from + session.minutes() <= second.hours.to
  if first.guide == second.guide or nearest > furthest or not has_the_time { return none }
  Pairing { first: first.hours, second: second.hours, nearest, furthest }
}

// She has to reach a handover once the second guide's hours have begun, and before the first's end.
fn Pairing.can_start(self, session: Session, start: Minute) -> Bool {
  if start < @first.from or start + session.minutes() > @second.to { return false }

  on_arrival = distance_at_most(@second.from - start, session.pace)
  on_leaving = distance_at_least(@first.to - start, session.pace)
  max(@nearest, on_arrival) <= min(@furthest, on_leaving)
}
