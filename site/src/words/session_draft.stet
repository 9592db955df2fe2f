// A session as its form holds it, before it's known to make sense.
import ../rules/days { Day }
import ../rules/plan { Plan }
import ../rules/session { Cover, Kind, Session, SessionId }
import ./entry { Mistake }
import ./say

// `cover` is a position in `covers`.
pub data SessionDraft {
  id: SessionId,
  kind: Kind,
  day: Day,
  start: Text,
  distance: Text,
  pace: Text,
  surge: Text,
  covers: List<Cover>,
  cover: Int,
  meeting_place: Text,
}

// A new session starts out like her last easy run, which saves typing her pace each time.
pub fn new_session(plan: Plan, id: SessionId, day: Day) -> Session {
  if plan.sessions.last_where(it => it.kind == :easy) is some(last) {
    return Session { ..last, id, day, cover: :unguided }
  }

  Session { id, kind: :easy, day, start: 8 * 60, distance: 50, pace: 390, cover: :unguided }
}

pub fn SessionDraft.new(plan: Plan, session: Session) -> SessionDraft {
  var covers: List<Cover> = [:unguided, :treadmill]
  for guide in plan.guides { covers.push(:solo(guide.id)) }
  if not covers.has(session.cover) { covers.push(session.cover) }

  // The keys can speed a run up until its surge is no faster than the rest.
  has_surge = session.top_pace() < session.pace

  SessionDraft {
    id: session.id,
    kind: session.kind,
    day: session.day,
    start: say.clock(session.start),
    distance: say.kilometers(session.distance),
    pace: say.minutes_and_seconds(session.pace),
    surge: if has_surge { say.minutes_and_seconds(session.top_pace()) } else { "" },
    cover: covers.find(session.cover) else panic("its own cover was just added"),
    covers,
    meeting_place: session.meeting_place,
  }
}

pub fn SessionDraft.finish(self) -> Session {
  start = entry.clock(@start) else fail Mistake("start", "Give a time such as 7 am or 18:30.")
  distance = entry.distance(@distance) else fail Mistake("distance", entry.distance_advice)
  pace = entry.pace(@pace) else fail Mistake("pace", entry.pace_advice)

  surge = entry.pace(@surge)
  if surge is none and not @surge.is_blank() { fail Mistake("surge", entry.pace_advice) }
  if (surge else pace) > pace {
    fail Mistake("surge", "The fastest pace can't be slower than the average.")
  }

  cover = @covers[@cover]
  if not cover.suits(distance) {
    fail Mistake(
      "distance",
      "That ends before the relay's handover. Go further, or choose one guide.",
    )
  }

  Session {
    id: @id,
    kind: @kind,
    day: @day,
    start,
    distance,
    pace,
    surge,
    cover,
    meeting_place: @meeting_place.trim(),
  }
}

test "a form that's saved untouched drops only a surge that isn't faster" (run: Session) {
  finished = SessionDraft(Plan {}, run).finish()
  surge = if run.surge is some(fastest) and fastest < run.pace { some(fastest) } else { none }
  expect finished == Session { ..run, surge, meeting_place: run.meeting_place.trim() }
}
