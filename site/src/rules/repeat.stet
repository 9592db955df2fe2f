// Copies a week into the next, as it is or with longer runs.
import ./days { Day, Slot, Week }
import ./fit { has_fitting_guides, is_covered }
import ./load { Volume, ceiling }
import ./measures { Distance, longest_distance }
import ./notice { can_ask_guides, gives_notice }
import ./plan { Limits, Plan }
import ./session { Session, SessionId }

pub fn repeated(plan: Plan, week: Week, first_id: Int, now: Slot) -> Plan {
  with_copies(plan, plan.sessions_in(week), first_id, now)
}

// The runs grow before they're copied, so that their guides are checked against the new distances.
pub fn built_up(plan: Plan, week: Week, first_id: Int, now: Slot) -> Plan {
  runs = plan.sessions_in(week)
  longest = runs.map(it => it.distance).max() else return plan
  with_copies(plan, runs.map(it => grown(it, longest, plan.limits)), first_id, now)
}

// Each run gets the increase that a week may have, so their total can't be over it.
fn grown(run: Session, longest: Distance, limits: Limits) -> Session {
  if run.kind == :race { return run }

  most = ceiling(Volume { total: run.distance, longest }, limits)
  run.stretched_to(min(min(most.total, most.longest), longest_distance))
}

// The plan with a copy of each of `runs`. They're taken in order, so if a guide can't do two on one
// day, the earlier keeps them. The copies' ids count up from `first_id`.
fn with_copies(plan: Plan, runs: [Session], first_id: Int, now: Slot) -> Plan {
  var next = plan
  for at, run in runs {
    again = a_week_later(next, run, unused_id(next, first_id + at), now)
      else panic("a run was copied past the end of the calendar")
    next.sessions.push(again)
  }

  next
}

fn unused_id(plan: Plan, from: Int) -> SessionId {
  var id = from
  while plan.sessions.any(it => it.id == SessionId(id)) { id += 1 }
  SessionId(id)
}

// Carrying a guide over amounts to suggesting them, so they're kept only if they still fit and
// have their notice. Returns none at the end of the calendar.
fn a_week_later(plan: Plan, session: Session, id: SessionId, now: Slot) -> Session? {
  claim if result is some(next) { has_fitting_guides(plan, next) }
  claim (result is none) == (Day.of(session.day + 7) is none)

  // It's the same run, and loses its guides only if they don't fit, or it's coming too soon for
  // one.
  claim if result is some(next) {
    exact = Session { ..session, id, day: next.day }
    is_coming = (next.day, next.start) > (now.day, now.start)
    is_too_soon = is_coming and not gives_notice(plan, exact, now, [])
    next.day == session.day + 7
      and next
        == if has_fitting_guides(plan, exact) and not is_too_soon {
          exact
        } else {
          Session { ..exact, cover: :unguided }
        }
  }

  next = Session { ..session, id, day: try Day.of(session.day + 7) }
  is_in_time = next.has_begun(now) or can_ask_guides(plan, next, now, [])
  if is_covered(plan, next) and is_in_time { next } else { Session { ..next, cover: :unguided } }
}
