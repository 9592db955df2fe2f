// Copies a week into the next, as it is or with longer runs.
import ./days { Day, Slot, Week, week_of }
import ./fit { has_fitting_guides, is_covered, is_within_limits, share_beside }
import ./guide { Guide }
import ./load { Volume, ceiling, weekly_loads }
import ./measures { Distance, longest_distance }
import ./notice { can_ask_guides, gives_notice }
import ./plan { Limits, Percent, Plan, has_sound_ids, week_distance }
import ./repeat_specs {
  are_copied, carries_guides_over, has_grown, is_a_week_after, is_within_her_limits, only_adds_runs,
}
import ./session { Session, SessionId }

part proofs/repeat

pub fn repeated(plan: Plan, week: Week, first_id: Int, now: Slot) -> Plan {
  claim if has_sound_ids(plan) { has_sound_ids(result) }
  claim are_copied(plan, plan.sessions_in(week), result, now)

  with_copies(plan, plan.sessions_in(week), first_id, now)
}

// The runs grow before they're copied, so that their guides are checked against the new distances.
pub fn built_up(plan: Plan, week: Week, first_id: Int, now: Slot) -> Plan {
  claim if has_sound_ids(plan) { has_sound_ids(result) }
  claim only_adds_runs(plan, result, plan.sessions.count(it => it.day / 7 == week))
  claim every run in result.sessions[plan.sessions.size..] { run.day / 7 == week + 1 }
  claim every at, was in plan.sessions_in(week) {
    run = result.sessions[plan.sessions.size + at]
    is_a_week_after(was, run)
      and has_grown(was, run.distance, plan.sessions_in(week), plan.limits)
      and carries_guides_over(result, was, run, now)
  }

  // Her training is never cut back, and she's never led over her limits.
  claim every at, was in plan.sessions_in(week) {
    result.sessions[plan.sessions.size + at].distance >= was.distance
  }

  claim if plan.sessions.all(it => it.day / 7 != week + 1) {
    is_within_her_limits(result, week + 1)
  }

  runs = plan.sessions_in(week)
  longest = runs.map(it => it.distance).max() else return plan
  next = with_copies(plan, runs.map(it => grown(it, longest, plan.limits)), first_id, now)
  prove if plan.sessions.all(it => it.day / 7 != week + 1) {
    is_within_her_limits(next, week + 1)
  } by {
    growth_is_within_limits(plan, week, runs, next)
  }

  next
}

// Each run gets the increase that a week may have, so their total can't be over it.
fn grown(run: Session, longest: Distance, limits: Limits) -> Session {
  if run.kind == :race { return run }

  most = ceiling(Volume { total: run.distance, longest }, limits)
  run.stretched_to(min(min(most.total, most.longest), longest_distance))
}

// The plan with a copy of each of `runs`. They're taken in order, so if a guide can't do two on one
// day, the earlier keeps them. The copies' ids count up from `first_id`.
fn with_copies(plan: Plan, runs: [Session], first_id: Int, now: Slot) -> Plan {
  claim if has_sound_ids(plan) { has_sound_ids(result) }
  claim are_copied(plan, runs, result, now)

  var next = plan
  for at, run in runs {
    // The copies so far are right, with their guides judged against the plan as it now stands.
    invariant are_copied(plan, runs[..at], next, now)

    again = a_week_later(next, run, unused_id(next, first_id + at), now)
      else panic("a run was copied past the end of the calendar")
    spec before = next
    spec added = again
    next.sessions.push(again)
    proof copies_stay_right(plan, runs, at, before, added, next, now)
  }

  next
}

fn unused_id(plan: Plan, from: Int) -> SessionId {
  claim every run in plan.sessions { run.id != result }

  var id = from
  while plan.sessions.any(it => it.id == SessionId(id)) { id += 1 }
  SessionId(id)
}

// Carrying a guide over amounts to suggesting them, so they're kept only if they still fit and
// have their notice. Returns none at the end of the calendar.
fn a_week_later(plan: Plan, session: Session, id: SessionId, now: Slot) -> Session? {
  claim if result is some(next) { has_fitting_guides(plan, next) }
  claim (result is none) == (Day.of(session.day + 7) is none)

  // It's the same run, and loses its guides only if they don't fit, or it's coming too soon for
  // one.
  claim if result is some(next) {
    exact = Session { ..session, id, day: next.day }
    is_coming = (next.day, next.start) > (now.day, now.start)
    is_too_soon = is_coming and not gives_notice(plan, exact, now, [])
    next.day == session.day + 7
      and next
        == if has_fitting_guides(plan, exact) and not is_too_soon {
          exact
        } else {
          Session { ..exact, cover: :unguided }
        }
  }

  next = Session { ..session, id, day: try Day.of(session.day + 7) }
  is_in_time = next.has_begun(now) or can_ask_guides(plan, next, now, [])
  if is_covered(plan, next) and is_in_time { next } else { Session { ..next, cover: :unguided } }
}
