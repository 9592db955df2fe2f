// Copies a session into the next week.
import ./days { Day }
import ./fit { has_fitting_guides, is_covered }
import ./plan { Plan }
import ./session { Session, SessionId }

// Carrying a guide over amounts to suggesting them, so they're kept only if they still fit. Returns
// none at the end of the calendar.
pub fn a_week_later(plan: Plan, session: Session, id: SessionId) -> Session? {
  claim if result is some(next) { has_fitting_guides(plan, next) }
  claim (result is none) == (Day.of(session.day + 7) is none)

  // It's the same run, and loses its guides only if they don't fit.
  claim if result is some(next) {
    exact = Session { ..session, id, day: next.day }
    next.day == session.day + 7
      and next
        == if has_fitting_guides(plan, exact) {
          exact
        } else {
          Session { ..exact, cover: :unguided }
        }
  }

  next = Session { ..session, id, day: try Day.of(session.day + 7) }
  if is_covered(plan, next) { next } else { Session { ..next, cover: :unguided } }
}
