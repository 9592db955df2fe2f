// What a message says of each run. A guide sees no ids, and knows a run by its day and start.
import ./days { Slot }
import ./duty { Briefing, Duty, is_planned, start_together }
import ./outbox { Update, updates }
import ./plan { Plan }

pub data Change { was: Duty, next: Duty }

// The parts of a message, in the order that it gives them.
pub data Outline { call_offs: List<Duty>, changes: List<Change>, requests: List<Duty> }

pub fn outline_of(update: Update) -> Outline {
  // Each run that they're asked for is given once.
  claim every duty: Duty {
    result.changes.count(it => it.next == duty) + result.requests.count(it => it == duty)
      == update.added.count(it => it == duty)
  }

  // A start at which they're asked for a run is neither called off nor said to have moved.
  claim every was in result.call_offs { is_vacated(was, update) }
  claim every change in result.changes {
    start_together(change.was, change.next) or is_vacated(change.was, update)
  }

  // Any other that they expect is one or the other.
  claim every was in update.dropped {
    if is_vacated(was, update) {
      (any off in result.call_offs { start_together(off, was) })
        or any change in result.changes { start_together(change.was, was) }
    }
  }

  var call_offs = List<Duty>(), changes = List<Change>(), requests = copy update.added
  for was in update.dropped {
    is_named =
      call_offs.any(it => it.shares_start(was)) or changes.any(it => it.was.shares_start(was))
    if is_named { continue }

    if update.added.any(it => it.shares_start(was)) {
      // A run that was only entered again hasn't changed, so it's just asked for.
      is_unchanged = update.added.any(it => Duty { ..it, session: was.session } == was)
      if not is_unchanged and requests.find_where(it => it.shares_start(was)) is some(at) {
        changes.push(Change { was, next: requests.remove(at) })
      }
    } else if requests.find_where(it => has_moved_to(was, it, update)) is some(at) {
      changes.push(Change { was, next: requests.remove(at) })
    } else {
      call_offs.push(was)
    }
  }

  Outline { call_offs, changes, requests }
}

spec fn is_vacated(was: Duty, update: Update) -> Bool {
  update.dropped.has(was) and every next in update.added { not start_together(next, was) }
}

// A run that takes the start of another is a change to that one instead. A guide who's away is
// thanked for saying so.
fn has_moved_to(was: Duty, next: Duty, update: Update) -> Bool {
  next.session == was.session
    and not update.dropped.any(it => it.shares_start(next))
    and not update.guide.is_away(was.day)
}

// No message calls a guide off a day and start at which she's counting on them, or says that their
// run then has moved.
pub proof fn a_booked_start_is_never_called_off(plan: Plan, told: [Briefing], now: Slot) {
  claim every update in updates(plan, told, now) {
    outline = outline_of(update)
    every booked: Duty {
      if is_planned(booked, update.guide.id, plan) {
        (every off in outline.call_offs { not start_together(off, booked) })
          and every change in outline.changes {
            if start_together(change.was, booked) { start_together(change.next, booked) }
          }
      }
    }
  }
}
