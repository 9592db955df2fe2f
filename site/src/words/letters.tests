import random
import ../rules/days { Minute, Slot }
import ../rules/fixtures { ana, ben, cat, monday, run, saturday, sunday, volunteer }
import ../rules/guide { Absence }
import ../rules/measures { Distance }
import ../rules/outbox { briefing_for, updates }
import ../rules/plan { Plan }
import ../rules/session { Cover, Session }

const dawn = Slot { day: monday, start: 0 }

const long = Session {
  ..run(1, :long, saturday, 150, cover: :solo(ana)),
  meeting_place: "the pier",
}

const agreed = Plan {
  sessions: [long],
  guides: [volunteer(ana, []), volunteer(ben, []), volunteer(cat, [])],
}

// The messages that a change calls for, if everyone knew the plan before it.
fn letters_after(change: fn(edit Plan), now: Slot = dawn) -> List<Text> {
  var changed = copy agreed
  change(edit changed)
  told = agreed.guides.map(it => briefing_for(agreed, it))
  updates(changed, told, now).map(it => letter(it, "Jo").replace("\n\n", " ").replace("\n", " "))
}

test "a guide who cancels is thanked, and each guide of the relay gets their own leg" {
  written = letters_after(changed => {
    changed.cancel(ana, Absence { first: saturday, last: saturday }, dawn)
    changed.put_session(Session { ..long, cover: :relay(ben, cat, 60) })
  })

  expect written == [
    "Hi Ana, Thanks for telling me that you can't make the long run on Saturday, January 16 at 8 am. "
      + "I've taken you off it. Thank you! Jo",
    "Hi Ben, Could you guide me on this run? "
      + "Saturday, January 16, 8 am to 8:36 am: long run, 6 km at 6:00 per km. We'd meet at the pier. "
      + "It's a relay, and you'd hand over to Cat after 6 km. Thank you! Jo",
    "Hi Cat, Could you guide me on this run? "
      + "Saturday, January 16, 8:36 am to 9:30 am: long run, 9 km at 6:00 per km. "
      + "It's a relay, and you'd take over from Ben, 6 km into the route from the pier. Thank you! Jo",
  ]
}

test "a run that has changed is given as it was and as it is" {
  expect letters_after(it => it.put_session(Session { ..long, day: sunday, surge: 330 })) == [
    "Hi Ana, I've changed the long run on Saturday, January 16 at 8 am. Does this work instead? "
      + "Sunday, January 17, 8 am to 9:30 am: long run, 15 km at 6:00 per km, 5:30 at its fastest. "
      + "We'd meet at the pier. Thank you! Jo",
  ]
}

test "a guide who takes over after midnight is given that day's date" {
  night = Session { ..long, start: 23 * 60 + 30, cover: :relay(ana, ben, 100) }
  expect letters_after(it => it.put_session(night))[1]
    .contains("Sunday, January 17, 12:30 am to 1 am")
}

test "a guide who's removed is still told not to come" {
  expect letters_after(it => it.remove_guide(ana)) == [
    "Hi Ana, I won't need you for the long run on Saturday, January 16 at 8 am after all. Thank you! Jo",
  ]
}

test "nobody is written to about a run that's over, or about nothing" {
  // The run is from 8 am to 9:30 am.
  (day, start, count) =
    each((saturday, 0, 1), (saturday, 569, 1), (saturday, 570, 0), (sunday, 0, 0))
  expect letters_after(it => it.remove_session(long.id), now: Slot { day, start }).size == count
  expect letters_after(it => it.put_session(long)).is_empty()
}

// Each run has a meeting place and an hour of its own, by which it's picked out of a message.
test "each guide's message names just the runs of theirs that changed" (seed: u32) {
  var dice = random.new(seed)
  covers: List<Cover> = [
    :treadmill,
    :solo(ana),
    :solo(ana),
    :solo(ben),
    :relay(ana, cat, 50),
    :relay(ben, ana, 50),
  ]
  before = List.filled_by(5, id => Session {
    ..run(id, :easy, saturday, 100, cover: covers[dice.below(6)], start: (6 + id) * 60),
    meeting_place: "gate {id}",
  })

  after = before.map(was => match dice.below(3) {
    0 => was
    1 => Session { ..was, day: sunday }
    else => Session { ..was, cover: covers[dice.below(6)] }
  })

  told = agreed.guides.map(it => briefing_for(Plan { ..agreed, sessions: before }, it))
  waiting = updates(Plan { ..agreed, sessions: after }, told, dawn)
  for id in [ana, ben, cat] {
    text = waiting.filter(it => it.guide.id == id).map(it => letter(it, "")).join("")
    for at, was in before {
      now = after[at]
      expect text.contains(now.meeting_place) == (now != was and now.guides().has(id))

      due = if was.guides().get(1) == id { was.start + 30 } else { was.start }
      expect text.contains("January 16 at {say.clock(due)}")
        == (now != was and was.guides().has(id))
    }
  }
}

test "a guide is booked and called off for the moment that she reaches them" (
  start: Minute,
  handover: Distance,
) {
  if handover == 2000 { return }
  ultra = Session { ..long, start, distance: 2000, cover: :relay(ana, ben, handover) }
  minutes = start + handover * 6 / 10
  (date, time) = (say.date(saturday + minutes / 1440), say.clock(minutes % 1440))

  booked = Plan { ..agreed, sessions: [ultra] }
  told = booked.guides.map(it => briefing_for(booked, it))
  expect letter(updates(booked, [], dawn)[1], "").contains("{date}, {time} to")
  expect letter(updates(agreed, told, dawn)[1], "").contains("{date} at {time} after all")
}
