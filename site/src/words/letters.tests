import random
import ../rules/days { Minute, Slot }
import ../rules/duty { briefing_for }
import ../rules/fixtures { ana, ben, cat, dawn, run, saturday, sunday, volunteer }
import ../rules/guide { Absence }
import ../rules/measures { Distance }
import ../rules/outbox { updates }
import ../rules/plan { Plan }
import ../rules/restoring { restore }
import ../rules/saved { Saved }
import ../rules/session { Cover, Session, SessionId }

const long = Session {
  ..run(1, :long, saturday, 150, cover: :solo(ana)),
  meeting_place: "the pier",
}

const agreed = Plan {
  sessions: [long],
  guides: [volunteer(ana, []), volunteer(ben, []), volunteer(cat, [])],
}

// The messages that a change calls for, if everyone knew the plan before it.
fn letters_after(change: fn(edit Plan), now: Slot = dawn) -> List<Text> {
  var changed = copy agreed
  change(edit changed)
  told = agreed.guides.map(it => briefing_for(agreed, it))
  updates(changed, told, now).map(it => letter(it, "Jo").replace("\n\n", " ").replace("\n", " "))
}

test "a guide who cancels is thanked, and each guide of the relay gets their own leg" {
  written = letters_after(changed => {
    changed.cancel(ana, Absence { first: saturday, last: saturday }, dawn)
    changed.put_session(Session { ..long, cover: :relay(ben, cat, 60) })
  })

  expect written == [
    "Hi Ana, Thanks for telling me that you can't make the long run on Saturday, March 13 at 8 am. "
      + "I've taken you off it. Thank you! Jo",
    "Hi Ben, Could you guide me on this run? "
      + "Saturday, March 13, 8 am to 8:36 am: long run, 6 km at 6:00 per km. We'd meet at the pier. "
      + "It's a relay, and you'd hand over to Cat after 6 km. Thank you! Jo",
    "Hi Cat, Could you guide me on this run? "
      + "Saturday, March 13, 8:36 am to 9:30 am: long run, 9 km at 6:00 per km. "
      + "It's a relay, and you'd take over from Ben, 6 km into the route from the pier. Thank you! Jo",
  ]
}

test "a run that has changed is given as it was and as it is" {
  expect letters_after(it => it.put_session(Session { ..long, day: sunday, surge: 330 })) == [
    "Hi Ana, I've changed the long run on Saturday, March 13 at 8 am. Does this work instead? "
      + "Sunday, March 14, 8 am to 9:30 am: long run, 15 km at 6:00 per km, 5:30 at its fastest. "
      + "We'd meet at the pier. Thank you! Jo",
  ]
}

test "a guide who takes over after midnight is given that day's date" {
  night = Session { ..long, start: 23 * 60 + 30, cover: :relay(ana, ben, 100) }
  expect letters_after(it => it.put_session(night))[1]
    .contains("Sunday, March 14, 12:30 am to 1 am")
}

test "a guide who's removed is still told not to come" {
  expect letters_after(it => it.remove_guide(ana)) == [
    "Hi Ana, I won't need you for the long run on Saturday, March 13 at 8 am after all. Thank you! Jo",
  ]
}

test "nobody is written to about a run that's over, or about nothing" {
  // The run is from 8 am to 9:30 am.
  (day, start, count) =
    each((saturday, 0, 1), (saturday, 569, 1), (saturday, 570, 0), (sunday, 0, 0))
  expect letters_after(it => it.remove_session(long.id), now: Slot { day, start }).size == count
  expect letters_after(it => it.put_session(long)).is_empty()
}

test "a run that's cut short while it's under way isn't called off" {
  // The run that Ana was told of ends at 9:30 am, and this one at 9.
  (start, openings) = each((539, ["Hi Ana, I've changed the long run"].list()), (540, List<Str>()))
  now = Slot { day: saturday, start }
  written = letters_after(it => it.put_session(Session { ..long, distance: 100 }), now: now)
  expect written.map(it => it.cut_text(" on ").0) == openings
}

// Each run has a meeting place and an hour of its own, by which it's picked out of a message.
test "each guide's message names just the runs of theirs that changed" (seed: u32) {
  var dice = random.new(seed)
  covers: List<Cover> = [
    :treadmill,
    :solo(ana),
    :solo(ana),
    :solo(ben),
    :relay(ana, cat, 50),
    :relay(ben, ana, 50),
  ]
  before = List.filled_by(5, id => Session {
    ..run(id, :easy, saturday, 100, cover: covers[dice.below(6)], start: (6 + id) * 60),
    meeting_place: "gate {id}",
  })

  after = before.map(was => match dice.below(3) {
    0 => was
    1 => Session { ..was, day: sunday }
    else => Session { ..was, cover: covers[dice.below(6)] }
  })

  told = agreed.guides.map(it => briefing_for(Plan { ..agreed, sessions: before }, it))
  waiting = updates(Plan { ..agreed, sessions: after }, told, dawn)
  for id in [ana, ben, cat] {
    text = waiting.filter(it => it.guide.id == id).map(it => letter(it, "")).join("")
    for at, was in before {
      now = after[at]
      expect text.contains(now.meeting_place) == (now != was and now.guides().has(id))

      due = if was.guides().get(1) == id { was.start + 30 } else { was.start }
      expect text.contains("March 13 at {say.clock(due)}") == (now != was and was.guides().has(id))
    }
  }
}

test "a guide is booked and called off for the moment that she reaches them" (
  start: Minute,
  handover: Distance,
) {
  if handover == 2000 { return }
  ultra = Session { ..long, start, distance: 2000, cover: :relay(ana, ben, handover) }
  minutes = start + handover * 6 / 10
  (date, time) = (say.date(saturday + minutes / 1440), say.clock(minutes % 1440))

  booked = Plan { ..agreed, sessions: [ultra] }
  told = booked.guides.map(it => briefing_for(booked, it))
  expect letter(updates(booked, [], dawn)[1], "").contains("{date}, {time} to")
  expect letter(updates(agreed, told, dawn)[1], "").contains("{date} at {time} after all")
}

// A guide sees no ids, and knows a run only by the day and start that its line begins with.
fn start_of(line: Str) -> Text { line.cut_text(" to ").0 }

fn start_named(paragraph: Str) -> Text {
  named = paragraph.cut_text(" on ").1 else panic("it names no run")
  named.cut_text(" after all").0.cut('.').0.replace(" at ", ", ")
}

// Reads a message from top to bottom, as its guide would. `diary` has a line for each run that they
// expect, and `planned` for each that she's counting on them for.
fn read_into(edit diary: List<Text>, text: Str, planned: [Text]) {
  var given = List<Text>(), named = List<Text>()
  for paragraph in text.split_text("\n\n") {
    runs = paragraph.lines()[1..].map(it => Text(it))
    expect runs.all(it => planned.has(it))
    if paragraph.starts_with("I") or paragraph.starts_with("Thanks for") {
      start = start_named(paragraph)
      expect not named.has(start)
      named.push(start)

      // A run that they still have is neither called off nor said to have moved.
      if planned.any(it => start_of(it) == start) { expect runs.map(it => start_of(it)) == [start] }
      if runs.is_empty() { expect given.is_empty() }
      diary.retain(it => start_of(it) != start)
    }

    given.extend(runs)
    diary.extend(runs)
  }

  expect given.all(line => given.count(it => it == line) <= planned.count(it => it == line))
}

// The runs are crowded into a few starts, so that they often take each other's place. A relay's
// second guide is due at 8:30 or midnight, as other runs are.
test "a guide who reads each message expects just the runs that she's counting on" (seed: u32) {
  var dice = random.new(seed)
  covers: List<Cover> = [:solo(ana), :solo(ana), :solo(ben), :relay(ben, ana, 50), :treadmill]
  guides = agreed.guides[..2]
  var saved = Saved { plan: Plan {} }
  var backups = [copy saved].list(), diaries = List.filled(2, List<Text>())
  for _ in 0..40 {
    var plan = copy saved.plan
    (who, id, day) = (dice.below(2), dice.below(3), saturday + dice.below(2))
    match dice.below(12) {
      0..=4 => {
        for guide in guides {
          if plan.guide(guide.id) is none { plan.put_guide(guide) }
        }

        (cover, start) = (covers[dice.below(5)], [480, 480, 510, 1410, 0][dice.below(5)])
        plan.put_session(run(id, :easy, day, 60 + dice.below(2) * 20, cover: cover, start: start))
        saved.change_plan(plan)
      }
      5 | 6 => {
        match dice.below(4) {
          0 => plan.remove_guide(guides[who].id)
          1 => plan.cancel(guides[who].id, Absence { first: day, last: day }, dawn)
          else => plan.remove_session(SessionId(id))
        }

        saved.change_plan(plan)
      }
      7 => backups.push(copy saved)
      8 => restore(edit saved, backups[dice.below(backups.size)])
      else => {
        briefing = briefing_for(plan, guides[who])
        planned = briefing.duties.map(details)
        waiting = updates(plan, saved.told, dawn)
        if waiting.first_where(it => it.guide.id == guides[who].id) is some(update) {
          read_into(edit diaries[who], letter(update, ""), planned)
          _ = saved.record_told(briefing)
        }

        expect diaries[who].all(it => planned.has(it)) and planned.all(it => diaries[who].has(it))
      }
    }
  }
}
