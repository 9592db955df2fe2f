import random
import ../rules/days { Day, week_of }
import ../rules/example { example_plan }
import ../rules/fixtures { ana, ben, dawn, dawn_of, friday, monday, run, sunday, volunteer }
import ../rules/session { Cover, Kind, Session }

const usual = example_plan(week_of(monday))
const long = usual.sessions[3]

fn holding(session: Session) -> Plan {
  var changed = usual
  changed.put_session(session)
  changed
}

fn heard(before: Plan, after: Plan, today: Day = monday) -> List<Text> {
  knock_on_effects(before, after, week_of(monday), dawn_of(today)).map(it => it.text)
}

test "all that's wrong with the example is that some runs have no guide" {
  expect concerns_of(usual).size == 5 and concerns_of(usual).all(it => it is :no_guide(_))
}

test "a harmless move has no effects, and old problems aren't repeated" {
  expect heard(usual, holding(Session { ..long, start: 495 })).is_empty()
}

test "a move to Friday loses the guide and the recovery, and moving back restores them" {
  moved = holding(Session { ..long, day: friday })
  expect heard(usual, moved) == [
    "Friday's long run: Marcus isn't free for all of it.",
    "No recovery day between Thursday's tempo run and Friday's long run. You want 1.",
  ]
  expect heard(moved, usual) == [
    "Saturday's long run is covered now.",
    "Recovery is fine now between Thursday's tempo run and Saturday's long run.",
  ]
}

test "an overlap is announced as it comes and goes" {
  moved = holding(Session { ..long, day: sunday, start: 540 })
  expect heard(usual, moved) == ["Sunday's long run overlaps Sunday's easy run."]
  expect heard(moved, usual) == ["Saturday's long run is clear of Sunday's easy run now."]
}

test "shortening this week can put next week over her limits" {
  shortened = holding(long.stretched_to(120))
  expect heard(usual, shortened) == [
    "The week of March 15 is up 11% on 34 km. Your limit is 10%.",
    "The longest run in the week of March 15 is up 3.5 km. Your limit is 2 km.",
    "The week is now 34 km.",
  ]
  expect heard(shortened, usual) == [
    "The week of March 15 is back within your limit.",
    "The longest run in the week of March 15 is back within your limit.",
    "The week is now 36 km.",
  ]
}

test "a guide's pace and distance are named when a run outgrows them" {
  intervals = usual.sessions[0]
  expect heard(usual, holding(intervals.stretched_to(125)))[0]
    == "Tuesday's interval session: Priya runs up to 12 km a day, not 12.5."
  expect heard(usual, holding(Session { ..usual.sessions[5], surge: 280 }))
    == ["The interval session on March 16: Priya runs no faster than 4:45 per km."]
}

test "a deleted run isn't said to be covered" {
  var without_tempo = usual
  without_tempo.remove_session(usual.sessions[2].id)
  expect heard(usual, without_tempo)
    == ["The week of March 15 is up 25% on 30 km. Your limit is 10%.", "The week is now 30 km."]
}

test "runs that are over aren't brought up when their guide leaves" {
  var without_marcus = usual
  without_marcus.remove_guide(long.guides()[0])
  expect heard(usual, without_marcus, today: monday + 49) == ["The race on May 1 needs a guide."]
  expect heard(without_marcus, usual, today: monday + 49) == ["The race on May 1 is covered now."]
}

test "a longer recovery gap says how many days she has" {
  var cautious = usual
  cautious.limits.recovery_days = 3
  expect heard(usual, cautious)[1..3] == [
    "Only 1 recovery day between Thursday's tempo run and Saturday's long run. You want 3.",
    "Only 2 recovery days between Saturday's long run and the interval session on March 16. You want 3.",
  ]
}

// Five runs share two days, one of them in the next week. Neither guide is ever free.
fn crowded_days(seed: u32) -> Plan {
  var dice = random.new(seed)
  kinds: List<Kind> = [:easy, :easy, :tempo]
  covers: List<Cover> = [:unguided, :solo(ana), :relay(ana, ben, 20)]
  sessions = List.filled_by(5, id => {
    (kind, cover) = (kinds[dice.below(3)], covers[dice.below(3)])
    run(id, kind, sunday + dice.below(2), 50, cover: cover, start: 480 + 15 * dice.below(4))
  })

  Plan { sessions, guides: [volunteer(ana, []), volunteer(ben, [])] }
}

test "each new problem has a sentence of its own, and so does each run that's covered" (seed: u32) {
  plan = crowded_days(seed)
  warnings = knock_on_effects(Plan {}, plan, week_of(monday), dawn).count(it => it.tone == :worse)
  expect warnings == concerns_of(plan).size

  indoors = Plan { ..plan, sessions: plan.sessions.map(it => Session { ..it, cover: :treadmill }) }
  expect heard(plan, indoors).count(it => it.ends_with("is covered now.")) == plan.sessions.size
}

test "two runs sound alike only if they're of one kind and start together" (seed: u32) {
  plan = crowded_days(seed)
  names = plan.sessions.map(it => describe.concern(plan, :no_guide(it), week_of(monday)))
  for i, one in plan.sessions {
    for j, other in plan.sessions {
      expect (names[i] == names[j]) == (one.kind == other.kind and one.slot() == other.slot())
    }
  }
}
