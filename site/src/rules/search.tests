import ./concerns { concerns_of }
import ./days { Weekday, week_of }
import ./fixtures {
  ana, ben, cat, free, friday, monday, run, saturday, sunday, thursday, tuesday, volunteer,
}
import ./plan { Limits }
import ./session { Cover, Kind }

const dawn = Slot { day: monday, start: 0 }
const long = run(1, :long, saturday, 150)
const sunday_guide = volunteer(ana, [free(sunday, 8, 12)])
const long_on_sunday = Session { ..long, day: sunday, cover: :solo(ana) }
const indoors = Offer { session: Session { ..long, cover: :treadmill } }

test "another guide comes first, then another day, then the treadmill" {
  plan = Plan { sessions: [long], guides: [sunday_guide, volunteer(ben, [free(saturday, 8, 10)])] }
  expect offers_for(plan, long, dawn).map(it => it.session)
    == [Session { ..long, cover: :solo(ben) }, long_on_sunday, indoors.session]
}

test "an easy run goes indoors to make way for a key one, and never the other way round" {
  easy = run(2, :easy, sunday, 50, cover: :solo(ana))
  expect offers_for(Plan { sessions: [long, easy], guides: [sunday_guide] }, long, dawn) == [
    Offer {
      session: long_on_sunday,
      partner: Session { ..easy, day: saturday, cover: :treadmill },
    },
    indoors,
  ]

  stranded = run(2, :easy, saturday, 50)
  plan = Plan { sessions: [long_on_sunday, stranded], guides: [sunday_guide] }
  expect offers_for(plan, stranded, dawn).map(it => it.session.cover) == [:treadmill]
}

test "the other run of a swap keeps its guide if they can come" {
  easy = run(2, :easy, sunday, 50, cover: :solo(cat))
  weekend = [free(saturday, 8, 12), free(sunday, 8, 12)]
  plan = Plan {
    sessions: [long, easy],
    guides: [
      sunday_guide,
      volunteer(ben, weekend, longest: 50),
      volunteer(cat, weekend, longest: 50),
    ],
  }

  expect offers_for(plan, long, dawn)[0].partner == Session { ..easy, day: saturday }
}

test "a day inside the recovery gap isn't offered" {
  var plan = Plan {
    sessions: [long, run(2, :tempo, thursday, 60, cover: :treadmill)],
    guides: [volunteer(ana, [free(friday, 8, 12)])],
  }

  expect offers_for(plan, long, dawn) == [indoors]
  plan.limits.recovery_days = 0
  expect offers_for(plan, long, dawn).map(it => it.session.day) == [friday, saturday]
}

test "a run that she has already begun isn't swapped" {
  plan = Plan {
    sessions: [long, run(2, :easy, tuesday, 50, cover: :treadmill)],
    guides: [volunteer(ana, [free(tuesday, 17, 20)])],
  }

  expect offers_for(plan, long, Slot { day: tuesday, start: 479 }).size == 2
  expect offers_for(plan, long, Slot { day: tuesday, start: 480 }) == [indoors]
}

test "if her guide doesn't turn up, the treadmill is offered for later that day" {
  offers = offers_for(Plan { sessions: [long] }, long, Slot { day: saturday, start: 490 })
  expect offers.map(it => it.session) == [Session { ..indoors.session, start: 495 }]
}

test "a race is never moved or sent indoors" {
  race = run(2, :race, sunday, 100, start: 420)
  plan = Plan {
    sessions: [run(1, :easy, saturday, 150), race],
    guides: [sunday_guide, volunteer(ben, [free(saturday, 7, 9)], longest: 100)],
  }

  expect offers_for(plan, race, dawn).is_empty()
  expect offers_for(plan, plan.sessions[0], dawn).all(it => it.partner is none)
}

test "fitting a week gives the only guide to the key session" {
  easy = run(2, :easy, tuesday, 160)
  var plan = Plan { sessions: [easy, long], guides: [sunday_guide] }
  expect fit_week(edit plan, week_of(monday), dawn).size == 1
  expect plan.sessions == [easy, long_on_sunday]
}

type Hour = Int where 7 <= it <= 10
type Kilometers = Int where 3 <= it <= 12
type Gap = Int where 0 <= it <= 2

// Three guides with mornings to spare, and up to six runs that spill into the next week.
fn busy_plan(
  runs: [(Kind, Weekday, Hour, Kilometers, Gap)],
  hours: [(Gap, Weekday, Hour)],
  gap: Gap,
) -> Plan {
  var plan = Plan {
    guides: [
      volunteer(ana, [], longest: 60),
      volunteer(ben, [], longest: 80),
      volunteer(cat, [], longest: 120),
    ],
    limits: Limits { recovery_days: gap },
  }

  for (guide, weekday, hour) in hours {
    plan.guides[guide].hours.push(free(monday + weekday, hour, hour + 2))
  }

  covers: List<Cover> = [:unguided, :treadmill, :solo(cat)]
  for id, (kind, weekday, hour, km, cover) in runs[..min(runs.size, 6)] {
    plan.put_session(
      run(id, kind, tuesday + weekday, km * 10, cover: covers[cover], start: hour * 60)
    )
  }

  plan
}

test "taking an offer never gives her a new problem" (
  runs: [(Kind, Weekday, Hour, Kilometers, Gap)],
  hours: [(Gap, Weekday, Hour)],
  gap: Gap,
) {
  set_time_limit(120s)
  plan = busy_plan(runs, hours, gap)
  session = plan.sessions.first() else return

  var fitted = plan
  _ = fit_week(edit fitted, session.week(), dawn)
  outcomes = offers_for(plan, session, dawn).map(it => it.applied_to(plan)) + [fitted]

  known = concerns_of(plan)
  for outcome in outcomes {
    expect concerns_of(outcome).all(concern => known.any(it => it.is_same_matter(concern)))
    expect outcome.distance_in(session.week()) == plan.distance_in(session.week())
  }
}
