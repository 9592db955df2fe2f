import ./concerns { concerns_of }
import ./days { Weekday, week_of }
import ./fixtures {
  ana, away, ben, cat, dawn, free, friday, monday, office_hours, run, saturday, six_pm, sunday,
  thursday, tuesday, volunteer,
}
import ./guide { Guide, GuideId, Hours }
import ./plan { Limits }
import ./session { Cover, Kind }

const long = run(1, :long, saturday, 150)
const sunday_guide = volunteer(ana, [free(sunday, 8, 12)])
const long_on_sunday = Session { ..long, day: sunday, cover: :solo(ana) }
const indoors = Offer { session: Session { ..long, cover: :treadmill } }

test "another guide comes first, then another day, then the treadmill" {
  plan = Plan { sessions: [long], guides: [sunday_guide, volunteer(ben, [free(saturday, 8, 10)])] }
  expect offers_for(plan, long, dawn, []).map(it => it.session)
    == [Session { ..long, cover: :solo(ben) }, long_on_sunday, indoors.session]
}

test "an easy run goes indoors to make way for a key one, and never the other way round" {
  easy = run(2, :easy, sunday, 50, cover: :solo(ana))
  expect offers_for(Plan { sessions: [long, easy], guides: [sunday_guide] }, long, dawn, []) == [
    Offer {
      session: long_on_sunday,
      partner: Session { ..easy, day: saturday, cover: :treadmill },
    },
    indoors,
  ]

  stranded = run(2, :easy, saturday, 50)
  plan = Plan { sessions: [long_on_sunday, stranded], guides: [sunday_guide] }
  expect offers_for(plan, stranded, dawn, []).map(it => it.session.cover) == [:treadmill]
}

test "the other run of a swap keeps its guide if they can come" {
  easy = run(2, :easy, sunday, 50, cover: :solo(cat))
  weekend = [free(saturday, 8, 12), free(sunday, 8, 12)]
  plan = Plan {
    sessions: [long, easy],
    guides: [
      sunday_guide,
      volunteer(ben, weekend, longest: 50),
      volunteer(cat, weekend, longest: 50),
    ],
  }

  expect offers_for(plan, long, dawn, [])[0].partner == Session { ..easy, day: saturday }
}

test "the two runs of a swap don't run into each other across midnight" {
  // At its own time, this would go on until 12:42 am.
  late = run(2, :easy, sunday, 120, cover: :treadmill, start: 23 * 60 + 30)
  plan = Plan { sessions: [long, late], guides: [volunteer(ana, [free(sunday, 0, 2)])] }
  expect offers_for(plan, long, dawn, [])[0] == Offer {
    session: Session { ..long_on_sunday, start: 30 },
    partner: Session { ..late, day: saturday, start: 23 * 60 + 15 },
  }
}

test "a day inside the recovery gap isn't offered" {
  var plan = Plan {
    sessions: [long, run(2, :tempo, thursday, 60, cover: :treadmill)],
    guides: [volunteer(ana, [free(friday, 8, 12)])],
  }

  expect offers_for(plan, long, dawn, []) == [indoors]
  plan.limits.recovery_days = 0
  expect offers_for(plan, long, dawn, []).map(it => it.session.day) == [friday, saturday]
}

test "a run that she has already begun isn't swapped" {
  plan = Plan {
    sessions: [long, run(2, :easy, tuesday, 50, cover: :treadmill)],
    guides: [volunteer(ana, [free(tuesday, 17, 20)])],
  }

  expect offers_for(plan, long, Slot { day: tuesday, start: 479 }, []).size == 2
  expect offers_for(plan, long, Slot { day: tuesday, start: 480 }, []) == [indoors]
}

test "if her guide doesn't turn up, the treadmill is offered for later that day" {
  offers = offers_for(Plan { sessions: [long] }, long, Slot { day: saturday, start: 490 }, [])
  expect offers.map(it => it.session) == [Session { ..indoors.session, start: 495 }]
}

test "a race is never moved or sent indoors" {
  race = run(2, :race, sunday, 100, start: 420)
  plan = Plan {
    sessions: [run(1, :easy, saturday, 150), race],
    guides: [sunday_guide, volunteer(ben, [free(saturday, 7, 9)], longest: 100)],
  }

  expect offers_for(plan, race, dawn, []).is_empty()
  expect offers_for(plan, plan.sessions[0], dawn, []).all(it => it.partner is none)
}

test "fitting a week gives the only guide to the key session" {
  easy = run(2, :easy, tuesday, 160)
  var plan = Plan { sessions: [easy, long], guides: [sunday_guide] }
  expect fit_week(edit plan, week_of(monday), dawn, []).size == 1
  expect plan.sessions == [easy, long_on_sunday]
}

// At 6:20 per km, only every third kilometer is passed at a whole minute.
const twenty_km = Session { ..run(1, :long, saturday, 200), pace: 380 }
const relay_at_8_03 = Session { ..twenty_km, start: 483, cover: :relay(ana, ben, 90) }
const ana_until_nine = volunteer(ana, [free(saturday, 7, 9)], longest: 120)
const ben_from_nine = volunteer(ben, [free(saturday, 9, 12)], longest: 120)

// The offers for the first of the sessions, when one guide's hours end as the other's begin.
fn tight_offers(
  sessions: [Session],
  second: Guide = ben_from_nine,
  now: Slot = dawn,
) -> List<Offer> {
  offers_for(
    Plan { sessions: copy sessions, guides: [ana_until_nine, second] },
    sessions[0],
    now,
    [],
  )
}

test "a relay that fits at no usual start is found at the nearest minute" {
  expect tight_offers([twenty_km]).map(it => it.session)
    == [relay_at_8_03, Session { ..twenty_km, cover: :treadmill }]
  expect tight_offers([Session { ..twenty_km, start: 450 }])[0].session
    == Session { ..twenty_km, start: 464, cover: :relay(ana, ben, 120) }
  expect tight_offers([Session { ..twenty_km, pace: 360 }])[0].session
    == Session { ..twenty_km, pace: 360, cover: :relay(ana, ben, 100) }
}

test "a relay of guides whose hours just touch is found at every pace from 5:00 to 7:00" {
  for pace in 300..=420 by 5 {
    expect tight_offers([Session { ..twenty_km, pace }])[0].session.guides() == [ana, ben]
  }
}

test "of two odd minutes that are as near a run's own start, the earlier is offered" {
  // At 6:40 per km, a relay can start at 7:56, 7:58, 8:00, 8:02 and so on. Another run rules out
  // all those before 8:01.
  session = Session { ..twenty_km, pace: 400, start: 483 }
  warm_up = run(2, :easy, saturday, 10, cover: :treadmill, start: 475)
  expect tight_offers([session, warm_up])[0].session
    == Session { ..session, start: 482, cover: :relay(ana, ben, 87) }
}

test "an odd minute isn't offered if it has passed, or she's on another run" {
  expect tight_offers([twenty_km], now: Slot { day: saturday, start: 482 })[0].session
    == relay_at_8_03
  expect tight_offers([twenty_km], now: Slot { day: saturday, start: 483 })
      .map(it => it.session.cover)
    == [:treadmill]
  cool_down = run(2, :easy, saturday, 10, cover: :treadmill, start: 609)
  expect tight_offers([twenty_km, cool_down])[0].session.start == 464
}

test "odd minutes aren't tried on a day when a usual start has a guide" {
  second = Guide { ..ben_from_nine, longest: 200 }
  expect tight_offers([twenty_km], second: second).map(it => it.session.cover)
    == [:solo(ben), :treadmill]
}

test "no relay bridges a gap between the guides' hours, or moves a race's start" {
  late = Guide { ..ben_from_nine, hours: [Hours { weekday: 5, from: 545, to: 720 }] }
  expect tight_offers([twenty_km], second: late).map(it => it.session.cover) == [:treadmill]
  expect tight_offers([Session { ..twenty_km, kind: :race }]).is_empty()
}

test "a move, and either run of a swap, can take a relay at an odd minute" {
  on_sunday = Session { ..twenty_km, day: sunday }
  expect tight_offers([on_sunday])[0] == Offer { session: relay_at_8_03 }

  easy = run(2, :easy, saturday, 50, cover: :treadmill)
  expect tight_offers([on_sunday, easy])[0]
    == Offer { session: relay_at_8_03, partner: Session { ..easy, day: sunday } }

  second = Guide { ..ben_from_nine, hours: [free(saturday, 9, 12), free(sunday, 8, 9)] }
  expect tight_offers([easy, on_sunday], second: second).has(Offer {
    session: Session { ..easy, day: sunday, cover: :solo(ben) },
    partner: relay_at_8_03,
  })
}

test "a guide who can run it alone only from an odd minute is offered" {
  // The warm-up ends at 7:18, and 16 km takes 96 minutes, so 7:30 is too late.
  session = run(1, :long, saturday, 160, start: 720)
  warm_up = run(2, :easy, saturday, 30, cover: :treadmill, start: 420)
  var plan = Plan { sessions: [session, warm_up], guides: [volunteer(ana, [free(saturday, 7, 9)])] }
  guided = Session { ..session, start: 444, cover: :solo(ana) }
  expect offers_for(plan, session, dawn, [])[0].session == guided
  expect fit_week(edit plan, week_of(monday), dawn, []) == [guided]
}

test "she isn't kept waiting when no two of forty guides can cover a marathon" {
  marathon = run(1, :long, saturday, 422)
  hours = days_of(week_of(monday)).map(day => free(day, 6, 21))
  guides =
    List.filled_by(40, id => Guide { ..volunteer(ana, hours, longest: 200), id: GuideId(id) })
  var plan = Plan { sessions: [marathon], guides }
  expect offers_for(plan, marathon, dawn, []).map(it => it.session.cover) == [:treadmill]
  expect fit_week(edit plan, week_of(monday), dawn, []).is_empty()
}

// The offers for the first of the sessions, when she has no guides.
fn indoor_offers(sessions: [Session], free_time: FreeTime, now: Slot = dawn) -> List<Slot> {
  plan = Plan { sessions: copy sessions, free_time }
  offers_for(plan, sessions[0], now, []).map(it => it.session.slot())
}

test "a run stays on its day if her hours have room for it at an odd minute" {
  // The warm-up ends at 6:18, and 16 km takes 96 minutes, so 6:30 is too late.
  warm_up = run(2, :easy, tuesday, 30, cover: :treadmill, start: 360)
  mornings = FreeTime { hours: [free(tuesday, 6, 8), free(thursday, 6, 8)] }
  expect indoor_offers([run(1, :long, tuesday, 160), warm_up], mornings)
    == [Slot { day: tuesday, start: 384 }]
  expect indoor_offers([run(1, :long, tuesday, 171), warm_up], mornings)
    == [Slot { day: thursday, start: 375 }]
}

test "the treadmill is offered on another day only if her free time is what leaves no room" {
  easy = run(1, :easy, tuesday, 80, start: six_pm)
  on_wednesday = [Slot { day: tuesday + 1, start: six_pm }].list()
  evening = Slot { day: tuesday, start: each(20 * 60 + 12, 23 * 60 + 50) }
  expect indoor_offers([easy], office_hours, now: evening) == on_wednesday
  expect indoor_offers([easy], FreeTime {}, now: evening).all(it => it.day == tuesday)

  next_day = Slot { day: tuesday + 1, start: 0 }
  expect indoor_offers([easy], each(FreeTime {}, office_hours), now: next_day).is_empty()
  expect indoor_offers([easy], away(FreeTime {}, tuesday, tuesday), now: next_day) == on_wednesday
}

type Hour = Int where 7 <= it <= 10
type Kilometers = Int where 3 <= it <= 12
type Gap = Int where 0 <= it <= 2

// Three guides with mornings to spare, and up to six runs that spill into the next week.
fn busy_plan(
  runs: [(Kind, Weekday, Hour, Kilometers, Gap)],
  hours: [(Gap, Weekday, Hour)],
  gap: Gap,
) -> Plan {
  var plan = Plan {
    guides: [
      volunteer(ana, [], longest: 60),
      volunteer(ben, [], longest: 80),
      volunteer(cat, [], longest: 120),
    ],
    limits: Limits { recovery_days: gap },
  }

  for (guide, weekday, hour) in hours {
    plan.guides[guide].hours.push(free(monday + weekday, hour, hour + 2))
  }

  covers: List<Cover> = [:unguided, :treadmill, :solo(cat)]
  for id, (kind, weekday, hour, km, cover) in runs[..min(runs.size, 6)] {
    plan.put_session(
      run(id, kind, tuesday + weekday, km * 10, cover: covers[cover], start: hour * 60)
    )
  }

  plan
}

test "taking an offer never gives her a new problem" (
  runs: [(Kind, Weekday, Hour, Kilometers, Gap)],
  hours: [(Gap, Weekday, Hour)],
  gap: Gap,
) {
  set_time_limit(120s)
  plan = busy_plan(runs, hours, gap)
  session = plan.sessions.first() else return

  var fitted = plan
  _ = fit_week(edit fitted, session.week(), dawn, [])
  outcomes = offers_for(plan, session, dawn, []).map(it => it.applied_to(plan)) + [fitted]

  known = concerns_of(plan)
  for outcome in outcomes {
    expect concerns_of(outcome).all(concern => known.any(it => it.is_same_matter(concern)))
    expect outcome.distance_in(session.week()) == plan.distance_in(session.week())
  }
}
