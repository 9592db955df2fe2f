// The plan that a first visit shows: eight weeks to a half marathon, with four guides.
import ./days { Week, Weekday, monday_of }
import ./guide { Guide, GuideId, Hours }
import ./measures { Distance }
import ./plan { Limits, Plan }
import ./session { Session, SessionId }

const priya = GuideId(1)
const marcus = GuideId(2)
const elena = GuideId(3)
const tom = GuideId(4)

// ownership.stet says which ids other guides have, and when one of these four is hers.
pub fn is_example_guide(id: GuideId) -> Bool { priya <= id <= tom }

const long_runs: List<Distance> = [140, 155, 170, 120, 185, 200, 140]
const half_marathon = 211

// A guide may count as told of such a run only because it came with the example.
pub fn is_example_run(id: SessionId, meeting_place: Str) -> Bool {
  example_plan(0).session(id)?.meeting_place == meeting_place
}

pub fn example_plan(first_week: Week) -> Plan {
  var weeks = long_runs.map(usual_week) + [race_week()]

  // Some runs are left without a guide, so that there's something to try.
  for edit session in weeks[0] {
    if session.kind == :tempo {
      session = Session { ..session, start: at(18), cover: :unguided }
    }
  }

  for edit session in weeks[2] {
    if session.cover != :treadmill { session.cover = :unguided }
  }

  var sessions = List<Session>()
  for number, week in weeks {
    for session in week {
      day = monday_of(first_week + number) + session.day
      sessions.push(Session { ..session, id: SessionId(sessions.size + 1), day })
    }
  }

  Plan { sessions, guides: example_guides(), limits: Limits { look_back: 2 } }
}

// The days are counted from the week's Monday, and the ids are filled in later.
fn usual_week(long_run: Distance) -> List<Session> {
  easy = Session {
    id: SessionId(0),
    kind: :easy,
    day: 2,
    start: at(18),
    distance: 50,
    pace: 390,
    cover: :treadmill,
  }

  at_track = Session {
    ..easy,
    start: at(6) + 30,
    cover: :solo(priya),
    meeting_place: "the track gate",
  }

  by_river = Session { ..easy, meeting_place: "the boathouse" }
  [
    Session { ..at_track, kind: :intervals, day: 1, distance: 70, pace: 345, surge: 300 },
    easy,
    Session { ..at_track, kind: :tempo, day: 3, distance: 60, pace: 330 },
    Session {
      ..by_river,
      kind: :long,
      day: 5,
      start: at(8),
      distance: long_run,
      pace: 380,
      cover: :solo(marcus),
    },
    Session { ..by_river, day: 6, start: at(10), distance: 40, cover: :solo(elena) },
  ]
}

fn race_week() -> List<Session> {
  [intervals, easy, _, long, _] = usual_week(half_marathon) else panic("a week has five runs")
  [intervals, easy, Session { ..long, kind: :race, pace: 355, meeting_place: "the bag drop" }]
}

pub fn example_guides() -> List<Guide> {
  [
    Guide {
      id: priya,
      name: "Priya",
      contact: "202 555 0114",
      fastest: 285,
      longest: 120,
      hours: each_of([1, 3], at(6), at(8)) + each_of([5], at(7), at(9)),
    },
    Guide {
      id: marcus,
      name: "Marcus",
      contact: "marcus@example.com",
      fastest: 345,
      longest: 250,
      hours: each_of([2], at(17), at(20)) + each_of([5, 6], at(7), at(12)),
    },
    Guide {
      id: elena,
      name: "Elena",
      contact: "202 555 0167",
      fastest: 360,
      longest: 100,
      hours: each_of([0, 3], at(17), at(20)) + each_of([5, 6], at(8) + 30, at(12)),
    },
    Guide {
      id: tom,
      name: "Tom",
      fastest: 300,
      longest: 80,
      hours: each_of([0, 2, 4], at(12), at(14)) + each_of([1], at(17) + 30, at(20)),
    },
  ]
}

fn at(hour: Int) -> Int { hour * 60 }

fn each_of(weekdays: [Weekday], from: Int, to: Int) -> List<Hours> {
  weekdays.map(weekday => Hours { weekday, from, to })
}
