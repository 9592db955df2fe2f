import random
import ./concerns { concerns_of }
import ./days { week_of }
import ./fixtures { ana, ben, dawn, free, monday, run, saturday, six_pm, tuesday, volunteer }
import ./session { Cover, Kind }

test "a copy never takes the id of a run that's in the plan" {
  plan = Plan { sessions: [run(1, :easy, tuesday, 50), run(2, :long, saturday, 140)] }
  next = repeated(plan, week_of(monday), 1, dawn)
  expect next.sessions
    == plan.sessions + [run(3, :easy, tuesday + 7, 50), run(4, :long, saturday + 7, 140)]
}

test "a guide who can't do both of a day's copies keeps the earlier" {
  plan = Plan {
    sessions: [
      run(1, :easy, tuesday, 60, cover: :solo(ana)),
      run(2, :tempo, tuesday, 60, cover: :solo(ana), start: six_pm),
    ],
    guides: [volunteer(ana, [free(tuesday, 6, 21)], longest: 100)],
  }

  next = repeated(plan, week_of(monday), 3, dawn)
  expect next.sessions[2..].map(it => it.cover) == [:solo(ana), :unguided]
}

test "a built week grows from the copied week's own longest run, even if that's a race" {
  plan = Plan {
    sessions: [
      run(1, :long, saturday - 7, 300),
      run(2, :easy, tuesday, 100),
      run(3, :race, saturday, 105),
    ],
    limits: Limits { long_run_growth: 0, look_back: 4 },
  }

  next = built_up(plan, week_of(monday), 4, dawn)
  expect next.sessions[3..].map(it => Int(it.distance)) == [105, 105]
}

// Its last week begins on `monday`. The runs are in no order, and may have a break before them.
fn drawn_plan(seed: u32, limits: Limits) -> Plan {
  var dice = random.new(seed)
  covers: List<Cover> = [:unguided, :treadmill, :solo(ana), :solo(ana), :relay(ben, ana, 5)]
  sessions = List.filled_by(8, id => {
    day = monday + dice.below(3) - 7 * if id < 5 { 0 } else { dice.below(9) }
    distance = [6, 60, 100, 1961][dice.below(4)] + dice.below(40)
    (kind, cover) = (Kind.all[dice.below(6)], covers[dice.below(5)])
    Session {
      ..run(id, kind, day, distance, cover: cover, start: 420 + 60 * dice.below(4)),
      surge: 330,
      meeting_place: "gate {id}",
    }
  })

  hours = List.filled_by(3, weekday => free(monday + weekday, 7, 11))
  Plan { sessions, guides: [volunteer(ana, hours, longest: 200), volunteer(ben, hours)], limits }
}

// As she'd do it by hand: a little longer each time, until that would be too far.
fn stretched_by_hand(was: Session, week: [Session], limits: Limits) -> Int {
  var distance: Int = was.distance
  while was.kind != :race
      and distance < 2000
      and (distance + 1 - was.distance) * 100 <= was.distance * limits.weekly_growth
      and week.any(it => distance + 1 - it.distance <= limits.long_run_growth) {
    distance += 1
  }

  distance
}

test "a built week agrees with one that's stretched by hand, and breaks no limit" (
  seed: u32,
  limits: Limits,
) {
  (plan, week) = (drawn_plan(seed, limits), week_of(monday))
  next = built_up(plan, week, 0, dawn)
  (runs, built) = (plan.sessions_in(week), next.sessions_in(week + 1))
  expect next == Plan { ..plan, sessions: plan.sessions + built } and built.size == runs.size

  for at, was in runs {
    (id, distance) = (built[at].id, stretched_by_hand(was, runs, limits))
    longer = Session { ..was, id, day: was.day + 7, distance }
    so_far = Plan { ..plan, sessions: built[..at].list() }
    expect built[at]
      == if is_covered(so_far, longer) { longer } else { Session { ..longer, cover: :unguided } }
  }

  expect not concerns_of(next).any(
    it => it.is_in(week + 1) and it is :big_week(_, _) | :big_run(_, _) | :wrong_guide(_, _, _)
  )
}
