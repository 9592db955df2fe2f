import random
import ./fixtures { monday, run }
import ./measures { Distance }

// A plan with one run in each week, or none where the distance is 0.
fn weeks_of(distances: [Int], limits: Limits = Limits {}) -> List<Load> {
  var plan = Plan { limits }
  for week, distance in reverse distances {
    if distance > 0 {
      plan.put_session(run(week, :easy, monday + week * 7, distance))
    }
  }

  weekly_loads(plan)
}

test "a week may grow by exactly the limit" {
  loads = weeks_of([300, 330, 364])
  expect loads.map(it => it.is_too_big(Limits {})) == [false, false, true]
  expect loads.map(it => it.growth_percent()) == [none, 10, 11]
}

test "the longest run may grow by exactly the limit" {
  expect weeks_of([100, 120, 141]).map(it => it.has_too_long_a_run(Limits {}))
    == [false, false, true]
}

test "an empty week is passed over when an increase is measured" {
  expect weeks_of([300, 0, 400]).map(it => it.base?.total) == [none, 300]
}

test "three empty weeks halve the base, rounding up, and two don't" {
  expect weeks_of([401, 0, 0, 400])[1].base == Volume { total: 401, longest: 401 }
  back = weeks_of([401, 0, 0, 0, 400])[1]
  expect back.base == Volume { total: 201, longest: 201 } and back.weeks_off == 3
  expect weeks_of([1, 0, 0, 0, 1])[1].growth_percent() == 0
}

test "no week looks back past a break, and nor does the first week after another" {
  loads =
    weeks_of([600, 400, 0, 0, 0, 220, 200, 0, 0, 0, 0, 90, 80], limits: Limits { look_back: 4 })
  expect loads.map(it => it.base?.total) == [none, 600, 300, 220, 110, 90]
  expect loads.map(it => it.weeks_off) == [none, none, 3, none, 4, none]
}

// This walks the calendar a week at a time, as she would.
test "each week's base agrees with a diary of the weeks since her last break" (
  seed: u32,
  limits: Limits,
) {
  var dice = random.new(seed)
  distances = List.filled_by(40, _ => if dice.below(2) == 0 { 0 } else { 1 + dice.below(500) })
  var diary = List<Int>(), bases = List<Int?>(), empty_weeks = 0
  for distance in distances {
    if distance == 0 {
      empty_weeks += 1
      continue
    }

    most = diary[max(0, diary.size - limits.look_back)..].max()
    bases.push(if empty_weeks >= 3 { most.map(it => it - it / 2) } else { most })
    if empty_weeks >= 3 { diary.clear() }
    diary.push(distance)
    empty_weeks = 0
  }

  expect weeks_of(distances, limits: limits).map(it => it.base?.total) == bases
}

test "looking further back forgives a return from a lighter week" {
  expect weeks_of([300, 200, 320])[2].is_too_big(Limits {})
  loads = weeks_of([300, 200, 210, 320], limits: Limits { look_back: 2 })
  expect loads.map(it => it.base?.total) == [none, 300, 300, 210]
}

test "a week is too big just when the growth that's shown is over the limit" (
  a: Distance,
  b: Distance,
  limits: Limits,
) {
  load = weeks_of([a, b], limits: limits)[1]
  expect load.is_too_big(limits) == ((load.growth_percent() else 0) > limits.weekly_growth)
}
