import ./fixtures { monday, run }
import ./measures { Distance }

// A plan with one run in each week, or none where the distance is 0.
fn weeks_of(distances: [Int], limits: Limits = Limits {}) -> List<Load> {
  var plan = Plan { limits }
  for week, distance in reverse distances {
    if distance > 0 {
      plan.put_session(run(week, :easy, monday + week * 7, distance))
    }
  }

  weekly_loads(plan)
}

test "a week may grow by exactly the limit" {
  loads = weeks_of([300, 330, 364])
  expect loads.map(it => it.is_too_big(Limits {})) == [false, false, true]
  expect loads.map(it => it.growth_percent()) == [none, 10, 11]
}

test "the longest run may grow by exactly the limit" {
  expect weeks_of([100, 120, 141]).map(it => it.has_too_long_a_run(Limits {}))
    == [false, false, true]
}

test "an empty week is passed over" {
  expect weeks_of([300, 0, 400]).map(it => it.base?.total) == [none, 300]
}

test "looking further back forgives a return from a lighter week" {
  expect weeks_of([300, 200, 320])[2].is_too_big(Limits {})
  loads = weeks_of([300, 200, 210, 320], limits: Limits { look_back: 2 })
  expect loads.map(it => it.base?.total) == [none, 300, 300, 210]
}

test "a week is too big just when the growth that's shown is over the limit" (
  a: Distance,
  b: Distance,
  limits: Limits,
) {
  load = weeks_of([a, b], limits: limits)[1]
  expect load.is_too_big(limits) == ((load.growth_percent() else 0) > limits.weekly_growth)
}
