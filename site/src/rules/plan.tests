import ./days { week_of }
import ./fixtures { ana, ben, dawn, monday, run, sunday, tuesday, volunteer }
import ./session { Cover }

fn booked_plan() -> Plan {
  Plan {
    sessions: [
      run(1, :easy, sunday, 50, cover: :solo(ana)),
      run(2, :long, monday, 150, cover: :relay(ben, ana, 70)),
      run(3, :easy, monday, 40, cover: :solo(ben), start: 360),
      run(4, :easy, sunday + 1, 33, cover: :treadmill),
    ],
    guides: [volunteer(ana, []), volunteer(ben, [])],
  }
}

test "a week runs from Monday to Sunday, in order of time" {
  plan = booked_plan()
  expect plan.sessions_in(week_of(monday)).map(it => Int(it.id)) == [3, 2, 1]
  expect plan.distance_in(week_of(monday)) == 240
  expect plan.distance_in(week_of(monday) + 1) == 33
}

test "a cancellation takes the guide off those days alone, and is recorded once" {
  var plan = booked_plan()
  absence = Absence { first: monday, last: tuesday }
  plan.cancel(ana, absence, dawn)
  plan.cancel(ana, absence, dawn)
  expect plan.sessions.map(it => it.cover) == [:solo(ana), :unguided, :solo(ben), :treadmill]
  expect plan.guides.map(it => it.absences.size) == [1, 0]

  plan.remove_absence(ana, absence)
  expect not plan.guides[0].is_away(monday)
}

test "a relay keeps both guides once all of it has ended, and not just a leg" {
  // Ben runs from 8 am to 8:42 am, and Ana on until 9:30 am.
  (minute, cover) = each((569, Cover.unguided), (570, Cover.relay(ben, ana, 70)))
  var plan = booked_plan()
  plan.cancel(ben, Absence { first: monday, last: monday }, Slot { day: monday, start: minute })
  expect plan.sessions.map(it => it.cover) == [:solo(ana), cover, :solo(ben), :treadmill]
}

test "removing a guide leaves their runs in the plan" {
  var plan = booked_plan()
  plan.remove_guide(ana)
  expect plan.sessions.map(it => it.cover) == [:unguided, :unguided, :solo(ben), :treadmill]
  expect plan.guides.map(it => it.name) == ["Ben"]
}
