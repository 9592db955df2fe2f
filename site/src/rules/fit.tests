import ./fixtures { ana, ben, free, monday, run, tuesday, volunteer }
import ./guide { Absence }

// This takes from 8 am to 9 am, and is at each of Ana's limits exactly.
const ten_km = run(1, :tempo, monday, 100)
const just_able = volunteer(ana, [free(monday, 8, 9)], fastest: 360, longest: 100)

fn verdict(session: Session) -> Misfit? { solo_misfit(Plan {}, just_able, session) }

test "a guide can be taken up to each limit, and not past it" {
  expect verdict(ten_km) is none
  expect verdict(Session { ..ten_km, pace: 359 }) == :too_fast
  expect verdict(Session { ..ten_km, surge: 359 }) == :too_fast
  expect verdict(Session { ..ten_km, distance: 101 }) == :too_far(101)
  expect verdict(Session { ..ten_km, start: 479 }) == :not_free
  expect verdict(Session { ..ten_km, pace: 361 }) == :not_free
  expect verdict(Session { ..ten_km, day: tuesday }) == :not_free
}

test "a guide is away on the first and last days of an absence" {
  guide = Guide { ..just_able, absences: [Absence { first: monday, last: monday + 7 }] }
  expect solo_misfit(Plan {}, guide, ten_km) == :away
  expect solo_misfit(Plan {}, guide, Session { ..ten_km, day: monday + 7 }) == :away
  expect solo_misfit(Plan {}, guide, Session { ..ten_km, day: monday + 14 }) is none
}

test "a guide's other runs that day use up their distance and their time" {
  guide = volunteer(ana, [free(monday, 6, 20)], longest: 150)
  booked = Session { ..ten_km, cover: :solo(ana) }
  plan = Plan { sessions: [booked, run(3, :easy, tuesday, 90, cover: :solo(ana))], guides: [guide] }
  expect solo_misfit(plan, guide, booked) is none
  expect solo_misfit(plan, guide, run(2, :easy, monday, 50, start: 540)) is none
  expect solo_misfit(plan, guide, run(2, :easy, monday, 51, start: 540)) == :too_far(151)
  expect solo_misfit(plan, guide, run(2, :easy, monday, 50, start: 539)) == :double_booked
}

test "each guide of a relay has to fit only their own leg" {
  plan = Plan { guides: [just_able, volunteer(ben, [free(monday, 9, 10)], longest: 100)] }
  expect is_covered(plan, run(1, :long, monday, 200, cover: :relay(ana, ben, 100)))
  expect not is_covered(plan, run(1, :long, monday, 200, cover: :relay(ben, ana, 100)))
  expect not is_covered(plan, run(1, :long, monday, 190, cover: :relay(ana, ben, 99)))
  expect not is_covered(plan, run(1, :long, monday, 200))
  expect is_covered(plan, run(1, :long, monday, 200, cover: :treadmill))
}
