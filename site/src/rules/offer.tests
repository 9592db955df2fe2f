import ./fixtures { ana, dawn, free, friday, monday, run, saturday, sunday, thursday, volunteer }

const long = run(1, :long, saturday, 100)
const tempo = run(2, :tempo, thursday, 60, cover: :treadmill)

const week = Plan {
  sessions: [long, tempo],
  guides: [
    volunteer(ana, [
      free(monday, 8, 9),
      free(thursday, 8, 9),
      free(friday, 8, 9),
      free(sunday, 8, 9),
    ]),
  ],
}

fn long_on(day: Int) -> Offer {
  Offer { session: Session { ..long, day, cover: :solo(ana) } }
}

test "a move to a day when the guide is free is safe" {
  expect long_on(sunday).is_safe(week, dawn, [])
  expect long_on(sunday).applied_to(week).sessions.map(it => it.day) == [sunday, thursday]
}

test "an offer is refused for each rule that it breaks" {
  expect not long_on(saturday).is_safe(week, dawn, [])  // Ana isn't free.
  expect not long_on(friday).is_safe(week, dawn, [])  // It's the day after the tempo run.
  expect not long_on(monday + 7).is_safe(week, dawn, [])  // It's in another week.
  expect not long_on(monday).is_safe(week, Slot { day: monday, start: 480 }, [])  // It's too late.
  expect not Offer { session: long_on(sunday).session.stretched_to(90) }.is_safe(week, dawn, [])
  expect not Offer { session: long }.is_safe(week, dawn, [])
}

test "a swap is judged by where both sessions end up" {
  expect not long_on(thursday).is_safe(week, dawn, [])
  swap = Offer { ..long_on(thursday), partner: Session { ..tempo, day: saturday } }
  expect swap.is_safe(week, dawn, [])
}

test "recovery is kept before next week's first hard session" {
  var plan = week
  plan.put_session(run(3, :hills, monday + 7, 50))
  expect not long_on(sunday).is_safe(plan, dawn, [])
}

test "a run that she put inside the gap herself can still be given a guide" {
  var plan = week
  plan.put_session(Session { ..long, day: friday })
  expect long_on(friday).is_safe(plan, dawn, [])
}

test "an offer may touch another of her runs, but not overlap it" {
  var plan = week
  start = each(539, 540)
  plan.put_session(run(3, :easy, sunday, 50, cover: :treadmill, start: start))
  expect long_on(sunday).is_safe(plan, dawn, []) == (start == 540)
}

test "a race may be given a guide, and nothing else" {
  race = run(1, :race, sunday, 50)
  plan = Plan { ..week, sessions: [race] }
  guided = Session { ..race, cover: :solo(ana) }
  expect Offer { session: guided }.is_safe(plan, dawn, [])
  expect not Offer { session: Session { ..guided, start: 495 } }.is_safe(plan, dawn, [])
  expect not Offer { session: Session { ..guided, day: friday } }.is_safe(plan, dawn, [])
  expect not Offer { session: Session { ..race, cover: :treadmill } }.is_safe(plan, dawn, [])
}
