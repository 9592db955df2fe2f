import ./fixtures { away, free, monday, office_hours, run, sunday, tuesday, wednesday }

// It takes an hour.
fn ten_km(day: Day, start: Int) -> Session { run(1, :easy, day, 100, start: start) }

test "a run has to lie wholly within one stretch of her hours" {
  expect office_hours.allows(ten_km(tuesday, each(360, 420, 1020, 1200)))
  expect office_hours.conflict(ten_km(tuesday, each(359, 421, 720, 1201))) == :outside_hours
  expect not office_hours.allows(Session { ..ten_km(tuesday, 420), pace: 361 })
  expect not office_hours.allows(run(1, :long, tuesday, 1200, start: 360))
  expect not office_hours.allows(ten_km(sunday, 420))
}

test "her hours end at midnight, but with none a run may go on into a day that she's away" {
  late = ten_km(monday, 1410)
  expect not FreeTime { hours: [free(monday, 20, 24), free(tuesday, 0, 2)] }.allows(late)
  expect away(FreeTime {}, tuesday, tuesday).allows(late)
}

test "being away comes before her hours, and a race is exempt from both" {
  traveling = away(office_hours, tuesday, wednesday)
  session = ten_km(each(tuesday, wednesday), each(420, 720))
  expect traveling.conflict(session) == :away
  expect traveling.allows(Session { ..session, kind: :race })
  expect traveling.allows(ten_km(each(monday, wednesday + 1), 420))
}

test "she's busy in just the minutes when the shortest run wouldn't fit" (hours: List<Hours>) {
  free_time = away(
    FreeTime { hours: hours.map(it => Hours { ..it, weekday: it.weekday % 2 }) },
    sunday,
    sunday,
  )
  for day in [monday, wednesday, sunday] {
    busy = free_time.busy_on(day)
    for start in 0..minutes_per_day {
      is_free = free_time.allows(run(1, :easy, day, 1, start: start))
      expect busy.count(it => it.from <= start < it.to) == if is_free { 0 } else { 1 }
    }
  }
}
