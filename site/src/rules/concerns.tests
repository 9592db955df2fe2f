import ./days { week_of }
import ./fixtures { ana, dawn_of, free, monday, run, sunday, tuesday, volunteer, wednesday }

test "recovery is counted in whole days, across the end of a week too" {
  long = run(1, :long, sunday, 100, cover: :treadmill)
  tempo = run(2, :tempo, sunday + 1, 100, cover: :treadmill)
  found = concerns_of(Plan { sessions: [tempo, long] })
  expect found == [:short_recovery(long, tempo)]
  expect found[0].is_in(week_of(sunday)) and found[0].is_in(week_of(sunday + 1))
  expect not found[0].is_over(dawn_of(sunday + 1)) and found[0].is_over(dawn_of(sunday + 2))

  expect concerns_of(Plan { sessions: [Session { ..tempo, day: sunday + 2 }, long] }).is_empty()
  expect concerns_of(Plan { sessions: [Session { ..tempo, kind: :easy }, long] }).is_empty()
}

test "the longest recovery gap is still seen" {
  sessions = [
    run(1, :long, monday, 90, cover: :treadmill),
    run(2, :race, sunday, 90, cover: :treadmill),
  ]
  expect concerns_of(Plan { sessions, limits: Limits { recovery_days: 6 } }).size == 1
  expect concerns_of(Plan { sessions, limits: Limits { recovery_days: 5 } }).is_empty()
}

test "an outdoor run needs a guide who fits" {
  guide = volunteer(ana, [free(monday, 8, 9)])
  sessions = [
    run(1, :easy, monday, 50, cover: :solo(ana)),
    run(2, :easy, tuesday, 50, cover: :solo(ana)),
    run(3, :easy, wednesday, 50),
  ]
  expect concerns_of(Plan { sessions, guides: [guide] })
    == [:wrong_guide(sessions[1], guide, :not_free), :no_guide(sessions[2])]
}

test "two sessions that change places are still the same matter" {
  (a, b) = (run(1, :long, monday, 90), run(2, :race, tuesday, 90))
  expect Concern.short_recovery(a, b).is_same_matter(:short_recovery(b, a))
  expect not Concern.short_recovery(a, b).is_same_matter(:overlap(a, b))
}
