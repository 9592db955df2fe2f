import ./fixtures { ana, ben, cat, monday, run, tuesday }

test "both guides of a relay are there for the minute of the handover" {
  relay = run(1, :long, monday, 150, cover: :relay(ana, ben, 72))
  expect relay.leg_of(ana) == Leg { from: 480, to: 524, distance: 72 }
  expect relay.leg_of(ben) == Leg { from: 523, to: 570, distance: 78 }
  expect relay.leg_of(cat) is none
}

test "a relay that's cut back to its handover needs only its first guide" {
  relay = run(1, :long, monday, 150, cover: :relay(ana, ben, 70))
  expect relay.stretched_to(71).cover == :relay(ana, ben, 70)
  expect relay.stretched_to(70).cover == :solo(ana)
}

test "sessions overlap across midnight, but not if they only touch" {
  late = run(1, :easy, monday, 100, start: 1410)
  expect late.overlaps(run(2, :easy, tuesday, 50, start: 29))
  expect not late.overlaps(run(2, :easy, tuesday, 50, start: 30))
}

test "the top pace is the faster of the average and the surge" {
  steady = run(1, :intervals, monday, 80)
  expect steady.top_pace() == 360
  expect Session { ..steady, surge: 290 }.top_pace() == 290
  expect Session { ..steady, surge: 400 }.top_pace() == 360
}
