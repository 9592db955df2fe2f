import ./fit { is_covered }
import ./fixtures { ana, ben, cat, dawn, free, run, saturday, volunteer }
import ./guide { Hours }
import ./session { Cover }

// This takes from 8 am to 9:30 am.
const long = run(1, :long, saturday, 150)

fn ways(guides: [Guide], others: [Session] = [], now: Slot = dawn) -> List<(Int, Cover)> {
  plan = Plan { sessions: [long] + others, guides: copy guides }
  placements(plan, long, saturday, now, []).map(it => (Int(it.start), it.cover))
}

test "each guide is offered once, at their nearest time" {
  guides = [volunteer(ana, [free(saturday, 10, 14)]), volunteer(ben, [free(saturday, 6, 9)])]
  expect ways(guides) == [(450, :solo(ben)), (600, :solo(ana))]
}

test "free hours that begin at an odd time are still used" {
  expect ways([volunteer(ana, [Hours { weekday: 5, from: 610, to: 700 }])]) == [(610, :solo(ana))]
}

test "she isn't sent out during another run, or in the past" {
  guides = [volunteer(ana, [free(saturday, 10, 14)])]
  expect ways(guides, others: [run(2, :easy, saturday, 50, start: 600)]) == [(630, :solo(ana))]
  expect ways(guides, now: Slot { day: saturday, start: 700 }) == [(705, :solo(ana))]
}

test "two guides share a run that's too long for either" {
  morning = [free(saturday, 7, 12)]
  expect ways([volunteer(ana, morning, longest: 55), volunteer(ben, morning, longest: 120)])
    == [(480, :relay(ana, ben, 50))]
  expect ways([volunteer(ana, morning, longest: 55), volunteer(ben, morning, longest: 95)])
    == [(480, :relay(ana, ben, 55))]
  expect ways([volunteer(ana, morning, longest: 55), volunteer(ben, morning, longest: 94)])
    .is_empty()
}

test "nobody is asked to run less than a kilometer of a relay" {
  (morning, longest) = ([free(saturday, 7, 12)], each(9, 10))
  found = ways([volunteer(ana, morning, longest: 145), volunteer(ben, morning, longest: longest)])
  expect found.is_empty() == (longest == 9)
}

test "the guide who's free first leads, and a relay on time comes before a guide who isn't" {
  guides = [
    volunteer(ana, [free(saturday, 9, 10)]),
    volunteer(ben, [free(saturday, 8, 9)]),
    volunteer(cat, [free(saturday, 15, 18)]),
  ]
  expect ways(guides) == [(480, :relay(ben, ana, 100)), (900, :solo(cat))]
}

type Hour = Int where 6 <= it <= 9
type Span = Int where 1 <= it <= 2
type Reach = Int where 5 <= it <= 16

test "a way is found whenever trying every minute and handover finds one" (
  a: (Hour, Span, Reach),
  b: (Hour, Span, Reach),
) {
  set_time_limit(120s)
  guides = [
    volunteer(ana, [free(saturday, a.0, a.0 + a.1)], longest: a.2 * 10),
    volunteer(ben, [free(saturday, b.0, b.0 + b.1)], longest: b.2 * 10),
  ]
  plan = Plan { guides: copy guides }

  var covers: List<Cover> = [:solo(ana), :solo(ben)]
  for at in 10..=140 { covers.extend([:relay(ana, ben, at), :relay(ben, ana, at)]) }

  var is_possible = false
  for start in 360..660 {
    if covers.any(cover => is_covered(plan, Session { ..long, start, cover })) {
      is_possible = true
      break
    }
  }

  expect ways(guides).is_empty() != is_possible
}
