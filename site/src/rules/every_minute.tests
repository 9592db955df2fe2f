// Compares what she's offered on a run's own day with a slow model, which tries every minute and
// every handover. The model shares no code with the search, and times are exact in it: they're in
// tenths of a second, and never rounded.
import random
import ./days { Slot }
import ./fixtures { ana, ben, cat, run, saturday, volunteer }
import ./guide { Guide, Hours }
import ./plan { Plan }
import ./search { offers_for }
import ./session { Cover, Session }

const minute = 600

fn time_at(session: Session, distance: Int) -> Int {
  session.start * minute + distance * session.pace
}

// `other` is her one other run that day, which isn't a relay.
data Morning { session: Session, other: Session, guides: List<Guide>, now: Slot }

fn Morning.can_guide(self, guide: Guide, timed: Session, from: Int, to: Int) -> Bool {
  run_already = if @other.cover == :solo(guide.id) { @other.distance } else { 0 }
  timed.pace >= guide.fastest
    and to - from + run_already <= guide.longest
    and guide.hours.any(
      it => it.from * minute <= time_at(timed, from) and time_at(timed, to) <= it.to * minute
    )
}

fn Morning.covers_at(self, start: Int) -> List<Cover> {
  timed = Session { ..@session, start }
  is_busy = time_at(timed, 0) < time_at(@other, @other.distance)
    and time_at(@other, 0) < time_at(timed, timed.distance)
  if is_busy or start <= @now.start { return [] }

  var covers = List<Cover>()
  for first in @guides {
    if @can_guide(first, timed, 0, timed.distance) { covers.push(:solo(first.id)) }
    for at in 10..=timed.distance - 10 {
      if not @can_guide(first, timed, 0, at) { continue }
      for second in @guides {
        if second.id != first.id and @can_guide(second, timed, at, timed.distance) {
          covers.push(:relay(first.id, second.id, at))
        }
      }
    }
  }

  covers
}

// The guides' hours end or begin within a minute or two of each other's, so few starts suit them.
fn tight_morning(seed: u32) -> Morning {
  var dice = random.new(seed)
  session = Session {
    ..run(1, :long, saturday, 20 + dice.below(60), start: 420 + dice.below(180)),
    pace: 300 + dice.below(121),
  }

  meeting = 510 + dice.below(60)
  guides = [ana, ben, cat].map(id => {
    early = Hours { weekday: 5, from: meeting - 5 - dice.below(60), to: meeting + dice.below(2) }
    late = Hours { weekday: 5, from: meeting + dice.below(2), to: meeting + 5 + dice.below(60) }
    hours: List<Hours> = match dice.below(3) {
      0 => [early]
      1 => [late]
      else => [early, late]
    }

    volunteer(id, hours, fastest: 280 + dice.below(50), longest: 9 + dice.below(session.distance))
  })

  covers: List<Cover> = [:treadmill, :solo(ana), :solo(ben)]
  other = run(
    2,
    :easy,
    saturday,
    1 + dice.below(15),
    cover: covers[dice.below(3)],
    start: 400 + dice.below(300),
  )
  Morning { session, other, guides, now: Slot { day: saturday, start: 420 + dice.below(100) } }
}

// Each guide could go the whole way, but has few minutes to spare once her other run is over.
fn hurried_morning(seed: u32) -> Morning {
  morning = tight_morning(seed)
  var dice = random.new(seed)
  ready = morning.other.end()
  guides = [ana, ben].map(id => {
    to = ready + morning.session.minutes() - 2 + dice.below(12)
    volunteer(id, [Hours { weekday: 5, from: ready - dice.below(5), to }])
  })

  Morning { ..morning, guides }
}

test "a relay that fits at any minute leaves her with a guided choice that day" (seed: u32) {
  set_time_limit(120s)
  compare_with_model(tight_morning(seed))
}

test "so does a guide who could run it alone" (seed: u32) {
  set_time_limit(120s)
  compare_with_model(hurried_morning(seed))
}

fn compare_with_model(morning: Morning) {
  session = morning.session
  plan = Plan { sessions: [session, morning.other], guides: morning.guides }
  offered = offers_for(plan, session, morning.now)
    .map(it => it.session)
    .filter(it => it.cover != :treadmill)
  expect offered.all(it => it.day == saturday and morning.covers_at(it.start).has(it.cover))

  starts = List.filled_by(1440, start => Int(start))
  usual_starts = starts.filter(start => {
    start % 15 == 0
      or start == session.start
      or plan.guides.any(guide => guide.hours.any(it => it.from == start))
  })

  good_starts = starts.filter(start => not morning.covers_at(start).is_empty())

  if usual_starts.any(start => not morning.covers_at(start).is_empty()) {
    expect not offered.is_empty() and offered.all(it => usual_starts.has(it.start))
  } else if good_starts.min_by(start => ((start - session.start).abs(), start)) is some(nearest) {
    guide_count = if morning.covers_at(nearest).any(it => it is :solo(_)) { 1 } else { 2 }
    expect not offered.is_empty()
      and offered.all(it => it.start == nearest and it.guides().size == guide_count)
  } else {
    expect offered.is_empty()
  }
}
