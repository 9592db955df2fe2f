// Compares what she's offered on a run's own day with a slow model, which tries every minute and
// every handover. The model shares no code with the search, and times are exact in it: they're in
// tenths of a second, and never rounded.
import random
import ./days { Slot }
import ./duty { briefing_for }
import ./fixtures { ana, ben, cat, run, saturday, volunteer }
import ./free_time { FreeTime }
import ./guide { Guide, Hours }
import ./notice { LastTold }
import ./plan { Plan }
import ./search { offers_for }
import ./session { Cover, Session }

const minute = 600

fn time_at(session: Session, distance: Int) -> Int {
  session.start * minute + distance * session.pace
}

// `other` is her one other run that day, which isn't a relay.
data Morning {
  session: Session,
  other: Session,
  guides: List<Guide>,
  now: Slot,
  her_hours: List<Hours> = [],
  last_told: List<LastTold> = [],
}

fn Morning.has_warning(self, guide: Guide, from: Int, to: Int) -> Bool {
  from >= (@now.start + guide.notice * 60) * minute or @last_told.any(it => {
    (it.guide, it.duty.session, it.duty.day) == (guide.id, @session.id, saturday)
      and it.duty.leg.from * minute <= from
      and to <= it.duty.leg.to * minute
  })
}

fn Morning.can_guide(self, guide: Guide, timed: Session, from: Int, to: Int) -> Bool {
  run_already = if @other.cover == :solo(guide.id) { @other.distance } else { 0 }
  timed.pace >= guide.fastest
    and to - from + run_already <= guide.longest
    and @has_warning(guide, time_at(timed, from), time_at(timed, to))
    and guide.hours.any(
      it => it.from * minute <= time_at(timed, from) and time_at(timed, to) <= it.to * minute
    )
}

fn Morning.covers_at(self, start: Int) -> List<Cover> {
  timed = Session { ..@session, start }
  is_busy = time_at(timed, 0) < time_at(@other, @other.distance)
    and time_at(@other, 0) < time_at(timed, timed.distance)
  is_hers = @her_hours.is_empty()
    or @her_hours.any(it => it.from <= start and time_at(timed, timed.distance) <= it.to * minute)
  if is_busy or not is_hers or start <= @now.start { return [] }

  var covers = List<Cover>()
  for first in @guides {
    if @can_guide(first, timed, 0, timed.distance) { covers.push(:solo(first.id)) }
    for at in 10..=timed.distance - 10 {
      if not @can_guide(first, timed, 0, at) { continue }
      for second in @guides {
        if second.id != first.id and @can_guide(second, timed, at, timed.distance) {
          covers.push(:relay(first.id, second.id, at))
        }
      }
    }
  }

  covers
}

// The guides' hours end or begin within a minute or two of each other's, so few starts suit them.
fn tight_morning(seed: u32) -> Morning {
  var dice = random.new(seed)
  session = Session {
    ..run(1, :long, saturday, 20 + dice.below(60), start: 420 + dice.below(180)),
    pace: 300 + dice.below(121),
  }

  meeting = 510 + dice.below(60)
  guides = [ana, ben, cat].map(id => {
    early = Hours { weekday: 5, from: meeting - 5 - dice.below(60), to: meeting + dice.below(2) }
    late = Hours { weekday: 5, from: meeting + dice.below(2), to: meeting + 5 + dice.below(60) }
    hours: List<Hours> = match dice.below(3) {
      0 => [early]
      1 => [late]
      else => [early, late]
    }

    volunteer(id, hours, fastest: 280 + dice.below(50), longest: 9 + dice.below(session.distance))
  })

  covers: List<Cover> = [:treadmill, :solo(ana), :solo(ben)]
  other = run(
    2,
    :easy,
    saturday,
    1 + dice.below(15),
    cover: covers[dice.below(3)],
    start: 400 + dice.below(300),
  )
  Morning { session, other, guides, now: Slot { day: saturday, start: 420 + dice.below(100) } }
}

// Each guide could go the whole way, but has few minutes to spare once her other run is over.
fn hurried_morning(seed: u32) -> Morning {
  morning = tight_morning(seed)
  var dice = random.new(seed)
  ready = morning.other.end()
  guides = [ana, ben].map(id => {
    to = ready + morning.session.minutes() - 2 + dice.below(12)
    volunteer(id, [Hours { weekday: 5, from: ready - dice.below(5), to }])
  })

  Morning { ..morning, guides }
}

// The guides have the whole morning, so it's their notice and her own hours that leave few starts.
// Each may have been told of this run or her other one, today or tomorrow.
fn short_notice_morning(seed: u32) -> Morning {
  morning = tight_morning(seed)
  var dice = random.new(seed ^ 1)
  guides = morning.guides.map(guide => Guide {
    ..volunteer(guide.id, [Hours { weekday: 5, from: 420, to: 660 }]),
    longest: guide.longest + dice.below(20),
    notice: [0, 1, 1, 2, 48][dice.below(5)],
  })

  last_told = guides.flat_map(guide => {
    was = Session {
      ..if dice.below(6) == 0 { morning.other } else { morning.session },
      day: saturday + dice.below(6) / 5,
      start: morning.now.start + dice.below(60),
      distance: 10 + dice.below(80),
      cover: :solo(guide.id),
    }

    briefing_for(Plan { sessions: [was] }, guide).duties
      .map(duty => LastTold { guide: guide.id, duty })
  })

  her_hours = List.filled_by(dice.below(3), _ => {
    from = morning.now.start - 10 + dice.below(90)
    Hours { weekday: 5, from, to: from + morning.session.minutes() - 1 + dice.below(20) }
  })

  Morning { ..morning, guides, her_hours, last_told }
}

test "a relay that fits at any minute leaves her with a guided choice that day" (seed: u32) {
  set_time_limit(120s)
  compare_with_model(tight_morning(seed))
}

test "a guide who fits alone at any minute leaves her with a guided choice that day" (seed: u32) {
  set_time_limit(120s)
  compare_with_model(hurried_morning(seed))
}

test "a guide or relay is offered if her hours and their notice allow any minute" (seed: u32) {
  set_time_limit(120s)
  compare_with_model(short_notice_morning(seed))
}

fn compare_with_model(morning: Morning) {
  session = morning.session
  plan = Plan {
    sessions: [session, morning.other],
    guides: morning.guides,
    free_time: FreeTime { hours: morning.her_hours },
  }

  offered = offers_for(plan, session, morning.now, morning.last_told)
    .map(it => it.session)
    .filter(it => it.cover != :treadmill)
  expect offered.all(it => it.day == saturday and morning.covers_at(it.start).has(it.cover))

  starts = List.filled_by(1440, start => Int(start))
  usual_starts = starts.filter(start => {
    start % 15 == 0
      or start == session.start
      or morning.her_hours.any(it => it.from == start)
      or plan.guides.any(guide => guide.hours.any(it => it.from == start))
  })

  good_starts = starts.filter(start => not morning.covers_at(start).is_empty())

  if usual_starts.any(start => not morning.covers_at(start).is_empty()) {
    expect not offered.is_empty() and offered.all(it => usual_starts.has(it.start))
  } else if good_starts.min_by(start => ((start - session.start).abs(), start)) is some(nearest) {
    guide_count = if morning.covers_at(nearest).any(it => it is :solo(_)) { 1 } else { 2 }
    expect not offered.is_empty()
      and offered.all(it => it.start == nearest and it.guides().size == guide_count)
  } else {
    expect offered.is_empty()
  }
}
