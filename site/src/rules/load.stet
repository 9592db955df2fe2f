// How much she runs each week, against her own limits on increases.
import ./days { Week }
import ./plan { Limits, LookBack, Plan, week_distance }
import ./session { Session }

// This many empty weeks in a row are a break.
const shortest_break = 3

// A week's distance and its longest run, in tenths of a kilometer.
pub data Volume { total: Int, longest: Int }

// `base` is what the week is measured against. The plan's first week has none. `weeks_off` is the
// length of the break, if this is the first week back from one.
pub data Load { key week: Week, volume: Volume, base: Volume?, weeks_off: Int? }

spec fn is_volume_of(sessions: [Session], week: Week, volume: Volume) -> Bool {
  volume.total == week_distance(sessions, week)
    and (every run in sessions { run.day / 7 != week or run.distance <= volume.longest })
    and any run in sessions { run.day / 7 == week and run.distance == volume.longest }
}

// The total and the longest run may come from different weeks.
spec fn is_peak_of(loads: [Load], base: Volume?) -> Bool {
  peak = base else return loads.is_empty()
  (every load in loads {
    load.volume.total <= peak.total and load.volume.longest <= peak.longest
  })
    and (any load in loads { load.volume.total == peak.total })
    and any load in loads { load.volume.longest == peak.longest }
}

// The week at `at` is among the last few of `earlier`, and no break lies between it and the last.
spec fn is_in_view(earlier: [Load], at: Int, look_back: LookBack) -> Bool {
  at >= earlier.size - look_back
    and every next in at + 1..earlier.size { earlier[next].week - earlier[next - 1].week <= 3 }
}

spec fn share_of(amount: Int, is_halved: Bool) -> Int {
  if is_halved { (amount + 1).floor_div(2) } else { amount }
}

// A week's base is the most in the weeks that are in view, or half of that after a break.
spec fn is_measured_against(earlier: [Load], load: Load, look_back: LookBack) -> Bool {
  last = earlier.last() else return load.base is none and load.weeks_off is none
  base = load.base else return false
  is_back = load.week - last.week > 3
  (if is_back { load.weeks_off == load.week - last.week - 1 } else { load.weeks_off is none })
    and (every at, past in earlier {
      if is_in_view(earlier, at, look_back) {
        share_of(past.volume.total, is_back) <= base.total
          and share_of(past.volume.longest, is_back) <= base.longest
      }
    })
    and (any at, past in earlier {
      is_in_view(earlier, at, look_back) and share_of(past.volume.total, is_back) == base.total
    })
    and any at, past in earlier {
      is_in_view(earlier, at, look_back) and share_of(past.volume.longest, is_back) == base.longest
    }
}

// One for each week that has any running, in order. An empty week is never a base, since nothing at
// all could follow it.
pub fn weekly_loads(plan: Plan) -> List<Load> {
  claim every run in plan.sessions {
    any load in result { load.week == run.day / 7 }
  }

  claim every at in 1..result.size { result[at - 1].week < result[at].week }
  claim every load in result { is_volume_of(plan.sessions, load.week, load.volume) }
  claim every at, load in result {
    is_measured_against(result[..at], load, plan.limits.look_back)
  }

  sessions = plan.sessions.sorted_by(it => it.day)
  var volumes = Map<Week, Volume>()
  for at, session in sessions {
    invariant every run in sessions[..at] { volumes.has(run.day / 7) }
    invariant every week, volume in volumes { is_volume_of(sessions[..at], week, volume) }
    invariant every i in 1..volumes.size { volumes.keys()[i - 1] < volumes.keys()[i] }

    edit volume = volumes.get_or_insert(session.week(), Volume { total: 0, longest: 0 })
    volume.total += session.distance
    volume.longest = max(volume.longest, session.distance)
  }

  var loads = List<Load>()
  for week, volume in volumes {
    invariant loads.size + _rest.size() == volumes.size
    invariant every at, load in loads {
      load.week == volumes.entry_list()[at].key and load.volume == volumes.entry_list()[at].value
    }

    loads.push(load_after(loads, week, volume, plan.limits.look_back))
  }

  loads
}

fn load_after(earlier: [Load], week: Week, volume: Volume, look_back: LookBack) -> Load {
  claim result.week == week and result.volume == volume
  claim is_measured_against(earlier, result, look_back)

  last = earlier.last() else return Load { week, volume, base: none, weeks_off: none }
  peak = peak_of(earlier[first_in_view(earlier, look_back)..])
  weeks_off = break_between(last.week, week)
  Load { week, volume, base: if weeks_off is none { peak } else { peak.map(halved) }, weeks_off }
}

// How many weeks she was off, if that's enough to be a break.
fn break_between(earlier: Week, later: Week) -> Int? {
  empty_weeks = later - earlier - 1
  if empty_weeks >= shortest_break { empty_weeks } else { none }
}

// Where the look back stops, which is never before the first week back from a break.
fn first_in_view(earlier: [Load], look_back: LookBack) -> Int {
  proved require not earlier.is_empty()
  claim 0 <= result < earlier.size
  claim every at in 0..earlier.size { is_in_view(earlier, at, look_back) == (at >= result) }

  var first = earlier.size - 1
  while first > max(0, earlier.size - look_back)
      and break_between(earlier[first - 1].week, earlier[first].week) is none {
    first -= 1
  }

  first
}

fn halved(volume: Volume) -> Volume {
  Volume { total: volume.total.ceil_div(2), longest: volume.longest.ceil_div(2) }
}

fn peak_of(loads: [Load]) -> Volume? {
  claim is_peak_of(loads, result)

  Volume {
    total: try loads.map(it => it.volume.total).max(),
    longest: try loads.map(it => it.volume.longest).max(),
  }
}

// The most that her limits allow after `base`.
pub fn ceiling(base: Volume, limits: Limits) -> Volume {
  claim result.total * 100 <= base.total * (100 + limits.weekly_growth) < (result.total + 1) * 100
  claim result.longest - base.longest == limits.long_run_growth

  Volume {
    total: (base.total * (100 + limits.weekly_growth)).floor_div(100),
    longest: base.longest + limits.long_run_growth,
  }
}

pub fn Load.is_too_big(self, limits: Limits) -> Bool {
  @base is some(base) and @volume.total > ceiling(base, limits).total
}

pub fn Load.has_too_long_a_run(self, limits: Limits) -> Bool {
  @base is some(base) and @volume.longest > ceiling(base, limits).longest
}

// This is rounded up, so that a week that's over a limit of 10% is never said to be up 10%.
pub fn Load.growth_percent(self) -> Int? {
  base = try @base
  ((@volume.total - base.total) * 100).ceil_div(base.total)
}
