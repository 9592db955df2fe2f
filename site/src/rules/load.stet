// How much she runs each week, against her own limits on increases.
import ./days { Week }
import ./plan { Limits, Plan, week_distance }
import ./session { Session }

// A week's distance and its longest run, in tenths of a kilometer.
pub data Volume { total: Int, longest: Int }

// `base` is what the week is measured against. The plan's first week has none.
pub data Load { key week: Week, volume: Volume, base: Volume? }

spec fn is_volume_of(sessions: [Session], week: Week, volume: Volume) -> Bool {
  volume.total == week_distance(sessions, week)
    and (every run in sessions { run.day / 7 != week or run.distance <= volume.longest })
    and any run in sessions { run.day / 7 == week and run.distance == volume.longest }
}

// The total and the longest run may come from different weeks.
spec fn is_peak_of(loads: [Load], base: Volume?) -> Bool {
  peak = base else return loads.is_empty()
  (every load in loads {
    load.volume.total <= peak.total and load.volume.longest <= peak.longest
  })
    and (any load in loads { load.volume.total == peak.total })
    and any load in loads { load.volume.longest == peak.longest }
}

// One for each week that has any running, in order. An empty week is passed over, since nothing at
// all could follow it if it were a base.
pub fn weekly_loads(plan: Plan) -> List<Load> {
  claim every run in plan.sessions {
    any load in result { load.week == run.day / 7 }
  }

  claim every at in 1..result.size { result[at - 1].week < result[at].week }
  claim every load in result { is_volume_of(plan.sessions, load.week, load.volume) }
  claim every at, load in result {
    is_peak_of(result[max(0, at - plan.limits.look_back)..at], load.base)
  }

  sessions = plan.sessions.sorted_by(it => it.day)
  var volumes = Map<Week, Volume>()
  for at, session in sessions {
    invariant every run in sessions[..at] { volumes.has(run.day / 7) }
    invariant every week, volume in volumes { is_volume_of(sessions[..at], week, volume) }
    invariant every i in 1..volumes.size { volumes.keys()[i - 1] < volumes.keys()[i] }

    edit volume = volumes.get_or_insert(session.week(), Volume { total: 0, longest: 0 })
    volume.total += session.distance
    volume.longest = max(volume.longest, session.distance)
  }

  var loads = List<Load>()
  for week, volume in volumes {
    invariant loads.size + _rest.size() == volumes.size
    invariant every at, load in loads {
      load.week == volumes.entry_list()[at].key and load.volume == volumes.entry_list()[at].value
    }

    base = peak_of(loads[max(0, loads.size - plan.limits.look_back)..])
    loads.push(Load { week, volume, base })
  }

  loads
}

fn peak_of(loads: [Load]) -> Volume? {
  claim is_peak_of(loads, result)

  Volume {
    total: try loads.map(it => it.volume.total).max(),
    longest: try loads.map(it => it.volume.longest).max(),
  }
}

// The most that her limits allow after `base`.
pub fn ceiling(base: Volume, limits: Limits) -> Volume {
  claim result.total * 100 <= base.total * (100 + limits.weekly_growth) < (result.total + 1) * 100
  claim result.longest - base.longest == limits.long_run_growth

  Volume {
    total: (base.total * (100 + limits.weekly_growth)).floor_div(100),
    longest: base.longest + limits.long_run_growth,
  }
}

pub fn Load.is_too_big(self, limits: Limits) -> Bool {
  @base is some(base) and @volume.total > ceiling(base, limits).total
}

pub fn Load.has_too_long_a_run(self, limits: Limits) -> Bool {
  @base is some(base) and @volume.longest > ceiling(base, limits).longest
}

// This is rounded up, so that a week that's over a limit of 10% is never said to be up 10%.
pub fn Load.growth_percent(self) -> Int? {
  base = try @base
  ((@volume.total - base.total) * 100).ceil_div(base.total)
}
