// How much she runs each week, against her own limits on increases.
import ./days { Week }
import ./plan { Limits, Plan }

// A week's distance and its longest run, in tenths of a kilometer.
pub data Volume { total: Int, longest: Int }

// `base` is what the week is measured against. The plan's first week has none.
pub data Load { key week: Week, volume: Volume, base: Volume? }

// One for each week that has any running, in order. An empty week is passed over, since nothing at
// all could follow it if it were a base.
pub fn weekly_loads(plan: Plan) -> List<Load> {
  var volumes = Map<Week, Volume>()
  for session in plan.sessions.sorted_by(it => it.day) {
    edit volume = volumes.get_or_insert(session.week(), Volume { total: 0, longest: 0 })
    volume.total += session.distance
    volume.longest = max(volume.longest, session.distance)
  }

  var loads = List<Load>()
  for week, volume in volumes {
    base = peak_of(loads[max(0, loads.size - plan.limits.look_back)..])
    loads.push(Load { week, volume, base })
  }

  loads
}

fn peak_of(loads: [Load]) -> Volume? {
  Volume {
    total: try loads.map(it => it.volume.total).max(),
    longest: try loads.map(it => it.volume.longest).max(),
  }
}

// The most that her limits allow after `base`.
pub fn ceiling(base: Volume, limits: Limits) -> Volume {
  claim result.total * 100 <= base.total * (100 + limits.weekly_growth) < (result.total + 1) * 100

  Volume {
    total: (base.total * (100 + limits.weekly_growth)).floor_div(100),
    longest: base.longest + limits.long_run_growth,
  }
}

pub fn Load.is_too_big(self, limits: Limits) -> Bool {
  @base is some(base) and @volume.total > ceiling(base, limits).total
}

pub fn Load.has_too_long_a_run(self, limits: Limits) -> Bool {
  @base is some(base) and @volume.longest > ceiling(base, limits).longest
}

// This is rounded up, so that a week that's over a limit of 10% is never said to be up 10%.
pub fn Load.growth_percent(self) -> Int? {
  base = try @base
  ((@volume.total - base.total) * 100).ceil_div(base.total)
}
