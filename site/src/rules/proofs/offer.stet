// Why it's enough to check the guides of just the runs that an offer changes.
part of offer

proof fn other_runs_still_fit(plan: Plan, offer: Offer) {
  require has_sound_ids(plan), respects_guides(plan, offer)
  claim overtaxes_no_guide(plan, offer.applied_to(plan))

  spec after = offer.applied_to(plan).sessions
  prove every run in after {
    every guide in plan.guides {
      if offer.changes(run) and run.leg_of(guide.id) is some(leg) {
        is_within_limits(guide, leg, run, after)
      }
    }
  }

  prove every i, run in after {
    every guide in plan.guides {
      if not offer.changes(run)
          and run.leg_of(guide.id) is some(leg)
          and is_within_limits(guide, leg, run, plan.sessions) {
        is_within_limits(guide, leg, run, after)
      }
    }
  } by {
    if run.leg_of(guide.id) is some(leg) { still_fits(guide, leg, i, plan.sessions, after) }
  }
}

// If the guide has a changed run that day, its check counted the same total and the same clashes.
// If they have none, their day has only got lighter.
proof fn still_fits(guide: Guide, leg: Leg, at: Int, before: [Session], after: [Session]) {
  require 0 <= at < after.size, after.size == before.size, after.all_distinct(it => it.id)
  require after[at] == before[at], after[at].leg_of(guide.id) == leg
  require is_within_limits(guide, leg, after[at], before)
  require every i, run in after {
    if run != before[i] and run.leg_of(guide.id) is some(taken) {
      is_within_limits(guide, taken, run, after)
    }
  }

  claim is_within_limits(guide, leg, after[at], after)

  spec kept = after[at]
  if range_list(0, after.size).first_where(
    i => 0 <= i < after.size
      and after[i] != before[i]
      and after[i].day == kept.day
      and after[i].leg_of(guide.id) is not none
  ) is some(other) {
    day_total_is_shared(guide, at, after)
    day_total_is_shared(guide, other, after)
  } else {
    prove every i in 0..after.size {
      share_beside(after[i], kept, guide.id) <= share_beside(before[i], kept, guide.id)
    }
  }
}

spec fn share_on(run: Session, day: Int, guide: Guide) -> Int {
  if run.day == day and run.leg_of(guide.id) is some(leg) { leg.distance } else { 0 }
}

proof fn day_total_is_shared(guide: Guide, at: Int, runs: [Session]) {
  require 0 <= at < runs.size, runs.all_distinct(it => it.id)
  claim share_on(runs[at], runs[at].day, guide)
      + runs.sum(it => share_beside(it, runs[at], guide.id))
    == runs.sum(it => share_on(it, runs[at].day, guide))

  sum_differs_at(
    runs,
    at,
    it => share_beside(it, runs[at], guide.id),
    it => share_on(it, runs[at].day, guide),
  )
}
