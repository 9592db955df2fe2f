// What each guide has yet to be told. That's the difference between the plan and what they last
// heard, so ten nudges to a run make one message, and a change that's undone makes none.
import ./days { Day, Slot, minutes_per_day }
import ./guide { Guide, GuideId }
import ./measures { Distance, Pace }
import ./plan { Plan, has_sound_ids, names_known_guides }
import ./session { Kind, Leg, Session, SessionId }

pub type Part = whole | first_leg(partner: Text) | second_leg(partner: Text, handover: Distance)

// All that a guide needs to know about one run.
pub data Duty {
  session: SessionId,
  kind: Kind,
  day: Day,
  leg: Leg,
  pace: Pace,
  top_pace: Pace,
  meeting_place: Text,
  part: Part,
}

pub fn Duty.is_over(self, now: Slot) -> Bool {
  @leg.to <= now.in_minutes() - @day * minutes_per_day
}

// A guide is due for both at the same moment. A relay's second leg may begin after midnight.
pub spec fn start_together(a: Duty, b: Duty) -> Bool {
  (a.day - b.day) * 1440 == b.leg.from - a.leg.from
}

pub fn Duty.shares_start(self, other: Duty) -> Bool {
  claim result == start_together(self, other)

  @leg.from == other.leg.from + (other.day - @day) * minutes_per_day
}

// What one guide knows. It has a copy of the guide, so that one who's removed can still be told.
// `unsure` has the runs that a restore left in doubt. They're asked for again while they're
// planned, and called off if they go.
pub data Briefing { guide: Guide, duties: List<Duty>, unsure: List<Duty> = [] }

// Every run that they might turn up for.
pub fn Briefing.expected(self) -> List<Duty> { @duties + @unsure }

pub fn Briefing.expects(self, duty: Duty) -> Bool { @duties.has(duty) or @unsure.has(duty) }

// A guide has been told not to come to this.
pub data CallOff { guide: GuideId, duty: Duty }

// `dropped` has what they may expect and shouldn't. `added` has what they haven't heard, and any
// other run of theirs that starts when a dropped one does, since they can't tell the two apart.
pub data Update { guide: Guide, added: List<Duty>, dropped: List<Duty> }

// The duty is a true account of that guide's part in the run.
spec fn describes(duty: Duty, run: Session, id: GuideId, plan: Plan) -> Bool {
  has_the_part = match (run.cover, duty.part) {
    (:solo(only), :whole) => only == id
    (:relay(first, second, _), :first_leg(partner)) =>
      first == id and plan.guide(second)?.name == partner
    (:relay(first, second, handover), :second_leg(partner, at)) =>
      second == id and plan.guide(first)?.name == partner and at == handover
    else => false
  }

  has_the_part
    and run.leg_of(id) == duty.leg
    and (duty.session, duty.kind, duty.day) == (run.id, run.kind, run.day)
    and (duty.pace, duty.top_pace) == (run.pace, min(run.pace, run.surge else run.pace))
    and duty.meeting_place == run.meeting_place
}

pub spec fn is_planned(duty: Duty, id: GuideId, plan: Plan) -> Bool {
  any run in plan.sessions { describes(duty, run, id, plan) }
}

pub spec fn has_heard(told: [Briefing], id: GuideId, duty: Duty) -> Bool {
  told.first_where(it => it.guide.id == id) is some(briefing) and briefing.duties.has(duty)
}

pub spec fn may_expect(told: [Briefing], id: GuideId, duty: Duty) -> Bool {
  told.first_where(it => it.guide.id == id) is some(briefing)
    and (briefing.duties.has(duty) or briefing.unsure.has(duty))
}

// The guide may yet turn up for it, or may be waiting for her now.
pub spec fn still_matters(duty: Duty, now: Slot) -> Bool {
  (duty.day - now.day) * 1440 + duty.leg.to > now.start
}

// The run that they have at that day and start has ended, so it's too late to put this right.
spec fn has_been_run(duty: Duty, id: GuideId, plan: Plan, now: Slot) -> Bool {
  any run: Duty {
    is_planned(run, id, plan) and start_together(run, duty) and not still_matters(run, now)
  }
}

pub fn briefing_for(plan: Plan, guide: Guide) -> Briefing {
  claim result.guide == guide
  claim every duty: Duty { result.duties.has(duty) == is_planned(duty, guide.id, plan) }
  claim every run in plan.sessions {
    if names_known_guides(plan, run) and run.guides().has(guide.id) {
      any duty in result.duties { describes(duty, run, guide.id, plan) }
    }
  }

  duties = plan.sessions.filter_map(it => duty_in(plan, it, guide.id))
  Briefing { guide, duties: duties.sorted_by(it => (it.day, it.leg.from)) }
}

fn duty_in(plan: Plan, session: Session, id: GuideId) -> Duty? {
  claim every duty: Duty { (result == duty) == describes(duty, session, id, plan) }
  claim if names_known_guides(plan, session) and session.guides().has(id) { result is not none }

  leg = try session.leg_of(id)
  part: Part = match session.cover {
    :relay(first, second, _) if first == id => :first_leg(try plan.guide(second)?.name)
    :relay(first, _, handover) => :second_leg(try plan.guide(first)?.name, handover)
    else => :whole
  }

  Duty {
    session: session.id,
    kind: session.kind,
    day: session.day,
    leg,
    pace: session.pace,
    top_pace: session.top_pace(),
    meeting_place: session.meeting_place,
    part,
  }
}

pub fn known_to(guide: Guide, told: [Briefing]) -> Briefing {
  claim result.guide == guide
  claim every duty: Duty {
    result.duties.has(duty) == has_heard(told, guide.id, duty)
      and result.expects(duty) == may_expect(told, guide.id, duty)
  }

  found = told.first_where(it => it.guide.id == guide.id) else return Briefing { guide, duties: [] }
  Briefing { ..found, guide }
}

spec fn is_news(update: Update, plan: Plan, told: [Briefing], now: Slot) -> Bool {
  id = update.guide.id
  update.added.size + update.dropped.size > 0
    and (every duty in update.added {
      still_matters(duty, now)
        and is_planned(duty, id, plan)
        and (not has_heard(told, id, duty)
          or any was in update.dropped { start_together(was, duty) })
    })
    and every duty in update.dropped {
      still_matters(duty, now) and may_expect(told, id, duty) and not is_planned(duty, id, plan)
    }
}

spec fn gives_what_stands(update: Update, plan: Plan) -> Bool {
  every was in update.dropped {
    every duty: Duty {
      if is_planned(duty, update.guide.id, plan) and start_together(duty, was) {
        update.added.has(duty)
      }
    }
  }
}

pub fn updates(plan: Plan, told: [Briefing], now: Slot) -> List<Update> {
  // No guide is counted on for a coming run without being told of it as it now stands.
  claim every guide in plan.guides {
    every run in plan.sessions {
      if has_sound_ids(plan) and run.guides().has(guide.id) {
        any duty: Duty {
          describes(duty, run, guide.id, plan)
            and (not still_matters(duty, now)
              or has_heard(told, guide.id, duty)
              or any update in result { update.guide == guide and update.added.has(duty) })
        }
      }
    }
  }

  // No guide is left to turn up for a run that has changed or gone, even if they've been removed.
  // An example guide who has been replaced was never coming.
  claim every briefing in told {
    every duty: Duty {
      id = briefing.guide.id
      if may_expect(told, id, duty)
          and still_matters(duty, now)
          and not is_planned(duty, id, plan)
          and not has_been_run(duty, id, plan, now)
          and not plan.has_replaced(id) {
        any update in result { update.guide.id == id and update.dropped.has(duty) }
      }
    }
  }

  claim every update in result {
    plan.guides.has(update.guide) or not plan.has_replaced(update.guide.id)
  }

  // A message has only news that's true.
  claim every update in result { is_news(update, plan, told, now) }

  // If they still have a run at the day and start of one that has changed or gone, it has that too.
  claim every update in result { gives_what_stands(update, plan) }

  // She may have entered a removed guide again, whose last word mustn't be a call-off.
  claim every i, update in result {
    if plan.guide(update.guide.id) is none {
      every earlier in result[..i] { plan.guide(earlier.guide.id) is none }
    }
  }

  removed = told
    .map(it => it.guide)
    .filter(it => plan.guide(it.id) is none and not plan.has_replaced(it.id))
  (removed + plan.guides).filter_map(guide => update_for(guide, plan, told, now))
}

fn update_for(guide: Guide, plan: Plan, told: [Briefing], now: Slot) -> Update? {
  claim every run in plan.sessions {
    if has_sound_ids(plan) and run.guides().has(guide.id) {
      any duty: Duty {
        describes(duty, run, guide.id, plan)
          and (not still_matters(duty, now)
            or has_heard(told, guide.id, duty)
            or (result is some(update) and update.added.has(duty)))
      }
    }
  }

  claim every duty: Duty {
    if may_expect(told, guide.id, duty)
        and still_matters(duty, now)
        and not is_planned(duty, guide.id, plan)
        and not has_been_run(duty, guide.id, plan, now) {
      result is some(update) and update.dropped.has(duty)
    }
  }

  claim if result is some(update) { update.guide == guide and is_news(update, plan, told, now) }
  claim if result is some(update) { gives_what_stands(update, plan) }

  known = known_to(guide, told)
  planned = briefing_for(plan, guide).duties
  dropped = known.expected()
    .filter(was => not was.is_over(now) and not planned.has(was))
    .filter(was => not planned.any(it => it.shares_start(was) and it.is_over(now)))
  added = planned
    .filter(it => not it.is_over(now))
    .filter(it => not known.duties.has(it) or dropped.any(was => was.shares_start(it)))
  if added.is_empty() and dropped.is_empty() { none } else { Update { guide, added, dropped } }
}

// Notes what a guide now knows, and returns what they knew before.
pub fn record_told(edit told: List<Briefing>, briefing: Briefing) -> Briefing {
  spec id = briefing.guide.id
  claim every duty: Duty {
    has_heard(told, id, duty) == briefing.duties.has(duty)
      and may_expect(told, id, duty) == briefing.expects(duty)
  }

  claim result.guide == briefing.guide and every duty: Duty {
    result.duties.has(duty) == has_heard(old told, id, duty)
      and result.expects(duty) == may_expect(old told, id, duty)
  }

  // Marking one message as sent never loses another guide's.
  claim told.filter(it => it.guide.id != id) == (old told).filter(it => it.guide.id != id)

  earlier = known_to(briefing.guide, told)
  told.retain(it => it.guide.id != briefing.guide.id)
  if not briefing.expected().is_empty() { told.push(briefing) }
  earlier
}

// What's left of a backup's record, given that guides have been called off some of its runs. They
// aren't counted on for those. One that's gone from its plan stays in doubt, since the backup may
// be the more recent.
pub fn after_call_offs(told: [Briefing], plan: Plan, called_off: [CallOff]) -> List<Briefing> {
  claim result.size == told.size and every i, was in told { result[i].guide == was.guide }
  claim every id: GuideId {
    every duty: Duty {
      is_off = called_off.has(CallOff { guide: id, duty })
      is_back = is_off and is_planned(duty, id, plan)
      has_heard(result, id, duty) == (has_heard(told, id, duty) and not is_off)
        and may_expect(result, id, duty) == (may_expect(told, id, duty) and not is_back)
    }
  }

  told.map(briefing => after_call_offs_for(briefing, plan, called_off))
}

fn after_call_offs_for(briefing: Briefing, plan: Plan, called_off: [CallOff]) -> Briefing {
  claim result.guide == briefing.guide
  claim every duty: Duty {
    is_off = called_off.has(CallOff { guide: briefing.guide.id, duty })
    is_back = is_off and is_planned(duty, briefing.guide.id, plan)
    result.duties.has(duty) == (briefing.duties.has(duty) and not is_off)
      and result.expects(duty) == (briefing.expects(duty) and not is_back)
  }

  guide = briefing.guide
  planned = briefing_for(plan, guide).duties
  off = briefing.expected().filter(duty => called_off.has(CallOff { guide: guide.id, duty }))
  Briefing {
    guide,
    duties: briefing.duties.filter(it => not off.has(it)),
    unsure: briefing.unsure.filter(it => not off.has(it)) + off.filter(it => not planned.has(it)),
  }
}

// A guide is counted on only if both records say that they know of the run, and is called off if
// either says that they expect one that has gone.
pub spec fn is_safe_to_assume(is_in_plan: Bool, in_one: Bool, in_other: Bool) -> Bool {
  if is_in_plan { in_one and in_other } else { in_one or in_other }
}

// Joins two records of what guides have heard. Where they differ, the guide will get a message.
pub fn reconciled(plan: Plan, one: [Briefing], other: [Briefing]) -> List<Briefing> {
  claim every id: GuideId {
    every duty: Duty {
      (in_one, in_other) = (has_heard(one, id, duty), has_heard(other, id, duty))
      has_heard(result, id, duty) == is_safe_to_assume(is_planned(duty, id, plan), in_one, in_other)
        and may_expect(result, id, duty)
          == (may_expect(one, id, duty) or may_expect(other, id, duty))
    }
  }

  briefings = one + other.filter(it => one.all(kept => kept.guide.id != it.guide.id))
  prove every briefing in one + other {
    any kept in briefings { kept.guide.id == briefing.guide.id }
  }

  briefings.map(it => reconciled_for(it.guide, plan, one, other))
}

fn reconciled_for(guide: Guide, plan: Plan, one: [Briefing], other: [Briefing]) -> Briefing {
  claim result.guide == guide
  claim every duty: Duty {
    id = guide.id
    (in_one, in_other) = (has_heard(one, id, duty), has_heard(other, id, duty))
    result.duties.has(duty) == is_safe_to_assume(is_planned(duty, id, plan), in_one, in_other)
      and result.expects(duty) == (may_expect(one, id, duty) or may_expect(other, id, duty))
  }

  (first, second) = (known_to(guide, one), known_to(guide, other))
  planned = briefing_for(plan, guide).duties
  duties = joined(first.duties, second.duties)
    .filter(it => not planned.has(it) or (first.duties.has(it) and second.duties.has(it)))

  unsure = joined(first.expected(), second.expected()).filter(it => not duties.has(it))
  Briefing { guide, duties, unsure }
}

pub fn joined<T: Equal + Copy>(one: [T], other: [T]) -> List<T> {
  claim every item: T { result.has(item) == (one.has(item) or other.has(item)) }

  one + other.filter(it => not one.has(it))
}
