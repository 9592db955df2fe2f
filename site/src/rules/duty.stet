// A guide's part in a run, as the plan has it and as they were told it.
import ./days { Day, Slot, minutes_per_day }
import ./guide { Guide, GuideId }
import ./measures { Distance, Pace }
import ./plan { Plan, names_known_guides }
import ./session { Kind, Leg, Session, SessionId }

pub type Part = whole | first_leg(partner: Text) | second_leg(partner: Text, handover: Distance)

// All that a guide needs to know about one run.
pub data Duty {
  session: SessionId,
  kind: Kind,
  day: Day,
  leg: Leg,
  pace: Pace,
  top_pace: Pace,
  meeting_place: Text,
  part: Part,
}

pub fn Duty.is_over(self, now: Slot) -> Bool {
  @leg.to <= now.in_minutes() - @day * minutes_per_day
}

// A guide is due for both at the same moment. A relay's second leg may begin after midnight.
pub spec fn start_together(a: Duty, b: Duty) -> Bool {
  (a.day - b.day) * 1440 == b.leg.from - a.leg.from
}

pub fn Duty.shares_start(self, other: Duty) -> Bool {
  claim result == start_together(self, other)

  @leg.from == other.leg.from + (other.day - @day) * minutes_per_day
}

// What one guide knows. It has a copy of the guide, so that one who's removed can still be told.
// `unsure` has the runs that a restore left in doubt. They're asked for again while they're
// planned, and called off if they go.
pub data Briefing { guide: Guide, duties: List<Duty>, unsure: List<Duty> = [] }

// Every run that they might turn up for.
pub fn Briefing.expected(self) -> List<Duty> { @duties + @unsure }

pub fn Briefing.expects(self, duty: Duty) -> Bool { @duties.has(duty) or @unsure.has(duty) }

// A guide has been told not to come to this.
pub data CallOff { guide: GuideId, duty: Duty }

// The duty is a true account of that guide's part in the run.
pub spec fn describes(duty: Duty, run: Session, id: GuideId, plan: Plan) -> Bool {
  has_the_part = match (run.cover, duty.part) {
    (:solo(only), :whole) => only == id
    (:relay(first, second, _), :first_leg(partner)) =>
      first == id and plan.guide(second)?.name == partner
    (:relay(first, second, handover), :second_leg(partner, at)) =>
      second == id and plan.guide(first)?.name == partner and at == handover
    else => false
  }

  has_the_part
    and run.leg_of(id) == duty.leg
    and (duty.session, duty.kind, duty.day) == (run.id, run.kind, run.day)
    and (duty.pace, duty.top_pace) == (run.pace, min(run.pace, run.surge else run.pace))
    and duty.meeting_place == run.meeting_place
}

pub spec fn is_planned(duty: Duty, id: GuideId, plan: Plan) -> Bool {
  any run in plan.sessions { describes(duty, run, id, plan) }
}

pub spec fn has_heard(told: [Briefing], id: GuideId, duty: Duty) -> Bool {
  told.first_where(it => it.guide.id == id) is some(briefing) and briefing.duties.has(duty)
}

pub spec fn may_expect(told: [Briefing], id: GuideId, duty: Duty) -> Bool {
  told.first_where(it => it.guide.id == id) is some(briefing)
    and (briefing.duties.has(duty) or briefing.unsure.has(duty))
}

// The guide may yet turn up for it, or may be waiting for her now.
pub spec fn still_matters(duty: Duty, now: Slot) -> Bool {
  (duty.day - now.day) * 1440 + duty.leg.to > now.start
}

pub fn briefing_for(plan: Plan, guide: Guide) -> Briefing {
  claim result.guide == guide
  claim every duty: Duty { result.duties.has(duty) == is_planned(duty, guide.id, plan) }
  claim every run in plan.sessions {
    if names_known_guides(plan, run) and run.guides().has(guide.id) {
      any duty in result.duties { describes(duty, run, guide.id, plan) }
    }
  }

  duties = plan.sessions.filter_map(it => duty_in(plan, it, guide.id))
  Briefing { guide, duties: duties.sorted_by(it => (it.day, it.leg.from)) }
}

fn duty_in(plan: Plan, session: Session, id: GuideId) -> Duty? {
  claim every duty: Duty { (result == duty) == describes(duty, session, id, plan) }
  claim if names_known_guides(plan, session) and session.guides().has(id) { result is not none }

  leg = try session.leg_of(id)
  part: Part = match session.cover {
    :relay(first, second, _) if first == id => :first_leg(try plan.guide(second)?.name)
    :relay(first, _, handover) => :second_leg(try plan.guide(first)?.name, handover)
    else => :whole
  }

  Duty {
    session: session.id,
    kind: session.kind,
    day: session.day,
    leg,
    pace: session.pace,
    top_pace: session.top_pace(),
    meeting_place: session.meeting_place,
    part,
  }
}

pub fn known_to(guide: Guide, told: [Briefing]) -> Briefing {
  claim result.guide == guide
  claim every duty: Duty {
    result.duties.has(duty) == has_heard(told, guide.id, duty)
      and result.expects(duty) == may_expect(told, guide.id, duty)
  }

  found = told.first_where(it => it.guide.id == guide.id) else return Briefing { guide, duties: [] }
  Briefing { ..found, guide }
}
