// What each guide has yet to be told. That's the difference between the plan and what they last
// heard, so ten nudges to a run make one message, and a change that's undone makes none.
import ./days { Day }
import ./guide { Guide, GuideId }
import ./measures { Distance, Pace }
import ./plan { Plan }
import ./session { Kind, Leg, Session, SessionId }

pub type Part = whole | first_leg(partner: Text) | second_leg(partner: Text, handover: Distance)

// All that a guide needs to know about one run.
pub data Duty {
  session: SessionId,
  kind: Kind,
  day: Day,
  leg: Leg,
  pace: Pace,
  top_pace: Pace,
  meeting_place: Text,
  part: Part,
}

// What one guide knows. It has a copy of the guide, so that one who's removed can still be told.
pub data Briefing { guide: Guide, duties: List<Duty> }

pub data Update { guide: Guide, added: List<Duty>, dropped: List<Duty> }

pub fn briefing_for(plan: Plan, guide: Guide) -> Briefing {
  duties = plan.sessions.filter_map(it => duty_in(plan, it, guide.id))
  Briefing { guide, duties: duties.sorted_by(it => (it.day, it.leg.from)) }
}

fn duty_in(plan: Plan, session: Session, id: GuideId) -> Duty? {
  leg = try session.leg_of(id)
  part: Part = match session.cover {
    :relay(first, second, _) if first == id => :first_leg(try plan.guide(second)?.name)
    :relay(first, _, handover) => :second_leg(try plan.guide(first)?.name, handover)
    else => :whole
  }

  Duty {
    session: session.id,
    kind: session.kind,
    day: session.day,
    leg,
    pace: session.pace,
    top_pace: session.top_pace(),
    meeting_place: session.meeting_place,
    part,
  }
}

pub fn updates(plan: Plan, told: [Briefing], today: Day) -> List<Update> {
  removed = told.map(it => it.guide).filter(it => plan.guide(it.id) is none)
  (plan.guides + removed).filter_map(guide => {
    known = told.first_where(it => it.guide.id == guide.id)?.duties else []
    difference(guide, known, briefing_for(plan, guide).duties, today)
  })
}

fn difference(guide: Guide, known: [Duty], planned: [Duty], today: Day) -> Update? {
  added = planned.filter(it => it.day >= today and not known.has(it))
  dropped = known.filter(it => it.day >= today and not planned.has(it))
  if added.is_empty() and dropped.is_empty() { none } else { Update { guide, added, dropped } }
}
