// Whether it's too soon to ask a guide. This binds only what the page suggests, so it isn't a
// Misfit, and is never a problem in her list.
import ./days { Slot, minutes_per_day }
import ./duty { Duty }
import ./guide { Guide, GuideId }
import ./plan { Plan }
import ./session { Leg, Session }

// What a guide was last told of one run.
pub data LastTold { guide: GuideId, duty: Duty }

// The rule, written out apart from the code that applies it.
pub spec fn has_notice(guide: Guide, leg: Leg, run: Session, now: Slot, told: [LastTold]) -> Bool {
  minutes_ahead = (run.day - now.day) * 1440 + leg.from - now.start
  is_expecting_it = any last in told {
    (last.guide, last.duty.session, last.duty.day) == (guide.id, run.id, run.day)
      and last.duty.leg.from <= leg.from
      and leg.to <= last.duty.leg.to
  }

  guide.notice == 0 or minutes_ahead >= guide.notice * 60 or is_expecting_it
}

pub spec fn gives_notice(plan: Plan, run: Session, now: Slot, told: [LastTold]) -> Bool {
  every guide in plan.guides {
    if run.leg_of(guide.id) is some(leg) { has_notice(guide, leg, run, now, told) }
  }
}

// This is counted from the midnight before the run, as a leg's times are.
fn end_of_notice(guide: Guide, run: Session, now: Slot) -> Int {
  now.in_minutes() + guide.notice * 60 - run.day * minutes_per_day
}

fn LastTold.is_about(self, guide: Guide, run: Session) -> Bool {
  @guide == guide.id and @duty.session == run.id and @duty.day == run.day
}

pub fn can_ask(guide: Guide, leg: Leg, run: Session, now: Slot, told: [LastTold]) -> Bool {
  claim result == has_notice(guide, leg, run, now, told)

  guide.notice == 0
    or leg.from >= end_of_notice(guide, run, now)
    or told.any(
      it => it.is_about(guide, run) and it.duty.leg.from <= leg.from and leg.to <= it.duty.leg.to
    )
}

pub fn can_ask_guides(plan: Plan, run: Session, now: Slot, told: [LastTold]) -> Bool {
  claim result == gives_notice(plan, run, now, told)

  plan.guides.all(guide => {
    leg = run.leg_of(guide.id) else return true
    can_ask(guide, leg, run, now, told)
  })
}

pub data Span { from: Int, to: Int }

// The times on the run's day that the guide can still be asked for.
pub fn spans_to_ask(guide: Guide, run: Session, now: Slot, told: [LastTold]) -> List<Span> {
  claim every leg: Leg {
    if 0 <= leg.from and leg.to <= 1440 and has_notice(guide, leg, run, now, told) {
      any span in result { span.from <= leg.from and leg.to <= span.to }
    }
  }

  if guide.notice == 0 { return [Span { from: 0, to: minutes_per_day }] }
  var spans = told
    .filter(it => it.is_about(guide, run))
    .map(it => Span { from: it.duty.leg.from, to: it.duty.leg.to })
  spans.push(Span { from: end_of_notice(guide, run, now), to: minutes_per_day })
  spans
}
