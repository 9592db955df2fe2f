// Whether it's too soon to ask a guide. This binds only what the page suggests, so it isn't a
// Misfit, and is never a problem in her list.
import ./days { Slot, Week, minutes_per_day, week_of }
import ./duty { Briefing, CallOff, Duty, has_heard, known_to, may_expect }
import ./guide { Guide, GuideId }
import ./plan { Plan }
import ./saved { Saved }
import ./session { Leg, Session }

// What a guide was last told of one run.
pub data LastTold { guide: GuideId, duty: Duty }

// The guide has heard this and hasn't been called off it, as they have off any other account of the
// run. After a restore there may be no such account, since the two records can differ.
spec fn is_last_word(saved: Saved, id: GuideId, duty: Duty) -> Bool {
  has_heard(saved.told, id, duty) and every other: Duty {
    if other.session == duty.session and may_expect(saved.told, id, other) {
      saved.called_off.has(CallOff { guide: id, duty: other }) == (other != duty)
    }
  }
}

// What the guides were last told of that week's runs.
pub fn last_told_in(saved: Saved, week: Week) -> List<LastTold> {
  claim every last: LastTold {
    result.has(last) == (last.duty.day / 7 == week and is_last_word(saved, last.guide, last.duty))
  }

  saved.told.flat_map(briefing => last_told_to(saved, briefing.guide, week))
}

fn last_told_to(saved: Saved, guide: Guide, week: Week) -> List<LastTold> {
  claim every last: LastTold {
    result.has(last)
      == (last.guide == guide.id
        and last.duty.day / 7 == week
        and is_last_word(saved, guide.id, last.duty))
  }

  known = known_to(guide, saved.told)
  known.duties
    .filter(duty => week_of(duty.day) == week and is_only_account(duty, known, saved.called_off))
    .map(duty => LastTold { guide: guide.id, duty })
}

fn is_only_account(duty: Duty, known: Briefing, called_off: [CallOff]) -> Bool {
  claim result == every other: Duty {
    if other.session == duty.session and known.expects(other) {
      called_off.has(CallOff { guide: known.guide.id, duty: other }) == (other != duty)
    }
  }

  accounts = known.expected().filter(it => it.session == duty.session)
  accounts.all(it => called_off.has(CallOff { guide: known.guide.id, duty: it }) == (it != duty))
}

// The rule, written out apart from the code that applies it.
pub spec fn has_notice(
  guide: Guide,
  leg: Leg,
  run: Session,
  now: Slot,
  last_told: [LastTold],
) -> Bool {
  minutes_ahead = (run.day - now.day) * 1440 + leg.from - now.start
  is_expecting_it = any last in last_told {
    (last.guide, last.duty.session, last.duty.day) == (guide.id, run.id, run.day)
      and last.duty.leg.from <= leg.from
      and leg.to <= last.duty.leg.to
  }

  guide.notice == 0 or minutes_ahead >= guide.notice * 60 or is_expecting_it
}

pub spec fn gives_notice(plan: Plan, run: Session, now: Slot, last_told: [LastTold]) -> Bool {
  every guide in plan.guides {
    if run.leg_of(guide.id) is some(leg) { has_notice(guide, leg, run, now, last_told) }
  }
}

// This is counted from the midnight before the run, as a leg's times are.
fn end_of_notice(guide: Guide, run: Session, now: Slot) -> Int {
  now.in_minutes() + guide.notice * 60 - run.day * minutes_per_day
}

fn LastTold.is_about(self, guide: Guide, run: Session) -> Bool {
  @guide == guide.id and @duty.session == run.id and @duty.day == run.day
}

pub fn can_ask(guide: Guide, leg: Leg, run: Session, now: Slot, last_told: [LastTold]) -> Bool {
  claim result == has_notice(guide, leg, run, now, last_told)

  guide.notice == 0
    or leg.from >= end_of_notice(guide, run, now)
    or last_told.any(
      it => it.is_about(guide, run) and it.duty.leg.from <= leg.from and leg.to <= it.duty.leg.to
    )
}

pub fn can_ask_guides(plan: Plan, run: Session, now: Slot, last_told: [LastTold]) -> Bool {
  claim result == gives_notice(plan, run, now, last_told)

  plan.guides.all(guide => {
    leg = run.leg_of(guide.id) else return true
    can_ask(guide, leg, run, now, last_told)
  })
}

pub data Span { from: Int, to: Int }

// The times on the run's day that the guide can still be asked for.
pub fn spans_to_ask(guide: Guide, run: Session, now: Slot, last_told: [LastTold]) -> List<Span> {
  claim every leg: Leg {
    if 0 <= leg.from and leg.to <= 1440 and has_notice(guide, leg, run, now, last_told) {
      any span in result { span.from <= leg.from and leg.to <= span.to }
    }
  }

  if guide.notice == 0 { return [Span { from: 0, to: minutes_per_day }] }
  var spans = last_told
    .filter(it => it.is_about(guide, run))
    .map(it => Span { from: it.duty.leg.from, to: it.duty.leg.to })
  spans.push(Span { from: end_of_notice(guide, run, now), to: minutes_per_day })
  spans
}
