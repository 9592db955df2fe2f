// What each guide has yet to be told. That's the difference between the plan and what they last
// heard, so ten nudges to a run make one message, and a change that's undone makes none.
import ./days { Slot }
import ./duty {
  Briefing, Duty, briefing_for, describes, has_heard, is_planned, known_to, may_expect,
  start_together, still_matters,
}
import ./guide { Guide, GuideId }
import ./plan { Plan, has_sound_ids }

// `dropped` has what they may expect and shouldn't. `added` has what they haven't heard, and any
// other run of theirs that starts when a dropped one does, since they can't tell the two apart.
pub data Update { guide: Guide, added: List<Duty>, dropped: List<Duty> }

// The run that they have at that day and start has ended, so it's too late to put this right.
spec fn has_been_run(duty: Duty, id: GuideId, plan: Plan, now: Slot) -> Bool {
  any run: Duty {
    is_planned(run, id, plan) and start_together(run, duty) and not still_matters(run, now)
  }
}

spec fn is_news(update: Update, plan: Plan, told: [Briefing], now: Slot) -> Bool {
  id = update.guide.id
  update.added.size + update.dropped.size > 0
    and (every duty in update.added {
      still_matters(duty, now)
        and is_planned(duty, id, plan)
        and (not has_heard(told, id, duty)
          or any was in update.dropped { start_together(was, duty) })
    })
    and every duty in update.dropped {
      still_matters(duty, now) and may_expect(told, id, duty) and not is_planned(duty, id, plan)
    }
}

spec fn gives_what_stands(update: Update, plan: Plan) -> Bool {
  every was in update.dropped {
    every duty: Duty {
      if is_planned(duty, update.guide.id, plan) and start_together(duty, was) {
        update.added.has(duty)
      }
    }
  }
}

pub fn updates(plan: Plan, told: [Briefing], now: Slot) -> List<Update> {
  // No guide is counted on for a coming run without being told of it as it now stands.
  claim every guide in plan.guides {
    every run in plan.sessions {
      if has_sound_ids(plan) and run.guides().has(guide.id) {
        any duty: Duty {
          describes(duty, run, guide.id, plan)
            and (not still_matters(duty, now)
              or has_heard(told, guide.id, duty)
              or any update in result { update.guide == guide and update.added.has(duty) })
        }
      }
    }
  }

  // No guide is left to turn up for a run that has changed or gone, even if they've been removed.
  // An example guide who has been replaced was never coming.
  claim every briefing in told {
    every duty: Duty {
      id = briefing.guide.id
      if may_expect(told, id, duty)
          and still_matters(duty, now)
          and not is_planned(duty, id, plan)
          and not has_been_run(duty, id, plan, now)
          and not plan.has_replaced(id) {
        any update in result { update.guide.id == id and update.dropped.has(duty) }
      }
    }
  }

  claim every update in result {
    plan.guides.has(update.guide) or not plan.has_replaced(update.guide.id)
  }

  // A message has only news that's true.
  claim every update in result { is_news(update, plan, told, now) }

  // If they still have a run at the day and start of one that has changed or gone, it has that too.
  claim every update in result { gives_what_stands(update, plan) }

  // She may have entered a removed guide again, whose last word mustn't be a call-off.
  claim every i, update in result {
    if plan.guide(update.guide.id) is none {
      every earlier in result[..i] { plan.guide(earlier.guide.id) is none }
    }
  }

  removed = told
    .map(it => it.guide)
    .filter(it => plan.guide(it.id) is none and not plan.has_replaced(it.id))
  (removed + plan.guides).filter_map(guide => update_for(guide, plan, told, now))
}

fn update_for(guide: Guide, plan: Plan, told: [Briefing], now: Slot) -> Update? {
  claim every run in plan.sessions {
    if has_sound_ids(plan) and run.guides().has(guide.id) {
      any duty: Duty {
        describes(duty, run, guide.id, plan)
          and (not still_matters(duty, now)
            or has_heard(told, guide.id, duty)
            or (result is some(update) and update.added.has(duty)))
      }
    }
  }

  claim every duty: Duty {
    if may_expect(told, guide.id, duty)
        and still_matters(duty, now)
        and not is_planned(duty, guide.id, plan)
        and not has_been_run(duty, guide.id, plan, now) {
      result is some(update) and update.dropped.has(duty)
    }
  }

  claim if result is some(update) { update.guide == guide and is_news(update, plan, told, now) }
  claim if result is some(update) { gives_what_stands(update, plan) }

  known = known_to(guide, told)
  planned = briefing_for(plan, guide).duties
  dropped = known.expected()
    .filter(was => not was.is_over(now) and not planned.has(was))
    .filter(was => not planned.any(it => it.shares_start(was) and it.is_over(now)))
  added = planned
    .filter(it => not it.is_over(now))
    .filter(it => not known.duties.has(it) or dropped.any(was => was.shares_start(it)))
  if added.is_empty() and dropped.is_empty() { none } else { Update { guide, added, dropped } }
}
