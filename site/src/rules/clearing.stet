// Empties the plan, and leaves a message for each of her guides who expects a run.
import ./days { Slot }
import ./duty { Briefing, CallOff, Duty, has_heard, may_expect, still_matters }
import ./guide { GuideId }
import ./ownership { is_hers }
import ./plan { Plan }
import ./saved { Saved }

// Empties the plan, and keeps just what her own guides have been told.
pub fn leave_plan(edit saved: Saved) {
  claim saved.plan == Plan {} and saved.signature == old saved.signature
  claim every kept in saved.told { is_hers(old saved, kept.guide.id) }
  claim saved.told.is_empty()
    == every was in old saved.told { not is_hers(old saved, was.guide.id) }
  claim saved.called_off.is_empty()
    == every was in old saved.called_off { not is_hers(old saved, was.guide) }
  claim every id: GuideId {
    every duty: Duty {
      has_heard(saved.told, id, duty)
          == (is_hers(old saved, id) and has_heard(old saved.told, id, duty))
        and may_expect(saved.told, id, duty)
          == (is_hers(old saved, id) and may_expect(old saved.told, id, duty))
    }
  }

  claim every call: CallOff {
    saved.called_off.has(call)
      == (is_hers(old saved, call.guide) and (old saved.called_off).has(call))
  }

  saved.told = saved.told.filter(it => is_hers(saved, it.guide.id))
  saved.called_off = saved.called_off.filter(it => is_hers(saved, it.guide))
  saved.change_plan(Plan {})
}

// Every guide is removed, and is kept in `told` only if there's a run to call off.
pub fn clear(edit saved: Saved, now: Slot) {
  claim saved.plan == Plan {} and not saved.is_example
  claim saved.signature == if saved.told.is_empty() { "" } else { old saved.signature }

  // What a guide of hers expects is kept, so that they get a message.
  claim every id: GuideId {
    every duty: Duty {
      if is_hers(old saved, id)
          and may_expect(old saved.told, id, duty)
          and still_matters(duty, now) {
        may_expect(saved.told, id, duty)
      }
    }
  }

  // Nobody else is kept, and the message goes to the name and contact that they last had.
  claim every kept in saved.told {
    is_hers(old saved, kept.guide.id)
      and (any duty in kept.expected() { still_matters(duty, now) })
      and any was in old saved.told {
        kept == Briefing { ..was, guide: (old saved.plan).guide(was.guide.id) else was.guide }
      }
  }

  // A backup could yet bring back a run that has been called off.
  claim every call: CallOff {
    saved.called_off.has(call)
      == ((old saved.called_off).has(call)
        and is_hers(old saved, call.guide)
        and still_matters(call.duty, now))
  }

  leave_plan(edit saved)
  told = saved.told.filter(it => it.expected().any(duty => not duty.is_over(now)))
  saved = Saved {
    plan: Plan {},
    told,
    called_off: saved.called_off.filter(it => not it.duty.is_over(now)),
    signature: if told.is_empty() { "" } else { saved.signature },
    own_guides: [],
  }
}
