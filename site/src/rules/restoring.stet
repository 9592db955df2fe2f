// Replaces everything with a backup, and forgets nothing that her guides were told.
import ./clearing { leave_plan }
import ./duty { CallOff, Duty, has_heard, is_planned, may_expect }
import ./example { is_example_guide }
import ./guide { GuideId }
import ./lists { joined }
import ./plan { Plan }
import ./reconcile { after_call_offs, is_safe_to_assume, reconciled }
import ./saved { Saved }

spec fn is_replaced(id: GuideId, plan: Plan) -> Bool {
  is_example_guide(id) and plan.has_replaced(id)
}

// A backup may be older than the plan here, or come from a browser that she has used since. So
// there's no telling which of the two has what a guide last heard.
pub fn restore(edit saved: Saved, backup: Saved) {
  claim saved.plan == backup.plan
    and saved.signature == backup.signature
    and saved.is_example == backup.is_example

  // The backup's record stands if this browser has none, and for a guide who isn't real here. But a
  // guide who has been called off is asked again, whatever the backup says.
  spec was_unused = (old saved.is_example or old saved.plan.sessions.is_empty())
    and (every briefing in old saved.told { not (old saved).is_real(briefing.guide.id) })
    and every call in old saved.called_off { not (old saved).is_real(call.guide) }
  claim every id: GuideId {
    every duty: Duty {
      is_heard_here = (old saved).is_real(id) and has_heard(old saved.told, id, duty)
      is_off = (old saved).is_real(id) and (old saved.called_off).has(CallOff { guide: id, duty })
      is_heard_there = has_heard(backup.told, id, duty) and not is_off
      has_heard(saved.told, id, duty)
        == if was_unused or not (old saved).is_real(id) {
          is_heard_there
        } else {
          is_safe_to_assume(is_planned(duty, id, saved.plan), is_heard_here, is_heard_there)
        }
    }
  }

  // No run that a real guide may turn up for is forgotten.
  claim every id: GuideId {
    every duty: Duty {
      is_expected_here = (old saved).is_real(id) and may_expect(old saved.told, id, duty)
      is_expected_there = backup.is_real(id)
        and may_expect(backup.told, id, duty)
        and not (old saved.called_off).has(CallOff { guide: id, duty })
      if is_expected_here or is_expected_there {
        may_expect(saved.told, id, duty) and (saved.is_real(id) or is_replaced(id, backup.plan))
      }
    }
  }

  // Nor is any call-off.
  claim every call in old saved.called_off {
    if (old saved).is_real(call.guide) {
      saved.called_off.has(call)
        and (saved.is_real(call.guide) or is_replaced(call.guide, backup.plan))
    }
  }

  // None of the example's guides is taken for one of hers.
  claim every id: GuideId {
    if saved.is_real(id) { (old saved).is_real(id) or backup.is_real(id) }
  }

  is_blank = saved.is_example or saved.plan.sessions.is_empty()
  made_up = backup.told.filter(it => not saved.is_real(it.guide.id))
  leave_plan(edit saved)
  ours = saved.told + made_up
  prove every id: GuideId {
    every duty: Duty {
      record = if (old saved).is_real(id) { old saved.told } else { backup.told }
      has_heard(ours, id, duty) == has_heard(record, id, duty)
        and may_expect(ours, id, duty) == may_expect(record, id, duty)
    }
  }

  theirs = after_call_offs(backup.told, backup.plan, saved.called_off)
  written_to = joined(saved.told.map(it => it.guide.id), saved.called_off.map(it => it.guide))
  prove every id in written_to { (old saved).is_real(id) }
  is_unused = is_blank and written_to.is_empty()
  saved = Saved {
    ..backup,
    told: if is_unused { theirs } else { reconciled(backup.plan, ours, theirs) },
    called_off: joined(saved.called_off, backup.called_off),
    own_guides: if backup.is_example { joined(backup.own_guides, written_to) } else { [] },
  }
}
