// Replaces everything with a backup, and forgets nothing that her guides were told.
import ./clearing { leave_plan }
import ./duty { CallOff, Duty, has_heard, is_planned, may_expect }
import ./guide { GuideId }
import ./lists { joined }
import ./ownership { is_hers, standing_of }
import ./reconcile { after_call_offs, is_safe_to_assume, reconciled }
import ./saved { Saved }

// A backup may be older than the plan here, or come from a browser that she has used since. So
// there's no telling which of the two has what a guide last heard.
pub fn restore(edit saved: Saved, backup: Saved) {
  claim saved.plan == backup.plan
    and saved.signature == backup.signature
    and saved.is_example == backup.is_example

  // The backup's record stands if this browser has none, and for a guide who isn't hers here. But a
  // guide who has been called off is asked again, whatever the backup says.
  spec had_no_record = (old saved.is_example or old saved.plan.sessions.is_empty())
    and (every briefing in old saved.told { not is_hers(old saved, briefing.guide.id) })
    and every call in old saved.called_off { not is_hers(old saved, call.guide) }
  claim every id: GuideId {
    every duty: Duty {
      is_heard_here = is_hers(old saved, id) and has_heard(old saved.told, id, duty)
      is_off = is_hers(old saved, id) and (old saved.called_off).has(CallOff { guide: id, duty })
      is_heard_there = has_heard(backup.told, id, duty) and not is_off
      has_heard(saved.told, id, duty)
        == if had_no_record or not is_hers(old saved, id) {
          is_heard_there
        } else {
          is_safe_to_assume(is_planned(duty, id, saved.plan), is_heard_here, is_heard_there)
        }
    }
  }

  // No run that a guide of hers may turn up for is forgotten. They're still hers afterward, unless
  // they're an example guide whom the backup has replaced.
  claim every id: GuideId {
    every duty: Duty {
      is_expected_here = is_hers(old saved, id) and may_expect(old saved.told, id, duty)
      is_expected_there = is_hers(backup, id)
        and may_expect(backup.told, id, duty)
        and not (old saved.called_off).has(CallOff { guide: id, duty })
      if is_expected_here or is_expected_there {
        may_expect(saved.told, id, duty) and standing_of(saved, id) != :made_up
      }
    }
  }

  // Nor is any call-off.
  claim every call in old saved.called_off {
    if is_hers(old saved, call.guide) {
      saved.called_off.has(call) and standing_of(saved, call.guide) != :made_up
    }
  }

  // None of the example's guides is taken for one of hers.
  claim every id: GuideId {
    if is_hers(saved, id) { is_hers(old saved, id) or is_hers(backup, id) }
  }

  had_runs_of_her_own = not saved.is_example and not saved.plan.sessions.is_empty()

  // This browser speaks only for her own guides, so it takes the backup's word for the others.
  told_to_others = backup.told.filter(it => not is_hers(saved, it.guide.id))
  leave_plan(edit saved)
  told_here = saved.told + told_to_others
  prove every id: GuideId {
    every duty: Duty {
      record = if is_hers(old saved, id) { old saved.told } else { backup.told }
      has_heard(told_here, id, duty) == has_heard(record, id, duty)
        and may_expect(told_here, id, duty) == may_expect(record, id, duty)
    }
  }

  told_there = after_call_offs(backup.told, backup.plan, saved.called_off)
  written_to = joined(saved.told.map(it => it.guide.id), saved.called_off.map(it => it.guide))
  prove every id in written_to { is_hers(old saved, id) }

  // A browser that she hasn't used has no reason to doubt the backup.
  has_a_record = had_runs_of_her_own or not written_to.is_empty()
  saved = Saved {
    ..backup,
    told: if has_a_record { reconciled(backup.plan, told_here, told_there) } else { told_there },
    called_off: joined(saved.called_off, backup.called_off),
    own_guides: if backup.is_example { joined(backup.own_guides, written_to) } else { [] },
  }
}
