// What's kept in the browser, and in a backup file.
import json { Json }
import ./days { Slot }
import ./guide { GuideId }
import ./outbox {
  Briefing, CallOff, Duty, after_call_offs, has_heard, is_planned, is_safe_to_assume, joined,
  may_expect, reconciled, still_matters,
}
import ./plan { Plan, has_sound_ids }

// `called_off` has no names or contacts, so it can outlast the guides and the plan.
pub data Saved {
  plan: Plan,
  told: List<Briefing> = [],
  called_off: List<CallOff> = [],
  signature: Text = "",
  is_example: Bool = false,
}

Saved is Json

// Every change to the plan comes through here.
pub fn Saved.change_plan(edit self, plan: Plan) {
  claim @plan == plan and @signature == old @signature and @is_example == old @is_example

  // What each guide has heard is kept. If this removes them, their last message goes to the name
  // and contact that they had until now.
  claim @told.size == old @told.size and every i, was in old @told {
    @told[i].duties == was.duties
      and @told[i].unsure == was.unsure
      and @told[i].guide == ((old @plan).guide(was.guide.id) else was.guide)
  }

  for edit briefing in @told {
    if @plan.guide(briefing.guide.id) is some(latest) { briefing.guide = latest }
  }

  @plan = plan
}

// Notes what a guide now knows, and returns what they knew before.
pub fn Saved.record_told(edit self, briefing: Briefing) -> Briefing {
  claim every call: CallOff {
    was_called_off = (old @called_off).has(call)
    @called_off.has(call)
      == if call.guide != briefing.guide.id {
        was_called_off
      } else {
        (was_called_off or may_expect(old @told, call.guide, call.duty))
          and not briefing.expected().has(call.duty)
      }
  }

  id = briefing.guide.id
  earlier = outbox.record_told(edit @told, briefing)
  @called_off = joined(@called_off, earlier.expected().map(duty => CallOff { guide: id, duty }))
  @called_off.retain(it => it.guide != id or not briefing.expected().has(it.duty))
  earlier
}

// The example's guides aren't real, so nothing that they were told outlasts it.
fn Saved.forget_example(edit self) {
  if not @is_example { return }
  @told.clear()
  @called_off.clear()
}

// Every guide is removed, and is kept in `told` only if there's a run to call off.
pub fn Saved.clear(edit self, now: Slot) {
  claim @plan == Plan {} and not @is_example
  claim @signature == if @told.is_empty() { "" } else { old @signature }

  // What a guide expects is kept, so that they get a message. The example's guides aren't real.
  claim if old @is_example {
    @told.is_empty()
  } else {
    every id: GuideId {
      every duty: Duty {
        if may_expect(old @told, id, duty) and still_matters(duty, now) {
          may_expect(@told, id, duty)
        }
      }
    }
  }

  // Nobody else is kept, and the message goes to the name and contact that they last had.
  claim every kept in @told {
    (any duty in kept.expected() { still_matters(duty, now) }) and any was in old @told {
      kept.duties == was.duties
        and kept.unsure == was.unsure
        and kept.guide == ((old @plan).guide(was.guide.id) else was.guide)
    }
  }

  // A backup could yet bring back a run that has been called off.
  claim old @is_example
    or every call in old @called_off { @called_off.has(call) == still_matters(call.duty, now) }

  @change_plan(Plan {})
  @forget_example()
  @called_off.retain(it => not it.duty.is_over(now))
  @told.retain(it => it.expected().any(duty => not duty.is_over(now)))
  if @told.is_empty() { @signature = "" }
  @is_example = false
}

// A backup may be older than the plan here, or come from a browser that she has used since. So
// there's no telling which of the two has what a guide last heard.
pub fn Saved.restore(edit self, backup: Saved) {
  claim @plan == backup.plan and @signature == backup.signature and @is_example == backup.is_example

  // The example's guides aren't real, and an empty plan has told nobody anything. But a guide who
  // has been called off is asked again, whatever the backup says.
  spec was_unused = old @is_example or (old @plan.sessions.is_empty() and old @told.is_empty())
  claim every id: GuideId {
    every duty: Duty {
      is_back = not old @is_example
        and (old @called_off).has(CallOff { guide: id, duty })
        and is_planned(duty, id, @plan)
      has_heard(@told, id, duty)
        == (not is_back
          and if was_unused {
            has_heard(backup.told, id, duty)
          } else {
            is_safe_to_assume(duty, id, @plan, old @told, backup.told)
          })
    }
  }

  // No run that a guide may turn up for is forgotten, and nor is any call-off.
  claim every id: GuideId {
    every duty: Duty {
      is_expected_here = not old @is_example and may_expect(old @told, id, duty)
      is_expected_there =
        may_expect(backup.told, id, duty) and not (old @called_off).has(CallOff { guide: id, duty })
      if is_expected_here or is_expected_there { may_expect(@told, id, duty) }
    }
  }

  claim old @is_example or every call in old @called_off { @called_off.has(call) }

  is_unused = @is_example or (@plan.sessions.is_empty() and @told.is_empty())
  @change_plan(backup.plan)
  @forget_example()
  theirs = after_call_offs(backup.told, backup.plan, @called_off)
  told = if is_unused { theirs } else { reconciled(backup.plan, @told, theirs) }
  self = Saved { ..backup, told, called_off: joined(@called_off, backup.called_off) }
}

// The text may have been edited by hand, so this also checks what the types can't.
pub fn read_saved(text: Str) -> Saved? {
  claim if result is some(loaded) { has_sound_ids(loaded.plan) }

  found = try json.try_decode<Saved>(text)
  if are_ids_sound(found.plan) { found } else { none }
}

pub fn are_ids_sound(plan: Plan) -> Bool {
  claim result == has_sound_ids(plan)

  sessions = Set.of(plan.sessions.map(it => it.id))
  guides = Set.of(plan.guides.map(it => it.id))
  sessions.size == plan.sessions.size
    and guides.size == plan.guides.size
    and plan.sessions.all(session => session.guides().all(id => guides.has(id)))
}
