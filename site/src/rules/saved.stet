// What's kept in the browser, and in a backup file.
import json { Json }
import ./days { Slot }
import ./guide { GuideId }
import ./outbox { Briefing, Duty, has_heard, is_safe_to_assume, reconciled, still_matters }
import ./plan { Plan, has_sound_ids }

pub data Saved {
  plan: Plan,
  told: List<Briefing> = [],
  signature: Text = "",
  is_example: Bool = false,
}

Saved is Json

// Every change to the plan comes through here.
pub fn Saved.change_plan(edit self, plan: Plan) {
  claim @plan == plan and @signature == old @signature and @is_example == old @is_example

  // What each guide has heard is kept. If this removes them, their last message goes to the name
  // and contact that they had until now.
  claim @told.size == old @told.size and every i, was in old @told {
    @told[i].duties == was.duties
      and @told[i].guide == ((old @plan).guide(was.guide.id) else was.guide)
  }

  for edit briefing in @told {
    if @plan.guide(briefing.guide.id) is some(latest) { briefing.guide = latest }
  }

  @plan = plan
}

// Every guide is removed, and is kept in `told` only if there's a run to call off.
pub fn Saved.clear(edit self, now: Slot) {
  claim @plan == Plan {} and not @is_example
  claim @signature == if @told.is_empty() { "" } else { old @signature }

  // What a guide expects is kept, so that they get a message. The example's guides aren't real.
  claim if old @is_example {
    @told.is_empty()
  } else {
    every id: GuideId {
      every duty: Duty {
        if has_heard(old @told, id, duty) and still_matters(duty, now) {
          has_heard(@told, id, duty)
        }
      }
    }
  }

  // Nobody else is kept, and the message goes to the name and contact that they last had.
  claim every kept in @told {
    (any duty in kept.duties { still_matters(duty, now) }) and any was in old @told {
      kept.duties == was.duties and kept.guide == ((old @plan).guide(was.guide.id) else was.guide)
    }
  }

  @change_plan(Plan {})
  if @is_example { @told.clear() }
  @told.retain(it => it.duties.any(duty => not duty.is_over(now)))
  if @told.is_empty() { @signature = "" }
  @is_example = false
}

// A backup may be older than the plan here, or come from a browser that she has used since. So
// there's no telling which of the two has what a guide last heard.
pub fn Saved.restore(edit self, backup: Saved) {
  claim @plan == backup.plan and @signature == backup.signature and @is_example == backup.is_example

  // The example's guides aren't real, and an empty plan has told nobody anything.
  spec was_unused = old @is_example or (old @plan.sessions.is_empty() and old @told.is_empty())
  claim if was_unused { @told == backup.told }
  claim was_unused or every id: GuideId {
    every duty: Duty {
      has_heard(@told, id, duty) == is_safe_to_assume(duty, id, @plan, old @told, backup.told)
    }
  }

  is_unused = @is_example or (@plan.sessions.is_empty() and @told.is_empty())
  @change_plan(backup.plan)
  told = if is_unused { backup.told } else { reconciled(backup.plan, @told, backup.told) }
  self = Saved { ..backup, told }
}

// The text may have been edited by hand, so this also checks what the types can't.
pub fn read_saved(text: Str) -> Saved? {
  claim if result is some(loaded) { has_sound_ids(loaded.plan) }

  found = try json.try_decode<Saved>(text)
  if are_ids_sound(found.plan) { found } else { none }
}

pub fn are_ids_sound(plan: Plan) -> Bool {
  claim result == has_sound_ids(plan)

  sessions = Set.of(plan.sessions.map(it => it.id))
  guides = Set.of(plan.guides.map(it => it.id))
  sessions.size == plan.sessions.size
    and guides.size == plan.guides.size
    and plan.sessions.all(session => session.guides().all(id => guides.has(id)))
}
