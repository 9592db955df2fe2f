// What's kept in the browser, and in a backup file.
import json { Json }
import ./outbox { Briefing }
import ./plan { Plan, has_sound_ids }

pub data Saved {
  plan: Plan,
  told: List<Briefing> = [],
  signature: Text = "",
  is_example: Bool = false,
}

Saved is Json

// Every change to the plan comes through here.
pub fn Saved.change_plan(edit self, plan: Plan) {
  claim @plan == plan and @signature == old @signature and @is_example == old @is_example

  // What each guide has heard is kept. If this removes them, their last message goes to the name
  // and contact that they had until now.
  claim @told.size == old @told.size and every i, was in old @told {
    @told[i].duties == was.duties
      and @told[i].guide == ((old @plan).guide(was.guide.id) else was.guide)
  }

  for edit briefing in @told {
    if @plan.guide(briefing.guide.id) is some(latest) { briefing.guide = latest }
  }

  @plan = plan
}

// The text may have been edited by hand, so this also checks what the types can't.
pub fn read_saved(text: Str) -> Saved? {
  claim if result is some(loaded) { has_sound_ids(loaded.plan) }

  found = try json.try_decode<Saved>(text)
  if are_ids_sound(found.plan) { found } else { none }
}

pub fn are_ids_sound(plan: Plan) -> Bool {
  claim result == has_sound_ids(plan)

  sessions = Set.of(plan.sessions.map(it => it.id))
  guides = Set.of(plan.guides.map(it => it.id))
  sessions.size == plan.sessions.size
    and guides.size == plan.guides.size
    and plan.sessions.all(session => session.guides().all(id => guides.has(id)))
}
