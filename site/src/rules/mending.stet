// Mends what an earlier version of the page saved.
import ./duty { Briefing }
import ./example { is_example_run }
import ./guide { Guide }
import ./ownership { is_typed_over, mended_id }
import ./plan { has_sound_ids }
import ./saved { Saved }

// Earlier versions of the page let a guide of her own keep an example guide's id, and with it the
// record of what that guide was told.
pub fn give_own_ids(edit saved: Saved) {
  claim if has_sound_ids(old saved.plan) { has_sound_ids(saved.plan) }

  removed = saved.told.map(it => it.guide).filter(it => saved.plan.guide(it.id) is none)
  for person in (saved.plan.guides + removed).filter(is_typed_over) {
    invariant if has_sound_ids(old saved.plan) { has_sound_ids(saved.plan) }

    give_own_id(edit saved, person)
  }
}

fn give_own_id(edit saved: Saved, person: Guide) {
  claim if has_sound_ids(old saved.plan) { has_sound_ids(saved.plan) }

  own = Guide { ..person, id: mended_id(person.id) }
  if saved.plan.guide(own.id) is not none { return }
  if saved.plan.guide(person.id) is not none { saved.plan.replace_guide(person.id, own) }

  for edit call in saved.called_off {
    if call.guide == person.id { call.guide = own.id }
  }

  for edit briefing in saved.told {
    if briefing.guide.id != person.id { continue }

    // There's no telling how much of an inherited record has been sent to them since.
    is_inherited = not is_typed_over(briefing.guide)
      or briefing.duties.any(it => is_example_run(it.session, it.meeting_place))
    briefing = if is_inherited {
      Briefing { guide: own, duties: [], unsure: briefing.expected() }
    } else {
      Briefing { ..briefing, guide: own }
    }
  }
}
