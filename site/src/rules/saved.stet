// What's kept in the browser, and in a backup file.
import json { Json }
import ./duty { Briefing, CallOff, Duty, has_heard, known_to, may_expect }
import ./guide { GuideId }
import ./lists { joined }
import ./plan { Plan }

// `called_off` knows a guide only by their id, so it can outlast them and the plan. `is_example`
// holds until she keeps or clears the example, and `own_guides` has those that she had written to
// before she restored it over her own plan. ownership.stet says what follows from those two.
pub data Saved {
  plan: Plan,
  told: List<Briefing> = [],
  called_off: List<CallOff> = [],
  signature: Text = "",
  is_example: Bool = false,
  own_guides: List<GuideId> = [],
}

Saved is Json

// Every change to the plan comes through here.
pub fn Saved.change_plan(edit self, plan: Plan) {
  claim @plan == plan and @signature == old @signature and @is_example == old @is_example

  // What each guide has heard is kept. If this removes them, their last message goes to the name
  // and contact that they had until now.
  claim @told.size == old @told.size and every i, was in old @told {
    @told[i].duties == was.duties
      and @told[i].unsure == was.unsure
      and @told[i].guide == ((old @plan).guide(was.guide.id) else was.guide)
  }

  for edit briefing in @told {
    if @plan.guide(briefing.guide.id) is some(latest) { briefing.guide = latest }
  }

  @plan = plan
}

// Notes what a guide now knows, and returns what they knew before. Any run that they expected and
// no longer do is noted as called off.
pub fn Saved.record_told(edit self, briefing: Briefing) -> Briefing {
  claim every call: CallOff {
    was_called_off = (old @called_off).has(call)
    @called_off.has(call)
      == if call.guide != briefing.guide.id {
        was_called_off
      } else {
        (was_called_off or may_expect(old @told, call.guide, call.duty))
          and not briefing.expects(call.duty)
      }
  }

  id = briefing.guide.id
  earlier = replace_briefing(edit @told, briefing)
  @called_off = joined(@called_off, earlier.expected().map(duty => CallOff { guide: id, duty }))
  @called_off.retain(it => it.guide != id or not briefing.expects(it.duty))
  earlier
}

// Puts it in place of that guide's last one, which is returned.
fn replace_briefing(edit told: List<Briefing>, briefing: Briefing) -> Briefing {
  spec id = briefing.guide.id
  claim every duty: Duty {
    has_heard(told, id, duty) == briefing.duties.has(duty)
      and may_expect(told, id, duty) == briefing.expects(duty)
  }

  claim result.guide == briefing.guide and every duty: Duty {
    result.duties.has(duty) == has_heard(old told, id, duty)
      and result.expects(duty) == may_expect(old told, id, duty)
  }

  // Marking one message as sent never loses another guide's.
  claim told.filter(it => it.guide.id != id) == (old told).filter(it => it.guide.id != id)

  earlier = known_to(briefing.guide, told)
  told.retain(it => it.guide.id != briefing.guide.id)
  if not briefing.expected().is_empty() { told.push(briefing) }
  earlier
}
