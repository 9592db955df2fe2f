// What's kept in the browser, and in a backup file.
import json { Json }
import ./days { Slot, Week, week_of }
import ./duty {
  Briefing, CallOff, Duty, has_heard, is_planned, known_to, may_expect, still_matters,
}
import ./example { is_example_guide, is_example_run, is_someone_else }
import ./guide { Guide, GuideId }
import ./lists { joined }
import ./notice { LastTold }
import ./plan { Plan, has_sound_ids }
import ./reconcile { after_call_offs, is_safe_to_assume, reconciled }

// `called_off` knows a guide only by their id, so it can outlast them and the plan. `own_guides`
// has those that she had written to before she restored the example over her own plan.
pub data Saved {
  plan: Plan,
  told: List<Briefing> = [],
  called_off: List<CallOff> = [],
  signature: Text = "",
  is_example: Bool = false,
  own_guides: List<GuideId> = [],
}

Saved is Json

// The example's guides are taken for real only if she keeps it and doesn't replace them. Otherwise
// nothing that they were told outlasts it.
pub fn Saved.is_real(self, id: GuideId) -> Bool {
  claim result or is_example_guide(id)

  if not is_example_guide(id) { return true }
  not @plan.has_replaced(id) and (not @is_example or @own_guides.has(id))
}

pub fn Saved.has_real_guides(self) -> Bool {
  guides = @plan.guides + @told.map(it => it.guide)
  not @is_example or not @own_guides.is_empty() or guides.any(it => @is_real(it.id))
}

// Every change to the plan comes through here.
pub fn Saved.change_plan(edit self, plan: Plan) {
  claim @plan == plan and @signature == old @signature and @is_example == old @is_example

  // What each guide has heard is kept. If this removes them, their last message goes to the name
  // and contact that they had until now.
  claim @told.size == old @told.size and every i, was in old @told {
    @told[i].duties == was.duties
      and @told[i].unsure == was.unsure
      and @told[i].guide == ((old @plan).guide(was.guide.id) else was.guide)
  }

  for edit briefing in @told {
    if @plan.guide(briefing.guide.id) is some(latest) { briefing.guide = latest }
  }

  @plan = plan
}

// Notes what a guide now knows, and returns what they knew before. Any run that they expected and
// no longer do is noted as called off.
pub fn Saved.record_told(edit self, briefing: Briefing) -> Briefing {
  claim every call: CallOff {
    was_called_off = (old @called_off).has(call)
    @called_off.has(call)
      == if call.guide != briefing.guide.id {
        was_called_off
      } else {
        (was_called_off or may_expect(old @told, call.guide, call.duty))
          and not briefing.expects(call.duty)
      }
  }

  id = briefing.guide.id
  earlier = replace_briefing(edit @told, briefing)
  @called_off = joined(@called_off, earlier.expected().map(duty => CallOff { guide: id, duty }))
  @called_off.retain(it => it.guide != id or not briefing.expects(it.duty))
  earlier
}

// Puts it in place of that guide's last one, which is returned.
fn replace_briefing(edit told: List<Briefing>, briefing: Briefing) -> Briefing {
  spec id = briefing.guide.id
  claim every duty: Duty {
    has_heard(told, id, duty) == briefing.duties.has(duty)
      and may_expect(told, id, duty) == briefing.expects(duty)
  }

  claim result.guide == briefing.guide and every duty: Duty {
    result.duties.has(duty) == has_heard(old told, id, duty)
      and result.expects(duty) == may_expect(old told, id, duty)
  }

  // Marking one message as sent never loses another guide's.
  claim told.filter(it => it.guide.id != id) == (old told).filter(it => it.guide.id != id)

  earlier = known_to(briefing.guide, told)
  told.retain(it => it.guide.id != briefing.guide.id)
  if not briefing.expected().is_empty() { told.push(briefing) }
  earlier
}

// The guide has heard this and hasn't been called off it, as they have off any other account of the
// run. After a restore there may be no such account, since the two records can differ.
spec fn is_last_word(saved: Saved, id: GuideId, duty: Duty) -> Bool {
  has_heard(saved.told, id, duty) and every other: Duty {
    if other.session == duty.session and may_expect(saved.told, id, other) {
      saved.called_off.has(CallOff { guide: id, duty: other }) == (other != duty)
    }
  }
}

// What the guides were last told of that week's runs.
pub fn Saved.last_told(self, week: Week) -> List<LastTold> {
  claim every last: LastTold {
    result.has(last) == (last.duty.day / 7 == week and is_last_word(self, last.guide, last.duty))
  }

  @told.flat_map(briefing => @last_told_to(briefing.guide, week))
}

fn Saved.last_told_to(self, guide: Guide, week: Week) -> List<LastTold> {
  claim every last: LastTold {
    result.has(last)
      == (last.guide == guide.id
        and last.duty.day / 7 == week
        and is_last_word(self, guide.id, last.duty))
  }

  known = known_to(guide, @told)
  known.duties
    .filter(duty => week_of(duty.day) == week and is_only_account(duty, known, @called_off))
    .map(duty => LastTold { guide: guide.id, duty })
}

fn is_only_account(duty: Duty, known: Briefing, called_off: [CallOff]) -> Bool {
  claim result == every other: Duty {
    if other.session == duty.session and known.expects(other) {
      called_off.has(CallOff { guide: known.guide.id, duty: other }) == (other != duty)
    }
  }

  accounts = known.expected().filter(it => it.session == duty.session)
  accounts.all(it => called_off.has(CallOff { guide: known.guide.id, duty: it }) == (it != duty))
}

// Empties the plan, and keeps just what real guides have been told.
fn Saved.leave_plan(edit self) {
  claim @plan == Plan {} and @signature == old @signature
  claim every kept in @told { (old self).is_real(kept.guide.id) }
  claim @told.is_empty() == every was in old @told { not (old self).is_real(was.guide.id) }
  claim @called_off.is_empty() == every was in old @called_off { not (old self).is_real(was.guide) }
  claim every id: GuideId {
    every duty: Duty {
      has_heard(@told, id, duty) == ((old self).is_real(id) and has_heard(old @told, id, duty))
        and may_expect(@told, id, duty)
          == ((old self).is_real(id) and may_expect(old @told, id, duty))
    }
  }

  claim every call: CallOff {
    @called_off.has(call) == ((old self).is_real(call.guide) and (old @called_off).has(call))
  }

  @told = @told.filter(it => @is_real(it.guide.id))
  @called_off = @called_off.filter(it => @is_real(it.guide))
  @change_plan(Plan {})
}

// Every guide is removed, and is kept in `told` only if there's a run to call off.
pub fn Saved.clear(edit self, now: Slot) {
  claim @plan == Plan {} and not @is_example
  claim @signature == if @told.is_empty() { "" } else { old @signature }

  // What a real guide expects is kept, so that they get a message.
  claim every id: GuideId {
    every duty: Duty {
      if (old self).is_real(id) and may_expect(old @told, id, duty) and still_matters(duty, now) {
        may_expect(@told, id, duty)
      }
    }
  }

  // Nobody else is kept, and the message goes to the name and contact that they last had.
  claim every kept in @told {
    (old self).is_real(kept.guide.id)
      and (any duty in kept.expected() { still_matters(duty, now) })
      and any was in old @told {
        kept == Briefing { ..was, guide: (old @plan).guide(was.guide.id) else was.guide }
      }
  }

  // A backup could yet bring back a run that has been called off.
  claim every call: CallOff {
    @called_off.has(call)
      == ((old @called_off).has(call)
        and (old self).is_real(call.guide)
        and still_matters(call.duty, now))
  }

  @leave_plan()
  told = @told.filter(it => it.expected().any(duty => not duty.is_over(now)))
  self = Saved {
    plan: Plan {},
    told,
    called_off: @called_off.filter(it => not it.duty.is_over(now)),
    signature: if told.is_empty() { "" } else { @signature },
    own_guides: [],
  }
}

spec fn is_replaced(id: GuideId, plan: Plan) -> Bool {
  is_example_guide(id) and plan.has_replaced(id)
}

// A backup may be older than the plan here, or come from a browser that she has used since. So
// there's no telling which of the two has what a guide last heard.
pub fn Saved.restore(edit self, backup: Saved) {
  claim @plan == backup.plan and @signature == backup.signature and @is_example == backup.is_example

  // The backup's record stands if this browser has none, and for a guide who isn't real here. But a
  // guide who has been called off is asked again, whatever the backup says.
  spec was_unused = (old @is_example or old @plan.sessions.is_empty())
    and (every briefing in old @told { not (old self).is_real(briefing.guide.id) })
    and every call in old @called_off { not (old self).is_real(call.guide) }
  claim every id: GuideId {
    every duty: Duty {
      is_heard_here = (old self).is_real(id) and has_heard(old @told, id, duty)
      is_off = (old self).is_real(id) and (old @called_off).has(CallOff { guide: id, duty })
      is_heard_there = has_heard(backup.told, id, duty) and not is_off
      has_heard(@told, id, duty)
        == if was_unused or not (old self).is_real(id) {
          is_heard_there
        } else {
          is_safe_to_assume(is_planned(duty, id, @plan), is_heard_here, is_heard_there)
        }
    }
  }

  // No run that a real guide may turn up for is forgotten.
  claim every id: GuideId {
    every duty: Duty {
      is_expected_here = (old self).is_real(id) and may_expect(old @told, id, duty)
      is_expected_there = backup.is_real(id)
        and may_expect(backup.told, id, duty)
        and not (old @called_off).has(CallOff { guide: id, duty })
      if is_expected_here or is_expected_there {
        may_expect(@told, id, duty) and (@is_real(id) or is_replaced(id, backup.plan))
      }
    }
  }

  // Nor is any call-off.
  claim every call in old @called_off {
    if (old self).is_real(call.guide) {
      @called_off.has(call) and (@is_real(call.guide) or is_replaced(call.guide, backup.plan))
    }
  }

  // None of the example's guides is taken for one of hers.
  claim every id: GuideId {
    if @is_real(id) { (old self).is_real(id) or backup.is_real(id) }
  }

  is_blank = @is_example or @plan.sessions.is_empty()
  made_up = backup.told.filter(it => not @is_real(it.guide.id))
  @leave_plan()
  ours = @told + made_up
  prove every id: GuideId {
    every duty: Duty {
      record = if (old self).is_real(id) { old @told } else { backup.told }
      has_heard(ours, id, duty) == has_heard(record, id, duty)
        and may_expect(ours, id, duty) == may_expect(record, id, duty)
    }
  }

  theirs = after_call_offs(backup.told, backup.plan, @called_off)
  written_to = joined(@told.map(it => it.guide.id), @called_off.map(it => it.guide))
  prove every id in written_to { (old self).is_real(id) }
  is_unused = is_blank and written_to.is_empty()
  self = Saved {
    ..backup,
    told: if is_unused { theirs } else { reconciled(backup.plan, ours, theirs) },
    called_off: joined(@called_off, backup.called_off),
    own_guides: if backup.is_example { joined(backup.own_guides, written_to) } else { [] },
  }
}

// The text may have been edited by hand, so this also checks what the types can't.
pub fn read_saved(text: Str) -> Saved? {
  claim if result is some(loaded) { has_sound_ids(loaded.plan) }

  var found = try json.try_decode<Saved>(text)
  if not are_ids_sound(found.plan) { return none }

  removed = found.told.map(it => it.guide).filter(it => found.plan.guide(it.id) is none)
  for person in (found.plan.guides + removed).filter(is_someone_else) {
    invariant has_sound_ids(found.plan)

    found.give_own_id(person)
  }

  found
}

// Earlier versions of the page let a guide of her own keep an example guide's id, and with it the
// record of what that guide was told. Their new id follows from the old, so that they're the same
// person in this browser and in each backup.
fn Saved.give_own_id(edit self, person: Guide) {
  claim if has_sound_ids(old @plan) { has_sound_ids(@plan) }

  own = Guide { ..person, id: GuideId(-Int(person.id)) }
  if @plan.guide(own.id) is not none { return }
  if @plan.guide(person.id) is not none { @plan.replace_guide(person.id, own) }

  for edit call in @called_off {
    if call.guide == person.id { call.guide = own.id }
  }

  for edit briefing in @told {
    if briefing.guide.id != person.id { continue }

    // There's no telling how much of an inherited record has been sent to them since.
    is_inherited = not is_someone_else(briefing.guide)
      or briefing.duties.any(it => is_example_run(it.session, it.meeting_place))
    briefing = if is_inherited {
      Briefing { guide: own, duties: [], unsure: briefing.expected() }
    } else {
      Briefing { ..briefing, guide: own }
    }
  }
}

pub fn are_ids_sound(plan: Plan) -> Bool {
  claim result == has_sound_ids(plan)

  sessions = Set.of(plan.sessions.map(it => it.id))
  guides = Set.of(plan.guides.map(it => it.id))
  sessions.size == plan.sessions.size
    and guides.size == plan.guides.size
    and plan.sessions.all(session => session.guides().all(id => guides.has(id)))
}
