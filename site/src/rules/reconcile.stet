// Merges two records of what guides were told, as a restore has to.
import ./duty { Briefing, CallOff, Duty, briefing_for, has_heard, is_planned, known_to, may_expect }
import ./guide { Guide, GuideId }
import ./lists { joined }
import ./plan { Plan }

// What's left of a backup's record, given that guides have been called off some of its runs. They
// aren't counted on for those. One that's gone from its plan stays in doubt, since the backup may
// be the more recent.
pub fn after_call_offs(told: [Briefing], plan: Plan, called_off: [CallOff]) -> List<Briefing> {
  claim result.size == told.size and every i, was in told { result[i].guide == was.guide }
  claim every id: GuideId {
    every duty: Duty {
      is_off = called_off.has(CallOff { guide: id, duty })
      is_back = is_off and is_planned(duty, id, plan)
      has_heard(result, id, duty) == (has_heard(told, id, duty) and not is_off)
        and may_expect(result, id, duty) == (may_expect(told, id, duty) and not is_back)
    }
  }

  told.map(briefing => after_call_offs_for(briefing, plan, called_off))
}

fn after_call_offs_for(briefing: Briefing, plan: Plan, called_off: [CallOff]) -> Briefing {
  claim result.guide == briefing.guide
  claim every duty: Duty {
    is_off = called_off.has(CallOff { guide: briefing.guide.id, duty })
    is_back = is_off and is_planned(duty, briefing.guide.id, plan)
    result.duties.has(duty) == (briefing.duties.has(duty) and not is_off)
      and result.expects(duty) == (briefing.expects(duty) and not is_back)
  }

  guide = briefing.guide
  planned = briefing_for(plan, guide).duties
  off = briefing.expected().filter(duty => called_off.has(CallOff { guide: guide.id, duty }))
  Briefing {
    guide,
    duties: briefing.duties.filter(it => not off.has(it)),
    unsure: briefing.unsure.filter(it => not off.has(it)) + off.filter(it => not planned.has(it)),
  }
}

// A guide is counted on only if both records say that they know of the run, and is called off if
// either says that they expect one that has gone.
pub spec fn is_safe_to_assume(is_in_plan: Bool, in_one: Bool, in_other: Bool) -> Bool {
  if is_in_plan { in_one and in_other } else { in_one or in_other }
}

// Joins two records of what guides have heard. Where they differ, the guide will get a message.
pub fn reconciled(plan: Plan, one: [Briefing], other: [Briefing]) -> List<Briefing> {
  claim every id: GuideId {
    every duty: Duty {
      (in_one, in_other) = (has_heard(one, id, duty), has_heard(other, id, duty))
      has_heard(result, id, duty) == is_safe_to_assume(is_planned(duty, id, plan), in_one, in_other)
        and may_expect(result, id, duty)
          == (may_expect(one, id, duty) or may_expect(other, id, duty))
    }
  }

  briefings = one + other.filter(it => one.all(kept => kept.guide.id != it.guide.id))
  prove every briefing in one + other {
    any kept in briefings { kept.guide.id == briefing.guide.id }
  }

  briefings.map(it => reconciled_for(it.guide, plan, one, other))
}

fn reconciled_for(guide: Guide, plan: Plan, one: [Briefing], other: [Briefing]) -> Briefing {
  claim result.guide == guide
  claim every duty: Duty {
    id = guide.id
    (in_one, in_other) = (has_heard(one, id, duty), has_heard(other, id, duty))
    result.duties.has(duty) == is_safe_to_assume(is_planned(duty, id, plan), in_one, in_other)
      and result.expects(duty) == (may_expect(one, id, duty) or may_expect(other, id, duty))
  }

  (first, second) = (known_to(guide, one), known_to(guide, other))
  planned = briefing_for(plan, guide).duties
  duties = joined(first.duties, second.duties)
    .filter(it => not planned.has(it) or (first.duties.has(it) and second.duties.has(it)))

  unsure = joined(first.expected(), second.expected()).filter(it => not duties.has(it))
  Briefing { guide, duties, unsure }
}
