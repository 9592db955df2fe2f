// Her choices in words.
import ../rules/days { Slot }
import ../rules/fit { is_covered }
import ../rules/offer { Offer }
import ../rules/plan { Plan }
import ../rules/session { Session }
import ./describe { name_of, session_in_brief }
import ./say

// What she hears before the list of `count` choices for a run, or in place of an empty one.
pub fn introduction(plan: Plan, run: Session, count: Int, now: Slot) -> Text {
  if count > 0 {
    total = say.distance(plan.distance_in(run.week()))
    "{count.with_noun("choice", "choices")}. The week stays at {total}, "
      + "and no hard session moves into your recovery gap."
  } else if not plan.free_time.allows(run) and not run.has_ended(now) {
    "Nothing fits in what's left of this week. Try a shorter run, or change your free time."
  } else if not is_covered(plan, run) {
    "Nothing fits in what's left of this week. Try a shorter or slower run, or add a guide."
  } else if run.cover is :solo(_) and not run.has_begun(now) {
    "It's covered as it is, and no other guide was found. A relay is looked for if this one cancels."
  } else {
    "It's covered as it is, and nothing else fits."
  }
}

// `was` is the session as it stands in `plan`.
pub fn headline(plan: Plan, was: Session, suggestion: Offer) -> Text {
  next = suggestion.session
  if suggestion.partner is some(partner) {
    other = plan.session(partner.id) else panic("a swap names a run that isn't in the plan")
    return "Swap with {describe.mention(plan, other, was.week())}"
  }

  if next.day != was.day {
    place = if next.cover == :treadmill { ", on the treadmill" } else { "" }
    return "Move to {say.day_name(next.day)}{place}"
  }

  when = if next.start == was.start { "" } else { " at {say.clock(next.start)}" }
  match next.cover {
    :relay(first, second, _) => "Relay of {name_of(plan, first)} and {name_of(plan, second)}{when}"
    else => "Run {describe.cover(plan, next)}{when}"
  }
}

// A sentence for each session that it changes.
pub fn details(plan: Plan, suggestion: Offer) -> List<Text> {
  var sentences: List<Text> = [session_in_brief(plan, suggestion.session)]
  if suggestion.partner is some(partner) { sentences.push(session_in_brief(plan, partner)) }
  sentences
}
