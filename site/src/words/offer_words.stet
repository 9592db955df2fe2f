// A suggestion in words.
import ../rules/offer { Offer }
import ../rules/plan { Plan }
import ../rules/session { Session }
import ./describe { name_of, session_in_brief }
import ./say

// `was` is the session as it stands in `plan`.
pub fn headline(plan: Plan, was: Session, suggestion: Offer) -> Text {
  next = suggestion.session
  if suggestion.partner is some(partner) {
    other = plan.session(partner.id) else panic("a swap names a run that isn't in the plan")
    return "Swap with {describe.mention(plan, other, was.week())}"
  }

  if next.day != was.day {
    place = if next.cover == :treadmill { ", on the treadmill" } else { "" }
    return "Move to {say.day_name(next.day)}{place}"
  }

  when = if next.start == was.start { "" } else { " at {say.clock(next.start)}" }
  match next.cover {
    :relay(first, second, _) => "Relay of {name_of(plan, first)} and {name_of(plan, second)}{when}"
    else => "Run {describe.cover(plan, next)}{when}"
  }
}

// A sentence for each session that it changes.
pub fn details(plan: Plan, suggestion: Offer) -> List<Text> {
  var sentences: List<Text> = [session_in_brief(plan, suggestion.session)]
  if suggestion.partner is some(partner) { sentences.push(session_in_brief(plan, partner)) }
  sentences
}
