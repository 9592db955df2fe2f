// The message that she sends to a guide.
import ../rules/days { minutes_per_day }
import ../rules/duty { Duty }
import ../rules/outbox { Update }
import ../rules/outline { Outline, outline_of }
import ./say

pub fn letter(update: Update, signature: Str) -> Text {
  var paragraphs: List<Text> = ["Hi {update.guide.name},"]
  Outline { call_offs, changes, requests } = outline_of(update)

  for was in call_offs {
    paragraphs.push(
      if update.guide.is_away(was.day) {
        "Thanks for telling me that you can't make {mention(was)}. I've taken you off it."
      } else {
        "I won't need you for {mention(was)} after all."
      }
    )
  }

  for change in changes {
    paragraphs.push(
      "I've changed {mention(change.was)}. Does this work instead?\n{details(change.next)}"
    )
  }

  if not requests.is_empty() {
    runs = if requests.size == 1 { "this run" } else { "these {requests.size} runs" }
    paragraphs.push("Could you guide me on {runs}?\n{requests.map(details).join("\n")}")
  }

  paragraphs.push(
    if signature.is_blank() { "Thank you!" } else { "Thank you!\n{signature.trim()}" }
  )
  paragraphs.join("\n\n")
}

// A relay's second leg may begin after midnight.
fn date_due(duty: Duty) -> Text { say.date(duty.day + duty.leg.from / minutes_per_day) }

fn mention(duty: Duty) -> Text {
  "the {duty.kind.noun} on {date_due(duty)} at {say.clock(duty.leg.from)}"
}

fn details(duty: Duty) -> Text {
  work = "{say.distance(duty.leg.distance)} at {say.effort(duty.pace, duty.top_pace)}"
  when = "{date_due(duty)}, {say.span(duty.leg.from, duty.leg.to)}"
  "{when}: {duty.kind.noun}, {work}.{meeting(duty)}"
}

fn meeting(duty: Duty) -> Text {
  place = duty.meeting_place
  at_start = if place.is_empty() { "" } else { " We'd meet at {place}." }
  match duty.part {
    :whole => at_start
    :first_leg(partner) => "{at_start} It's a relay, and you'd hand over to {partner} after {say.distance(duty.leg.distance)}."
    :second_leg(partner, handover) => {
      origin = if place.is_empty() { "" } else { " from {place}" }
      " It's a relay, and you'd take over from {partner}, {say.distance(handover)} into the route{origin}."
    }
  }
}
