// The knock-on effects of a change. They're found by comparing the plan before and after, so no way
// of changing it, Undo included, can forget to mention one.
import ../rules/concerns { Concern, concerns_of }
import ../rules/days { Day, Week }
import ../rules/plan { Plan }
import ./describe { mention }
import ./say

pub type Tone = plain | better | worse
pub data Sentence { text: Text, tone: Tone = :plain }

// New problems come first, since she may not listen to the end.
pub fn knock_on_effects(before: Plan, after: Plan, shown: Week, today: Day) -> List<Sentence> {
  was = concerns_of(before).filter(it => not it.is_over(today))
  now = concerns_of(after)
  var sentences = List<Sentence>()

  for concern in now {
    if concern.is_over(today) { continue }
    text = describe.concern(after, concern, shown)
    is_known =
      was.any(it => it.is_same_matter(concern) and describe.concern(before, it, shown) == text)
    if not is_known { sentences.push(Sentence { text, tone: :worse }) }
  }

  for concern in was {
    if now.any(it => it.is_same_matter(concern)) { continue }
    text = relief(concern, after, shown) else continue
    sentences.push(Sentence { text: say.capitalized(text), tone: :better })
  }

  for week in changed_weeks(before, after) {
    name = if week == shown { "week" } else { say.week(week) }
    sentences.push(Sentence { text: "The {name} is now {say.distance(after.distance_in(week))}." })
  }

  without_repeats(sentences)
}

// There's nothing to say if the problem went because its session or its week did.
fn relief(concern: Concern, plan: Plan, shown: Week) -> Text? {
  match concern {
    :no_guide(session) | :wrong_guide(session, _, _) =>
      "{mention(try plan.session(session.id), shown)} is covered now."
    :overlap(a, b) => "{mention(try plan.session(a.id), shown)} is clear of {mention(try plan.session(b.id), shown)} now."
    :short_recovery(a, b) => "recovery is fine now between {mention(try plan.session(a.id), shown)} and {mention(try plan.session(b.id), shown)}."
    :big_week(load, _) | :big_run(load, _) if plan.distance_in(load.week) == 0 => none
    :big_week(load, _) => "the {say.week(load.week)} is back within your limit."
    :big_run(load, _) => "the longest run in the {say.week(load.week)} is back within your limit."
  }
}

fn changed_weeks(before: Plan, after: Plan) -> List<Week> {
  weeks = without_repeats((before.sessions + after.sessions).map(it => it.week()))
  weeks.filter(week => before.distance_in(week) != after.distance_in(week)).sorted()
}

fn without_repeats<T: Equal + Copy>(items: [T]) -> List<T> {
  var kept = List<T>()
  for item in items {
    if not kept.has(item) { kept.push(item) }
  }

  kept
}
