// The knock-on effects of a change. They're found by comparing the plan before and after, so no way
// of changing it, Undo included, can forget to mention one.
import ../rules/concerns { Concern, concerns_of }
import ../rules/days { Slot, Week }
import ../rules/plan { Plan, week_distance }
import ../rules/session { Session }
import ./describe
import ./say

pub type Tone = plain | better | worse
pub data Sentence { text: Text, tone: Tone = :plain }

// New problems come first, since she may not listen to the end.
pub fn knock_on_effects(before: Plan, after: Plan, shown: Week, now: Slot) -> List<Sentence> {
  // She hears each problem that isn't over, unless it was listed in the same words before.
  claim every concern in concerns_of(after) {
    text = describe.concern(after, concern, shown)
    concern.is_over(now)
      or result.has(Sentence { text, tone: :worse })
      or any known in concerns_of(before) {
        not known.is_over(now)
          and known.is_same_matter(concern)
          and describe.concern(before, known, shown) == text
      }
  }

  was = concerns_of(before).filter(it => not it.is_over(now))
  found = concerns_of(after)
  prove every known in was { concerns_of(before).has(known) }
  var sentences = List<Sentence>()

  for at, concern in found {
    invariant every seen in found[..at] {
      words = describe.concern(after, seen, shown)
      seen.is_over(now)
        or sentences.has(Sentence { text: words, tone: :worse })
        or any known in was {
          known.is_same_matter(seen) and describe.concern(before, known, shown) == words
        }
    }

    if concern.is_over(now) { continue }
    text = describe.concern(after, concern, shown)
    is_known =
      was.any(it => it.is_same_matter(concern) and describe.concern(before, it, shown) == text)
    if not is_known { sentences.push(Sentence { text, tone: :worse }) }
  }

  spec warnings = sentences
  for at, concern in was {
    if found.any(it => it.is_same_matter(concern)) { continue }

    // A relay that has two wrong guides is covered only once.
    if was[..at].any(it => it.is_same_matter(concern)) { continue }
    text = relief(concern, after, shown) else continue
    sentences.push(Sentence { text: say.capitalized(text), tone: :better })
  }

  for week in changed_weeks(before, after) {
    invariant every warning in warnings { sentences.has(warning) }

    name = if week == shown { "week" } else { say.week(week) }
    sentences.push(Sentence { text: "The {name} is now {say.distance(after.distance_in(week))}." })
  }

  sentences
}

// There's nothing to say if the problem went because its session or its week did.
fn relief(concern: Concern, plan: Plan, shown: Week) -> Text? {
  match concern {
    :no_guide(session) | :wrong_guide(session, _, _) =>
      "{try mention_now(session, plan, shown)} is covered now."
    :no_time(session, _) => "{try mention_now(session, plan, shown)} fits your free time now."
    :overlap(a, b) =>
      "{try mention_now(a, plan, shown)} is clear of {try mention_now(b, plan, shown)} now."
    :short_recovery(a, b) => "recovery is fine now between {try mention_now(a, plan, shown)} and {try mention_now(b, plan, shown)}."
    :big_week(load, _) | :big_run(load, _) if plan.distance_in(load.week) == 0 => none
    :big_week(load, _) => "the {say.week(load.week)} is back within your limit."
    :big_run(load, _) => "the longest run in the {say.week(load.week)} is back within your limit."
  }
}

fn mention_now(was: Session, plan: Plan, shown: Week) -> Text? {
  describe.mention(plan, try plan.session(was.id), shown)
}

fn changed_weeks(before: Plan, after: Plan) -> List<Week> {
  claim every week: Week {
    result.has(week)
      == (week_distance(before.sessions, week) != week_distance(after.sessions, week))
  }

  weeks = without_repeats((before.sessions + after.sessions).map(it => it.week()))
  weeks.filter(week => before.distance_in(week) != after.distance_in(week)).sorted()
}

fn without_repeats<T: Equal + Copy>(items: [T]) -> List<T> {
  claim every item in items { result.has(item) }

  var kept = List<T>()
  for item in items {
    if not kept.has(item) { kept.push(item) }
  }

  kept
}
