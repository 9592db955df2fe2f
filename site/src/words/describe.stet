// Sessions, weeks and concerns as sentences.
import ../rules/concerns { Concern }
import ../rules/days { Day, Week }
import ../rules/fit { Misfit }
import ../rules/free_time { FreeTime }
import ../rules/guide { Guide, GuideId, Hours }
import ../rules/load { Load, Volume, weekly_loads }
import ../rules/plan { Plan }
import ../rules/session { Session }
import ./say

pub fn name_of(plan: Plan, id: GuideId) -> Text {
  plan.guide(id)?.name else panic("a session names a guide who isn't in the plan")
}

// The day's name is enough for a session in the week that she's looking at. Its start is given only
// if that day has another of its kind.
pub fn mention(plan: Plan, session: Session, shown: Week) -> Text {
  alike = plan.sessions.count(it => it.day == session.day and it.kind == session.kind)
  start = if alike > 1 { "{say.clock(session.start)} " } else { "" }
  if session.week() == shown {
    return "{say.day_name(session.day)}'s {start}{session.kind.noun}"
  }

  "the {start}{session.kind.noun} on {say.month_and_day(session.day)}"
}

pub fn cover(plan: Plan, session: Session) -> Text {
  match session.cover {
    :treadmill => "on the treadmill"
    :unguided => "with no guide yet"
    :solo(guide) => "with {name_of(plan, guide)}"
    :relay(first, second, handover) => "with {name_of(plan, first)} for {say.distance(handover)}, "
      + "then {name_of(plan, second)} for {say.distance(session.distance - handover)}"
  }
}

pub fn session_in_brief(plan: Plan, session: Session) -> Text {
  "{say.slot(session.slot())}: {session.kind.noun}, {say.distance(session.distance)}, {cover(plan, session)}."
}

pub fn session_facts(plan: Plan, session: Session) -> List<Text> {
  has_place = session.cover != :treadmill and not session.meeting_place.is_empty()
  place = if has_place { ", from {session.meeting_place}" } else { "" }
  [
    "{say.day_name(session.day)}, {say.span(session.start, session.end())}.",
    "{say.effort(session.pace, session.top_pace())}.",
    "{say.capitalized(cover(plan, session))}{place}.",
  ]
}

pub fn who_is_free(plan: Plan, day: Day) -> Text {
  var sentences = List<Text>()
  for guide in plan.guides {
    hours = guide.hours_on(day)
    if guide.is_away(day) { sentences.push("{guide.name} is away.") }
    if not hours.is_empty() { sentences.push("{guide.name} is free {say.spans(hours)}.") }
  }

  if sentences.is_empty() { sentences.push("No guide is free.") }
  if her_day(plan.free_time, day) is some(hers) { sentences.insert(0, hers) }
  sentences.join(" ")
}

// There's nothing to say if she's free at any time.
fn her_day(free: FreeTime, day: Day) -> Text? {
  if free.is_away(day) { return "You're away." }
  if free.hours.is_empty() { return none }

  hours = free.hours_on(day)
  if hours.is_empty() { "You're not free." } else { "You're free {say.spans(hours)}." }
}

pub fn availability(guide: Guide) -> List<Text> {
  var sentences = day_by_day(guide.hours)
  if sentences.is_empty() { sentences.push("No free hours yet.") }
  if guide.notice > 0 { sentences.push("Needs {say.notice(guide.notice)}.") }
  sentences
}

pub fn her_weekly_hours(hours: [Hours]) -> List<Text> {
  if hours.is_empty() { ["You're free at any time."] } else { day_by_day(hours) }
}

fn day_by_day(weekly: [Hours]) -> List<Text> {
  var sentences = List<Text>()
  for weekday in 0..7 {
    hours = weekly.filter(it => it.weekday == weekday)
    if not hours.is_empty() {
      sentences.push("{say.weekday(weekday)}, {say.spans(hours)}.")
    }
  }

  sentences
}

pub fn growth(load: Load) -> Text {
  (some(base), some(percent)) = (load.base, load.growth_percent()) else return "the first week"
  before = "{say.distance(base.total)}{halving(load)}"
  if percent == 0 { return "level with {before}" }
  "{if percent > 0 { "up" } else { "down" }} {percent.abs()}% on {before}"
}

// After a break the base isn't a run that she knows, so it's given too.
fn longest_run_growth(load: Load, base: Volume) -> Text {
  rise = "up {say.distance(load.volume.longest - base.longest)}"
  if load.weeks_off is none {
    rise
  } else {
    "{rise} on {say.distance(base.longest)}{halving(load)}"
  }
}

fn halving(load: Load) -> Text {
  if load.weeks_off is some(count) { ", halved after {count} weeks off" } else { "" }
}

pub fn week_total(plan: Plan, week: Week) -> Text {
  found = weekly_loads(plan).first_where(it => it.week == week) else return "Nothing planned yet."
  count = plan.sessions_in(week).size.with_noun("session", "sessions")
  "{say.distance(found.volume.total)} in {count}, {growth(found)}."
}

pub fn misfit(guide: Guide, reason: Misfit) -> Text {
  match reason {
    :away => "is away that day"
    :too_fast => "runs no faster than {say.pace(guide.fastest)}"
    :too_far(total) => "runs up to {say.distance(guide.longest)} a day, not {say.kilometers(total)}"
    :not_free => "isn't free for all of it"
    :double_booked => "is on another of your runs then"
  }
}

pub fn concern(plan: Plan, found: Concern, shown: Week) -> Text {
  say.capitalized(match found {
    :no_guide(session) => "{mention(plan, session, shown)} needs a guide."
    :wrong_guide(session, guide, reason) =>
      "{mention(plan, session, shown)}: {guide.name} {misfit(guide, reason)}."
    :no_time(session, :away) => "{mention(plan, session, shown)} is on a day that you're away."
    :no_time(session, :outside_hours) =>
      "{mention(plan, session, shown)} is outside your free hours."
    :overlap(earlier, later) =>
      "{mention(plan, earlier, shown)} overlaps {mention(plan, later, shown)}."
    :short_recovery(earlier, later) if plan.limits.recovery_days == 0 => "{mention(plan, earlier, shown)} and {mention(plan, later, shown)} are both hard, and on the same day."
    :short_recovery(earlier, later) =>
      "{recovery_between(earlier, later)} between {mention(plan, earlier, shown)} and "
        + "{mention(plan, later, shown)}. You want {plan.limits.recovery_days}."
    :big_week(load, _) =>
      "the {say.week(load.week)} is {growth(load)}. Your limit is {plan.limits.weekly_growth}%."
    :big_run(load, base) =>
      "the longest run in the {say.week(load.week)} is {longest_run_growth(load, base)}. "
        + "Your limit is {say.distance(plan.limits.long_run_growth)}."
  })
}

fn recovery_between(earlier: Session, later: Session) -> Text {
  count = later.day - earlier.day - 1
  if count <= 0 {
    "no recovery day"
  } else {
    "only {count.with_noun("recovery day", "recovery days")}"
  }
}

// For a session's own row, where there's no need to name it.
pub fn concern_in_brief(found: Concern) -> Text {
  match found {
    :no_guide(_) => "Needs a guide."
    :wrong_guide(_, guide, reason) => "{guide.name} {misfit(guide, reason)}."
    :no_time(_, :away) => "You're away."
    :no_time(_, :outside_hours) => "Outside your free hours."
    :overlap(_, _) => "Overlaps another run."
    :short_recovery(_, _) => "Too close to another hard session."
    :big_week(_, _) => "Over your weekly limit."
    :big_run(_, _) => "Longest run over your limit."
  }
}
