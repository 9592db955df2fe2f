// Compares her whole list of choices with a slow model, on weeks whose runs crowd around midnight.
// There's one guide, who can run any distance, and everything falls on a quarter hour. Relays and
// odd minutes are in every_minute.tests.
import random
import ./concerns { concerns_of }
import ./days { Day, Slot, week_of }
import ./fit { is_covered }
import ./fixtures { ana, away, free, monday, run, volunteer }
import ./free_time { FreeTime }
import ./plan { Limits, Plan }
import ./search { fit_week, offers_for }
import ./session { Cover, Kind, Session, SessionId }

const eve = Slot { day: monday - 1, start: 0 }

// The first run is in the week that begins on `monday`, and the others may be a day past its end.
fn night_owls_week(seed: u32) -> Plan {
  var dice = random.new(seed)
  kinds: List<Kind> = [:easy, :easy, :easy, :long, :tempo, :race]
  covers: List<Cover> = [:unguided, :treadmill, :treadmill, :solo(ana)]
  sessions = List.filled_by(5, id => {
    day = monday + dice.below(if id == 0 { 7 } else { 8 })
    start = [0, 30, 480, 1380, 1425][dice.below(5)]
    (kind, cover) = (kinds[dice.below(6)], covers[dice.below(4)])
    run(id, kind, day, 50 + 50 * dice.below(3), cover: cover, start: start)
  })

  hours = List.filled_by(7, weekday => {
    from = [0, 0, 8, 22][dice.below(4)]
    free(monday + weekday, from, from + 1 + dice.below(2))
  })

  guide = volunteer(ana, hours, longest: 2000)
  Plan { sessions, guides: [guide], limits: Limits { recovery_days: dice.below(3) } }
}

// The same week, with some hours of her own or a day or two away, or both.
fn working_week(seed: u32) -> Plan {
  var dice = random.new(seed ^ 1)
  var free_time = FreeTime {}
  for _ in 0..[0, 6, 12, 12][dice.below(4)] {
    from = [0, 7, 8, 22][dice.below(4)]
    free_time.hours.push(free(monday + dice.below(7), from, from + 1 + dice.below(2)))
  }

  first = monday + dice.below(12)
  Plan { ..night_owls_week(seed), free_time: away(free_time, first, first + dice.below(2)) }
}

fn minutes_of(session: Session) -> Int { session.distance * 6 / 10 }

fn is_her_time(plan: Plan, session: Session, day: Day, start: Int) -> Bool {
  if session.kind == :race { return true }
  if plan.free_time.absences.any(it => it.first <= day <= it.last) { return false }
  plan.free_time.hours.is_empty()
    or plan.free_time.hours.any(
      it => it.weekday == (day - monday) % 7 and it.from <= start <= it.to - minutes_of(session)
    )
}

fn can_start(plan: Plan, session: Session, day: Day, start: Int, staying: [Session]) -> Bool {
  is_her_time(plan, session, day, start) and staying.all(other => {
    lead = (other.day - day) * 1440 + other.start - start
    lead >= minutes_of(session) or -lead >= minutes_of(other)
  })
}

fn can_guide(plan: Plan, session: Session, day: Day, staying: [Session]) -> Bool {
  hours = plan.guides[0].hours[day - monday]
  for start in hours.from..=hours.to - minutes_of(session) by 15 {
    is_clear = can_start(plan, session, day, start, staying)
    if is_clear and (session.kind != :race or start == session.start) { return true }
  }

  false
}

fn has_room(plan: Plan, session: Session, day: Day, staying: [Session]) -> Bool {
  List.filled_by(96, it => it * 15).any(start => can_start(plan, session, day, start, staying))
}

fn is_rested(plan: Plan, session: Session, day: Day, others: [Session]) -> Bool {
  session.kind == :easy
    or others.all(it => it.kind == :easy or (it.day - day).abs() > plan.limits.recovery_days)
}

fn can_swap(plan: Plan, session: Session, partner: Session) -> Bool {
  staying = plan.sessions.filter(it => it != session and it != partner)
  may_go_indoors = partner.cover == :treadmill or (partner.kind == :easy and session.kind != :easy)
  partner.kind != :race
    and can_guide(plan, session, partner.day, staying)
    and ((may_go_indoors and has_room(plan, partner, session.day, staying))
      or can_guide(plan, partner, session.day, staying))
    and is_rested(plan, session, partner.day, staying + [Session { ..partner, day: session.day }])
    and is_rested(plan, partner, session.day, staying)
}

type Choice = guided(Day) | swap(SessionId) | indoors(Day)

fn expected_choices(plan: Plan, session: Session) -> List<Choice> {
  others = plan.sessions.filter(it => it != session)
  var choices = List<Choice>()
  if can_guide(plan, session, session.day, others) { choices.push(:guided(session.day)) }
  if session.kind == :race { return choices }

  var treadmill_days: List<Day> = [session.day]
  for days_away in 1..7 {
    for day in [session.day - days_away, session.day + days_away] {
      if day < monday or day > monday + 6 { continue }
      partners = others.filter(it => it.day == day).sorted_by(it => it.start)
      for partner in partners {
        if can_swap(plan, session, partner) { choices.push(:swap(partner.id)) }
      }

      if partners.is_empty() and is_rested(plan, session, day, others) {
        if can_guide(plan, session, day, others) { choices.push(:guided(day)) }
        treadmill_days.push(day)
      }
    }
  }

  inside = treadmill_days.first_where(day => has_room(plan, session, day, others))
  if inside is some(day) { choices.push(:indoors(day)) }
  choices
}

test "she's offered every move and swap that fits, the nearest day first" (seed: u32) {
  set_time_limit(120s)
  compare_choices(night_owls_week(seed))
}

test "she's offered every move and swap in her free time, and then the nearest treadmill day" (
  seed: u32,
) {
  set_time_limit(120s)
  compare_choices(working_week(seed))
}

fn compare_choices(take plan: Plan) {
  plan.sessions[0].cover = :unguided
  offered = offers_for(plan, plan.sessions[0], eve, []).map(offer => {
    if offer.partner is some(partner) { return Choice.swap(partner.id) }
    if offer.session.cover == :treadmill {
      Choice.indoors(offer.session.day)
    } else {
      Choice.guided(offer.session.day)
    }
  })

  expect offered == expected_choices(plan, plan.sessions[0])
}

test "fitting a week makes no new problem, and covers another run if any can be" (seed: u32) {
  set_time_limit(120s)
  check_fitting(night_owls_week(seed))
}

test "fitting a week around her free time makes no new problem, and helps a run if it can" (
  seed: u32,
) {
  set_time_limit(120s)
  check_fitting(working_week(seed))
}

fn is_wanting(plan: Plan, session: Session) -> Bool {
  session.cover != :treadmill
    and not (is_covered(plan, session) and is_her_time(plan, session, session.day, session.start))
}

fn check_fitting(plan: Plan) {
  var fitted = copy plan
  _ = fit_week(edit fitted, week_of(monday), eve, [])

  known = concerns_of(plan)
  expect concerns_of(fitted).all(concern => known.any(it => it.is_same_matter(concern)))

  wanting = plan.sessions.filter(it => is_wanting(plan, it))
  can_help = wanting.any(
    session => session.day < monday + 7
      and expected_choices(plan, session).any(it => it is not :indoors(_))
  )
  expect (fitted.sessions.count(it => is_wanting(fitted, it)) < wanting.size) == can_help
}
