// Works out what to suggest for a session that has lost its guide. The search only proposes, and
// `Offer.is_safe` decides.
import ./days { Day, Slot, Week, days_of, minutes_per_day }
import ./fit { is_covered, is_within_limits, limits_survive_trimming, share_beside }
import ./free_time { FreeTime, has_time_for }
import ./guide { Guide }
import ./notice { LastTold }
import ./offer { Offer, respects_guides }
import ./placing { is_guided, is_placement, may_start, open_minutes, open_times, placements }
import ./plan { Plan, has_sound_ids }
import ./promises { keeps_every_promise }
import ./search_specs {
  does_what_it_shows, fits_on_time, guides_on, has_a_way, is_choice_for, is_settled, makes_way,
  may_move_to, stays_in_bounds,
}
import ./session { Leg, Session, SessionId, are_apart }
import ./starts { any_relay_fits, can_be_guided, solo_fits }

part proofs/search

// Every suggestion on the page comes from here. Those that disturb her week least come first.
pub fn offers_for(plan: Plan, session: Session, now: Slot, last_told: [LastTold]) -> List<Offer> {
  claim every offer in result { respects_guides(plan, offer) }
  claim every offer in result {
    keeps_every_promise(plan, offer.applied_to(plan), now, last_told)
  }

  // If the run can be guided on its own day, or on a rest day that it may move to, she's offered
  // that. A race has to fit at its own start.
  spec is_in_plan = has_sound_ids(plan) and plan.sessions.has(session)
  claim if is_in_plan
      and session.kind != :race
      and has_a_way(plan, session, session.day, now, last_told) {
    is_settled(plan, session, now, last_told)
      or any offer in result { guides_on(offer, session.day) }
  }

  claim if is_in_plan and fits_on_time(plan, session, now, last_told) {
    is_settled(plan, session, now, last_told) or any offer in result {
      guides_on(offer, session.day) and offer.session.start == session.start
    }
  }

  claim every day: Day {
    if is_in_plan
        and may_move_to(plan, session, day)
        and has_a_way(plan, session, day, now, last_told) {
      any offer in result { guides_on(offer, day) }
    }
  }

  claim every offer in result { is_choice_for(offer, plan, session, now) }
  claim if is_in_plan {
    every offer in result { does_what_it_shows(offer, plan, offer.applied_to(plan)) }
  }

  proposed = proposals(plan, session, now, last_told)
  prove every offer in proposed {
    if is_in_plan and is_good(offer, plan, session, now, last_told) {
      offer.is_safe(plan, now, last_told)
    }
  } by {
    good_offers_pass(offer, plan, session, now, last_told)
  }

  proposed.filter(it => it.session != session and it.is_safe(plan, now, last_told))
}

fn proposals(plan: Plan, session: Session, now: Slot, last_told: [LastTold]) -> List<Offer> {
  claim every offer in result { is_choice_for(offer, plan, session, now) }
  claim if session.kind != :race and has_a_way(plan, session, session.day, now, last_told) {
    any offer in result {
      is_good(offer, plan, session, now, last_told) and offer.session.day == session.day
    }
  }

  claim if fits_on_time(plan, session, now, last_told) {
    any offer in result {
      is_good(offer, plan, session, now, last_told) and offer.session.slot() == session.slot()
    }
  }

  claim every day: Day {
    if may_move_to(plan, session, day) and has_a_way(plan, session, day, now, last_told) {
      any offer in result {
        is_good(offer, plan, session, now, last_told) and offer.session.day == day
      }
    }
  }

  var found = ways_on(plan, session, session.day, now, last_told).map(it => Offer { session: it })

  prove if session.kind != :race and has_a_way(plan, session, session.day, now, last_told) {
    found.size > 0
      and is_good(found[0], plan, session, now, last_told)
      and found[0].session.day == session.day
  }

  // A race starts when its organizers say, and can't be run indoors.
  if session.kind == :race { return found.filter(it => it.session.start == session.start) }

  found.append(moves_and_swaps(plan, session, now, last_told))

  that_day = around(plan, session.day, [session])
  if on_treadmill(that_day, session, session.day, now) is some(inside) {
    found.push(Offer { session: inside })
  } else if is_crowded_out(that_day, session, now)
      and indoors_on_rest_day(plan, session, now, last_told) is some(moved) {
    found.push(moved)
  }

  found
}

fn moves_and_swaps(plan: Plan, session: Session, now: Slot, last_told: [LastTold]) -> List<Offer> {
  claim every offer in result { is_choice_for(offer, plan, session, now) }
  claim every day: Day {
    if may_move_to(plan, session, day) and has_a_way(plan, session, day, now, last_told) {
      any offer in result {
        is_good(offer, plan, session, now, last_told) and offer.session.day == day
      }
    }
  }

  nearest_first = other_days(session)

  // No day that it may move to is left out.
  prove every day: Day {
    if may_move_to(plan, session, day) { nearest_first.has(day) }
  }

  nearest_first.flat_map(day => moves_to(plan, session, day, now, last_told))
}

// The rest of its week, the nearest day first, and the earlier of two.
fn other_days(session: Session) -> List<Day> {
  days = days_of(session.week()).filter(day => day != session.day)
  days.sorted_by(day => (day - session.day).abs())
}

// A session can move to a rest day, or swap with one that's there, so no day gets a second run.
fn moves_to(
  plan: Plan,
  session: Session,
  day: Day,
  now: Slot,
  last_told: [LastTold],
) -> List<Offer> {
  proved require day != session.day and day / 7 == session.day / 7
  claim every offer in result { is_choice_for(offer, plan, session, now) }
  claim if may_move_to(plan, session, day) and has_a_way(plan, session, day, now, last_told) {
    any offer in result {
      is_good(offer, plan, session, now, last_told) and offer.session.day == day
    }
  }

  partners = plan.sessions_on(day)
  if not partners.is_empty() {
    return partners.filter_map(it => swap(plan, session, it, now, last_told))
  }

  ways = ways_on(plan, session, day, now, last_told)
  moved = ways.first() else return []
  [Offer { session: moved }]
}

// This searches a trimmed plan, but its claims are about the whole one.
fn ways_on(
  plan: Plan,
  session: Session,
  day: Day,
  now: Slot,
  last_told: [LastTold],
) -> List<Session> {
  claim every way in result { is_placement(way, plan, session, day, now, last_told) }
  claim if has_a_way(plan, session, day, now, last_told) { not result.is_empty() }
  claim if day == session.day and fits_on_time(plan, session, now, last_told) {
    any way in result { way.start == session.start }
  }

  trimmed = around(plan, day, [session])
  prove every timed: Session {
    if timed.id == session.id and timed.day == day {
      are_alike_for(timed, trimmed, plan, now, last_told)
    }
  } by {
    trimming_changes_nothing(timed, trimmed, plan, session, now, last_told)
  }

  placements(trimmed, session, day, now, last_told)
}

fn swap(
  plan: Plan,
  session: Session,
  partner: Session,
  now: Slot,
  last_told: [LastTold],
) -> Offer? {
  proved require plan.sessions.has(partner)
    and partner.day != session.day
    and partner.week() == session.week()
  claim if result is some(offer) { is_choice_for(offer, plan, session, now) }

  if partner.kind == :race or partner.has_begun(now) { return none }

  ways =
    placements(around(plan, partner.day, [session, partner]), session, partner.day, now, last_told)
  moved = try ways.first()

  // On the treadmill the partner can go on past midnight, and so into the run that it swaps with.
  var vacated = around(plan, session.day, [session, partner])
  vacated.put_session(moved)
  Offer { session: moved, partner: try make_way(vacated, partner, session, now, last_told) }
}

// Moves `partner` to the day of `session`, with the guide that it has if they can come. An outdoor
// run is sent to the treadmill only if it's an easy one that makes way for a key one.
fn make_way(
  plan: Plan,
  partner: Session,
  session: Session,
  now: Slot,
  last_told: [LastTold],
) -> Session? {
  claim if result is some(next) { makes_way(partner, next, session) }

  if partner.cover != :treadmill {
    ways = placements(plan, partner, session.day, now, last_told)
    if ways.min_by(it => it.cover != partner.cover) is some(guided) { return guided }
    if partner.kind.is_hard or not session.kind.is_hard { return none }
  }

  on_treadmill(plan, partner, session.day, now)
}

// Her hours may have room for it only at an odd minute, such as when another run ends.
fn on_treadmill(plan: Plan, session: Session, day: Day, now: Slot) -> Session? {
  inside = Session { ..session, cover: :treadmill }
  if open_times(plan, inside, day, now).first() is some(usual) { return usual }
  if plan.free_time.hours.is_empty() { none } else { open_minutes(plan, inside, day, now).first() }
}

// Her free time leaves it no room on its own day. It isn't enough that the day is over or full.
fn is_crowded_out(plan: Plan, session: Session, now: Slot) -> Bool {
  if not plan.free_time.has_room_for(session) { return true }

  always_free = Plan { ..copy plan, free_time: FreeTime {} }
  open_minutes(plan, session, session.day, now).is_empty()
    and not open_minutes(always_free, session, session.day, now).is_empty()
}

// The treadmill on the nearest rest day that has room, and keeps her recovery gap.
fn indoors_on_rest_day(plan: Plan, session: Session, now: Slot, last_told: [LastTold]) -> Offer? {
  claim if result is some(offer) { is_choice_for(offer, plan, session, now) }

  for day in other_days(session) {
    if not plan.sessions_on(day).is_empty() { continue }
    inside = on_treadmill(around(plan, day, [session]), session, day, now) else continue
    offer = Offer { session: inside }
    if offer.is_safe(plan, now, last_told) { return offer }
  }

  none
}

// No run ends more than this many days after the day that it starts, even the longest at the
// slowest pace. So two that start further apart can't overlap.
const most_days_running = 3

claim every run: Session { run.end() <= (most_days_running + 1) * minutes_per_day }

// The plan with just the sessions that could get in the way on that day, which keeps a search
// quick.
fn around(plan: Plan, day: Day, moving: [Session]) -> Plan {
  sessions =
    plan.sessions.filter(it => (it.day - day).abs() <= most_days_running and not moving.has(it))
  Plan { sessions, guides: plan.guides, limits: plan.limits, free_time: plan.free_time }
}

// It's an outdoor run that has no guide who fits, or that's outside her free time.
fn needs_fitting(plan: Plan, run: Session) -> Bool {
  not is_covered(plan, run) or (run.cover != :treadmill and not plan.free_time.allows(run))
}

// The week's coming runs that need fitting, in the order that they get to choose a guide.
pub fn wanting_guides(plan: Plan, week: Week, now: Slot) -> List<Session> {
  claim every run: Session {
    is_coming = run.day / 7 == week and (run.day, run.start) > (now.day, now.start)
    can_go_ahead = is_covered(plan, run) and has_time_for(plan.free_time, run)
    result.has(run)
      == (plan.sessions.has(run) and is_coming and run.cover != :treadmill and not can_go_ahead)
  }

  wanting = plan.sessions_in(week).filter(it => not it.has_begun(now) and needs_fitting(plan, it))
  wanting.sorted_by(it => (not it.kind.is_hard, -it.distance))
}

// Takes the best guided offer for each run that needs one, and returns the runs that changed, in
// the order that the offers first named them. A later swap may move a run again, or put it back.
pub fn fit_week(edit plan: Plan, week: Week, now: Slot, last_told: [LastTold]) -> List<Session> {
  // The plan that's left keeps each promise that a single offer does.
  claim keeps_every_promise(old plan, plan, now, last_told)
  claim if has_sound_ids(old plan) { stays_in_bounds(old plan, plan, week, now) }

  // She's told only of runs that are in the plan, and that aren't as they began.
  claim every run in result { plan.sessions.has(run) and not (old plan.sessions).has(run) }

  // No run that changed is left out, or given twice.
  claim every run in plan.sessions {
    (old plan.sessions).has(run)
      or result.count(it => it == run) == plan.sessions.count(it => it == run)
  }

  before = plan.sessions
  var named = List<SessionId>()
  for id in wanting_guides(plan, week, now).map(it => it.id) {
    invariant keeps_every_promise(old plan, plan, now, last_told)
    invariant if has_sound_ids(old plan) { stays_in_bounds(old plan, plan, week, now) }

    session = plan.session(id) else panic("an offer removed a session")

    // An earlier swap may have fitted it already.
    if not needs_fitting(plan, session) { continue }
    offers = offers_for(plan, session, now, last_told)
    offer = offers.first_where(it => it.session.cover != :treadmill) else continue
    prove if has_sound_ids(old plan) { session.week() == week and not session.has_begun(now) }
    prove if has_sound_ids(old plan) { stays_in_bounds(plan, offer.applied_to(plan), week, now) }
    plan = offer.applied_to(plan)
    named.push(offer.session.id)
    if offer.partner is some(partner) { named.push(partner.id) }
  }

  changed = plan.sessions.filter(it => not before.has(it))
  changed.sorted_by(it => named.find(it.id) else panic("a run changed that no offer named"))
}
