// Works out what to suggest for a session that has lost its guide. The search only proposes, and
// `Offer.is_safe` decides.
import ./days { Day, Slot, Week, days_of }
import ./fit { is_covered }
import ./offer { Offer, respects_guides }
import ./placing { open_times, placements }
import ./plan { Plan, has_sound_ids }
import ./promises {
  keeps_her_training, keeps_races, keeps_recovery, keeps_runs_apart, keeps_weekly_distance,
  overtaxes_no_guide, takes_no_shortcut,
}
import ./session { Session, SessionId }

// Every suggestion on the page comes from here. Those that disturb her week least come first.
pub fn offers_for(plan: Plan, session: Session, now: Slot) -> List<Offer> {
  claim every offer in result { respects_guides(plan, offer) }
  claim every offer in result { keeps_recovery(plan, offer.applied_to(plan)) }
  claim every offer in result { keeps_weekly_distance(plan, offer.applied_to(plan)) }
  claim every offer in result { keeps_her_training(plan, offer.applied_to(plan), now) }
  claim every offer in result { keeps_runs_apart(plan, offer.applied_to(plan)) }
  claim every offer in result { keeps_races(plan, offer.applied_to(plan)) }
  claim every offer in result { takes_no_shortcut(plan, offer.applied_to(plan)) }
  claim if has_sound_ids(plan) {
    every offer in result {
      overtaxes_no_guide(plan, offer.applied_to(plan)) and has_sound_ids(offer.applied_to(plan))
    }
  }

  proposals(plan, session, now).filter(it => it.session != session and it.is_safe(plan, now))
}

fn proposals(plan: Plan, session: Session, now: Slot) -> List<Offer> {
  that_day = around(plan, session.day, [session])
  on_the_day = placements(that_day, session, session.day, now)
  var found = on_the_day.map(it => Offer { session: it })

  // A race starts when its organizers say, and can't be run indoors.
  if session.kind == :race { return found.filter(it => it.session.start == session.start) }

  other_days = days_of(session.week()).filter(day => day != session.day)
  for day in other_days.sorted_by(day => (day - session.day).abs()) {
    found.append(moves_to(plan, session, day, now))
  }

  if on_treadmill(that_day, session, session.day, now) is some(inside) {
    found.push(Offer { session: inside })
  }

  found
}

// A session can move to a rest day, or swap with one that's there, so no day gets a second run.
fn moves_to(plan: Plan, session: Session, day: Day, now: Slot) -> List<Offer> {
  partners = plan.sessions_on(day)
  if not partners.is_empty() {
    return partners.filter_map(it => swap(plan, session, it, now))
  }

  ways = placements(around(plan, day, [session]), session, day, now)
  moved = ways.first() else return []
  [Offer { session: moved }]
}

fn swap(plan: Plan, session: Session, partner: Session, now: Slot) -> Offer? {
  if partner.kind == :race or partner.has_begun(now) { return none }

  ways = placements(around(plan, partner.day, [session, partner]), session, partner.day, now)
  moved = try ways.first()

  // On the treadmill the partner can go on past midnight, and so into the run that it swaps with.
  var vacated = around(plan, session.day, [session, partner])
  vacated.put_session(moved)
  Offer { session: moved, partner: try make_way(vacated, partner, session, now) }
}

// Moves `partner` to the day of `session`, with the guide that it has if they can come. An outdoor
// run is sent to the treadmill only if it's an easy one that makes way for a key one.
fn make_way(plan: Plan, partner: Session, session: Session, now: Slot) -> Session? {
  if partner.cover != :treadmill {
    ways = placements(plan, partner, session.day, now)
    if ways.min_by(it => it.cover != partner.cover) is some(guided) { return guided }
    if partner.kind.is_hard or not session.kind.is_hard { return none }
  }

  on_treadmill(plan, partner, session.day, now)
}

fn on_treadmill(plan: Plan, session: Session, day: Day, now: Slot) -> Session? {
  open_times(plan, Session { ..session, cover: :treadmill }, day, now).first()
}

// The plan with just the sessions that could get in the way on that day, which keeps a search
// quick.
fn around(plan: Plan, day: Day, moving: [Session]) -> Plan {
  sessions = plan.sessions.filter(it => (it.day - day).abs() <= 3 and not moving.has(it))
  Plan { sessions, guides: plan.guides, limits: plan.limits }
}

// The week's coming runs that have no guide who fits, in the order that they get to choose one.
pub fn wanting_guides(plan: Plan, week: Week, now: Slot) -> List<Session> {
  wanting = plan.sessions_in(week).filter(it => not it.has_begun(now) and not is_covered(plan, it))
  wanting.sorted_by(it => (not it.kind.is_hard, -it.distance))
}

// Takes the best guided offer for each run that needs one, and returns the runs that changed, in
// the order that the offers first named them. A later swap may move a run again, or put it back.
pub fn fit_week(edit plan: Plan, week: Week, now: Slot) -> List<Session> {
  // The plan that's left keeps each rule that a single offer does.
  claim if has_sound_ids(old plan) { overtaxes_no_guide(old plan, plan) and has_sound_ids(plan) }
  claim keeps_recovery(old plan, plan)
  claim keeps_weekly_distance(old plan, plan)
  claim keeps_her_training(old plan, plan, now)
  claim keeps_runs_apart(old plan, plan)
  claim keeps_races(old plan, plan)
  claim takes_no_shortcut(old plan, plan)

  // She's told only of runs that are in the plan, and that aren't as they began.
  claim every run in result { plan.sessions.has(run) and not (old plan.sessions).has(run) }

  // No run that changed is left out, or given twice.
  claim every run in plan.sessions {
    (old plan.sessions).has(run)
      or result.count(it => it == run) == plan.sessions.count(it => it == run)
  }

  before = plan.sessions
  var named = List<SessionId>()
  for id in wanting_guides(plan, week, now).map(it => it.id) {
    invariant if has_sound_ids(old plan) {
      overtaxes_no_guide(old plan, plan) and has_sound_ids(plan)
    }

    invariant keeps_recovery(old plan, plan)
    invariant keeps_weekly_distance(old plan, plan)
    invariant keeps_her_training(old plan, plan, now)
    invariant keeps_runs_apart(old plan, plan)
    invariant keeps_races(old plan, plan)
    invariant takes_no_shortcut(old plan, plan)

    session = plan.session(id) else panic("an offer removed a session")

    // An earlier swap may have found it a guide already.
    if is_covered(plan, session) { continue }
    offers = offers_for(plan, session, now)
    offer = offers.first_where(it => it.session.cover != :treadmill) else continue
    plan = offer.applied_to(plan)
    named.push(offer.session.id)
    if offer.partner is some(partner) { named.push(partner.id) }
  }

  changed = plan.sessions.filter(it => not before.has(it))
  changed.sorted_by(it => named.find(it.id) else panic("a run changed that no offer named"))
}
