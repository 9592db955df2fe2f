// Everything that the runner enters: her sessions, her guides, her limits and her free time.
import ./days { Day, Slot, Week }
import ./free_time { FreeTime }
import ./guide { Absence, Guide, GuideId }
import ./session { Session, SessionId, is_finished }

pub type Percent = Int where 0 <= it <= 100
pub type RecoveryDays = Int where 0 <= it <= 6
pub type LookBack = Int where 1 <= it <= 4

// In tenths of a kilometer. Unlike a Distance, it can be zero.
pub type Growth = Int where 0 <= it <= 2000

// A week may be `weekly_growth` bigger, and its longest run `long_run_growth` longer, than the most
// in the `look_back` weeks before it. `recovery_days` whole days lie between two hard sessions.
pub data Limits {
  weekly_growth: Percent = 10,
  long_run_growth: Growth = 20,
  look_back: LookBack = 1,
  recovery_days: RecoveryDays = 1,
}

// A guide of her own has taken the place of one of the example's.
pub data Replacement { was: GuideId, successor: GuideId }

pub data Plan {
  sessions: List<Session> = [],
  guides: List<Guide> = [],
  limits: Limits = Limits {},
  free_time: FreeTime = FreeTime {},
  replacements: List<Replacement> = [],
}

// No two runs or guides share an id, and a run names only guides who are in the plan. Some rules
// rest on this, so each way of loading or changing a plan claims it.
pub spec fn has_sound_ids(plan: Plan) -> Bool {
  plan.sessions.all_distinct(it => it.id)
    and plan.guides.all_distinct(it => it.id)
    and every session in plan.sessions { names_known_guides(plan, session) }
}

pub spec fn names_known_guides(plan: Plan, session: Session) -> Bool {
  every id in session.guides() {
    any guide in plan.guides { guide.id == id }
  }
}

pub fn are_ids_sound(plan: Plan) -> Bool {
  claim result == has_sound_ids(plan)

  sessions = Set.of(plan.sessions.map(it => it.id))
  guides = Set.of(plan.guides.map(it => it.id))
  sessions.size == plan.sessions.size
    and guides.size == plan.guides.size
    and plan.sessions.all(session => session.guides().all(id => guides.has(id)))
}

pub fn Plan.session(self, id: SessionId) -> Session? { @sessions.first_where(it => it.id == id) }

pub fn Plan.guide(self, id: GuideId) -> Guide? {
  claim if result is some(found) { found.id == id and @guides.has(found) }

  @guides.first_where(it => it.id == id)
}

pub fn Plan.sessions_on(self, day: Day) -> List<Session> {
  @sessions.filter(it => it.day == day).sorted_by(it => it.start)
}

pub fn Plan.sessions_in(self, week: Week) -> List<Session> {
  claim is_permutation(result, @sessions.filter(it => it.day / 7 == week))

  @sessions.filter(it => it.week() == week).sorted_by(it => (it.day, it.start))
}

// How far she runs from that week's Monday to its Sunday.
pub spec fn week_distance(sessions: [Session], week: Week) -> Int {
  sessions.sum(it => if week * 7 <= it.day <= week * 7 + 6 { it.distance } else { 0 })
}

pub fn Plan.distance_in(self, week: Week) -> Int {
  claim result == week_distance(@sessions, week)

  @sessions.sum(it => if it.week() == week { it.distance } else { 0 })
}

// Replaces the session that has this one's id, or else adds it.
pub fn Plan.put_session(edit self, session: Session) {
  claim if has_sound_ids(old self) and names_known_guides(self, session) { has_sound_ids(self) }

  if @sessions.find_where(it => it.id == session.id) is some(at) {
    @sessions[at] = session
  } else {
    @sessions.push(session)
  }
}

pub fn Plan.remove_session(edit self, id: SessionId) {
  claim if has_sound_ids(old self) { has_sound_ids(self) }

  @sessions.retain(it => it.id != id)
}

// Replaces the guide that has this one's id, or else adds them.
pub fn Plan.put_guide(edit self, guide: Guide) {
  claim if has_sound_ids(old self) { has_sound_ids(self) }

  if @guides.find_where(it => it.id == guide.id) is some(at) {
    @guides[at] = guide
  } else {
    @guides.push(guide)
  }
}

// The successor is another person, who takes over the runs of the guide that `was` there.
pub fn Plan.replace_guide(edit self, was: GuideId, successor: Guide) {
  require @guide(was) is not none and @guide(successor.id) is none
  claim if has_sound_ids(old self) { has_sound_ids(self) }
  claim @guide(successor.id) == successor and @guide(was) is none and @has_replaced(was)

  // Nothing else about a run changes.
  claim @sessions.size == old @sessions.size and every i, run in old @sessions {
    @sessions[i] == Session { ..run, cover: @sessions[i].cover }
      and @sessions[i].leg_of(successor.id)
        == run.leg_of(if run.guides().has(was) { was } else { successor.id })
      and (run.guides().has(was) or @sessions[i] == run)
  }

  @guides = @guides.map(it => if it.id == was { successor } else { it })
  @sessions = @sessions.map(it => Session { ..it, cover: it.cover.handed_over(was, successor.id) })
  @replacements.push(Replacement { was, successor: successor.id })
}

pub fn Plan.has_replaced(self, id: GuideId) -> Bool { @replacements.any(it => it.was == id) }

// Half of a relay is no use alone, so the other guide is let off too.
fn without_guide(session: Session, id: GuideId) -> Session {
  if session.guides().has(id) { Session { ..session, cover: :unguided } } else { session }
}

pub fn Plan.remove_guide(edit self, id: GuideId) {
  claim if has_sound_ids(old self) { has_sound_ids(self) }
  claim every session in @sessions { not session.guides().has(id) }

  // She loses no run, and no other guide's booking.
  claim @sessions.size == old @sessions.size and every i, was in old @sessions {
    @sessions[i] == if was.guides().has(id) { Session { ..was, cover: :unguided } } else { was }
  }

  @guides.retain(it => it.id != id)
  @sessions = @sessions.map(it => without_guide(it, id))
}

// Takes a guide off the runs on those days that haven't ended, and marks them as away so that they
// aren't suggested. They come off the `named` run even if it has ended, since she may be dealing
// with its cancellation late.
pub fn Plan.cancel(edit self, id: GuideId, absence: Absence, now: Slot, named: SessionId? = none) {
  claim if has_sound_ids(old self) { has_sound_ids(self) }
  claim every session in @sessions {
    if absence.has(session.day) and session.guides().has(id) { is_finished(session, now) }
  }

  claim every guide in @guides { guide.id != id or guide.absences.has(absence) }

  // She loses no run, and no booking on another day, with another guide or on a run that has ended.
  claim @sessions.size == old @sessions.size and every i, was in old @sessions {
    is_hit = absence.first <= was.day <= absence.last
      and was.guides().has(id)
      and (was.id == named or not is_finished(was, now))
    @sessions[i] == if is_hit { Session { ..was, cover: :unguided } } else { was }
  }

  @sessions = @sessions.map(it => {
    is_missed = absence.has(it.day) and (it.id == named or not it.has_ended(now))
    if is_missed { without_guide(it, id) } else { it }
  })

  for edit guide in @guides {
    if guide.id == id and not guide.absences.has(absence) { guide.absences.push(absence) }
  }
}

pub fn Plan.remove_absence(edit self, id: GuideId, absence: Absence) {
  claim if has_sound_ids(old self) { has_sound_ids(self) }

  for edit guide in @guides {
    if guide.id == id { guide.absences.retain(it => it != absence) }
  }
}
