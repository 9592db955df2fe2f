// One run in the plan, and the part of it that each guide takes.
import ./days { Day, Minute, Slot, Week, week_of }
import ./guide { GuideId }
import ./measures { Distance, Pace, minutes_at_least, minutes_at_most }

pub type SessionId = distinct Int

// The hard sessions are her key ones. They need recovery between them, and get first call on
// guides.
pub table Kind | title: Str  | noun: Str          | is_hard: Bool {
  easy         | "Easy run"  | "easy run"         | false
  long         | "Long run"  | "long run"         | true
  tempo        | "Tempo run" | "tempo run"        | true
  intervals    | "Intervals" | "interval session" | true
  hills        | "Hills"     | "hill session"     | true
  race         | "Race"      | "race"             | true
}

claim every kind: Kind { kind.is_hard == (kind != :easy) }

// `unguided` is an outdoor run that has no guide yet. In a relay, the second guide takes the tether
// at `handover`, which is measured from the start.
pub type Cover =
  | treadmill
  | unguided
  | solo(guide: GuideId)
  | relay(first: GuideId, second: GuideId, handover: Distance)

// A relay has two different guides, and leaves something for the second to run.
pub fn Cover.suits(self, distance: Distance) -> Bool {
  if self is :relay(first, second, handover) {
    first != second and handover < distance
  } else {
    true
  }
}

pub fn Cover.handed_over(self, from: GuideId, to: GuideId) -> Cover {
  match self {
    :solo(only) if only == from => :solo(to)
    :relay(first, second, handover) if first == from => :relay(to, second, handover)
    :relay(first, second, handover) if second == from => :relay(first, to, handover)
    else => self
  }
}

// `pace` is the average, which sets how long it takes. `surge` is the pace of its fastest part, if
// it has one, which a guide has to match too.
pub data Session {
  key id: SessionId,
  kind: Kind,
  day: Day,
  start: Minute,
  distance: Distance,
  pace: Pace,
  surge: Pace? = none,
  cover: Cover,
  meeting_place: Text = "",
} where cover.suits(distance)

pub fn Session.week(self) -> Week { week_of(@day) }

pub fn Session.slot(self) -> Slot { Slot { day: @day, start: @start } }

pub fn Session.minutes(self) -> Int { minutes_at_most(@distance, @pace) }

// This is counted from the midnight before the start, even if the run goes on past the next.
pub fn Session.end(self) -> Int { @start + @minutes() }

pub fn Session.top_pace(self) -> Pace { min(@pace, @surge else @pace) }

pub fn Session.has_begun(self, now: Slot) -> Bool { @slot().in_minutes() <= now.in_minutes() }

// Times here are exact, in tenths of a second.
pub spec fn is_finished(run: Session, now: Slot) -> Bool {
  run.distance * run.pace <= ((now.day - run.day) * 1440 + now.start - run.start) * 600
}

pub fn Session.has_ended(self, now: Slot) -> Bool {
  claim result == is_finished(self, now)

  @slot().in_minutes() + @minutes() <= now.in_minutes()
}

// One run is over by the time that the other starts. Times here are exact, in tenths of a second.
pub spec fn are_apart(a: Session, b: Session) -> Bool {
  head_start = ((b.day - a.day) * 1440 + b.start - a.start) * 600
  a.distance * a.pace <= head_start or b.distance * b.pace <= -head_start
}

pub fn Session.overlaps(self, other: Session) -> Bool {
  claim result == not are_apart(self, other)

  (mine, theirs) = (@slot().in_minutes(), other.slot().in_minutes())
  mine < theirs + other.minutes() and theirs < mine + @minutes()
}

pub fn Session.moved_to(self, slot: Slot) -> Session {
  Session { ..self, day: slot.day, start: slot.start }
}

// A relay that's cut back as far as its handover is left to its first guide.
pub fn Session.stretched_to(self, distance: Distance) -> Session {
  if @cover is :relay(first, _, handover) and handover >= distance {
    return Session { ..self, distance, cover: :solo(first) }
  }

  Session { ..self, distance }
}

// What one guide is asked to do. The times are rounded outward, to whole minutes.
pub data Leg { from: Int, to: Int, distance: Distance }

pub fn Leg.overlaps(self, other: Leg) -> Bool { @from < other.to and other.from < @to }

pub fn Session.guides(self) -> List<GuideId> {
  match @cover {
    :treadmill | :unguided => []
    :solo(guide) => [guide]
    :relay(first, second, _) => [first, second]
  }
}

pub fn Session.leg_until(self, handover: Distance) -> Leg {
  claim result.distance == handover and result.from == @start
  claim (result.to - 1) * 600 < @start * 600 + handover * @pace <= result.to * 600

  Leg { from: @start, to: @start + minutes_at_most(handover, @pace), distance: handover }
}

pub fn Session.leg_after(self, handover: Distance) -> Leg {
  require handover < @distance
  claim result.distance == @distance - handover
  claim result.from * 600 <= @start * 600 + handover * @pace < (result.from + 1) * 600
  claim (result.to - 1) * 600 < @start * 600 + @distance * @pace <= result.to * 600

  from = @start + minutes_at_least(handover, @pace)
  Leg { from, to: @end(), distance: @distance - handover }
}

pub fn Session.leg_of(self, guide: GuideId) -> Leg? {
  claim (result is not none) == @guides().has(guide)

  match @cover {
    :solo(only) if only == guide => @leg_until(@distance)
    :relay(first, _, handover) if first == guide => @leg_until(handover)
    :relay(_, second, handover) if second == guide => @leg_after(handover)
    else => none
  }
}

// She is never left alone on a relay: the second guide is due before the first may go, and between
// them they run all of it.
pub proof fn a_relay_has_no_gap(session: Session) {
  claim if session.cover is :relay(first, second, _) {
    session.leg_of(first) is some(out)
      and session.leg_of(second) is some(home)
      and out.from == session.start
      and home.from <= out.to
      and home.to == session.end()
      and out.distance + home.distance == session.distance
  }
}

// No guide is asked for less time or distance than they'd really run. Times here are exact, in
// tenths of a second.
pub proof fn legs_are_never_understated(session: Session) {
  spec start = session.start * 600
  spec finish = start + session.distance * session.pace

  claim if session.cover is :solo(only) {
    session.leg_of(only) is some(leg)
      and leg.distance == session.distance
      and leg.from * 600 == start
      and leg.to * 600 >= finish
  }

  claim if session.cover is :relay(first, second, handover) {
    meeting = start + handover * session.pace
    session.leg_of(first) is some(out)
      and session.leg_of(second) is some(home)
      and out.distance == handover
      and home.from * 600 <= meeting <= out.to * 600
      and home.to * 600 >= finish
  }
}
