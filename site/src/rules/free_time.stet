// When the runner herself can run.
import ./days { Day, Minute, minutes_per_day, weekday_of }
import ./guide { Absence, Hours }
import ./session { Session }

// With no hours at all, she's free at any time of a day that she isn't away.
pub data FreeTime { hours: List<Hours> = [], absences: List<Absence> = [] }

// Why a run is outside her free time.
pub type Conflict = away | outside_hours

pub spec fn is_away_on(free: FreeTime, day: Day) -> Bool {
  any absence in free.absences { absence.first <= day <= absence.last }
}

// The rule, written out apart from the code that applies it. A race is exempt, since its organizers
// set its time. Times here are exact, in tenths of a second.
pub spec fn has_time_for(free: FreeTime, run: Session) -> Bool {
  is_in_one_stretch = any hours in free.hours {
    hours.weekday == run.day % 7
      and hours.from <= run.start
      and run.start * 600 + run.distance * run.pace <= hours.to * 600
  }

  run.kind == :race
    or (not is_away_on(free, run.day) and (free.hours.is_empty() or is_in_one_stretch))
}

pub fn FreeTime.is_away(self, day: Day) -> Bool { @absences.any(absence => absence.has(day)) }

pub fn FreeTime.hours_on(self, day: Day) -> List<Hours> {
  @hours.filter(it => it.weekday == weekday_of(day))
}

// The stretches of that day when she isn't free, in order.
pub fn FreeTime.busy_on(self, day: Day) -> List<Hours> {
  weekday = weekday_of(day)
  if @is_away(day) { return [Hours { weekday, from: 0, to: minutes_per_day }] }
  if @hours.is_empty() { return [] }

  var busy = List<Hours>(), from = 0
  for free in @hours_on(day).sorted_by(it => it.from) {
    if from < free.from { busy.push(Hours { weekday, from, to: free.from }) }
    from = max(from, free.to)
  }

  if from < minutes_per_day { busy.push(Hours { weekday, from, to: minutes_per_day }) }
  busy
}

pub fn FreeTime.conflict(self, run: Session) -> Conflict? {
  claim (result is none) == has_time_for(self, run)
  claim if result is some(reason) { (reason == :away) == is_away_on(self, run.day) }

  if run.kind == :race { return none }
  if @is_away(run.day) { return :away }

  is_free = @hours.is_empty()
    or @hours.any(
      it => it.weekday == weekday_of(run.day) and it.from <= run.start and run.end() <= it.to
    )
  if is_free { none } else { :outside_hours }
}

pub fn FreeTime.allows(self, run: Session) -> Bool { @conflict(run) is none }

// Whether the run could start at some time of its day, if nothing else were in the way.
pub fn FreeTime.has_room_for(self, run: Session) -> Bool {
  claim result == any start: Minute { has_time_for(self, Session { ..run, start }) }

  @allows(run) or @hours.any(it => @allows(Session { ..run, start: it.from }))
}
