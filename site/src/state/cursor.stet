// Where she is in the calendar.
import ../rules/days { Day, Week, days_of, monday_of, week_of }
import ../rules/session { Session, SessionId }
import ./store
import ./today

// The calendar has a row for each session, and one for each rest day.
pub data Row { day: Day, session: Session? = none }

pub fn Row.of(run: Session) -> Row { Row { day: run.day, session: run } }

pub fn Row.id(self) -> HtmlName {
  if @session is some(run) { "session-{Int(run.id)}" } else { "rest-{@day}" }
}

var chosen_day = opening_day()
var chosen_id: SessionId? = none

// The cursor follows its session wherever that goes, and stays on its day if it's deleted.
pub live row = find_row(@chosen_id, @chosen_day)
pub live week = week_of(@row.day)
pub live rows = days_of(@week).flat_map(day => rows_on(day))

// A plan that hasn't begun opens at its first session.
fn opening_day() -> Day {
  first = store.current.sessions.map(it => it.day).min() else today.now.day
  max(first, today.now.day)
}

fn rows_on(day: Day) -> List<Row> {
  sessions = store.current.sessions_on(day)
  if sessions.is_empty() { [Row { day }] } else { sessions.map(it => Row.of(it)) }
}

fn find_row(id: SessionId?, day: Day) -> Row {
  if id is some(wanted) and store.current.session(wanted) is some(run) { return Row.of(run) }

  rows_on(day)[0]
}

pub fn select(target: Row) { (@chosen_day, @chosen_id) = (target.day, target.session?.id) }

pub fn select_day(day: Int) { select(rows_on(Day.of(day) else return)[0]) }

pub fn rewind() { select_day(opening_day()) }

// Goes a row up or down, and on into the next week at either end.
pub fn step(change: Int) {
  at = @rows.find(@row) else panic("the cursor isn't in its own week")
  if @rows.get(at + change) is some(next) { return select(next) }

  beyond = rows_on(Day.of(@row.day + change) else return)
  select(beyond[if change < 0 { beyond.size - 1 } else { 0 }])
}

// A change can remove or reorder the row that has the focus, which then has to follow the cursor.
pub fn follow(target: Row) {
  select(target)
  if not Window.find("[role=grid] :focus", "id").is_empty() { focus() }
}

pub fn focus() { Window.focus(@row.id()) }
