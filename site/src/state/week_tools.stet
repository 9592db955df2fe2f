// Commands that work on the week as a whole.
import ../rules/days { Slot, Week, monday_of }
import ../rules/plan { Plan }
import ../rules/repeat { built_up, repeated }
import ../words/describe
import ../words/effects { Sentence }
import ../words/say
import ./cursor { Row }
import ./store
import ./today
import ./voice

pub live problems = store.open_concerns.filter(it => it.is_in(cursor.week))

live heading =
  "{say.capitalized(say.week(cursor.week))}. {describe.week_total(store.current, cursor.week)}"

// For the buttons that change the week. They keep the focus, so nothing else would be read out.
pub fn turn_to(day: Int) {
  cursor.select_day(day)
  voice.tell(@heading)
}

pub fn turn_to_today() { turn_to(today.now.day) }

pub fn read_week() {
  (current, week) = (store.current, cursor.week)
  runs =
    current.sessions_in(week).map(it => Sentence { text: describe.session_in_brief(current, it) })
  voice.announce([Sentence { text: @heading }] + runs + problem_sentences())
}

// Goes on to the next week that has a problem, and from the last round to the first.
pub fn find_problem() {
  weeks = store.current.sessions
    .map(it => it.week())
    .filter(week => store.open_concerns.any(it => it.is_in(week)))
  week = weeks.min_by(it => (it <= cursor.week, it))
    else return voice.tell("Nothing in your plan needs attention.")

  cursor.select_day(monday_of(week))
  runs = @problems.flat_map(it => it.sessions()).filter(it => it.week() == week)
  if runs.first() is some(run) { cursor.select(Row.of(run)) }
  cursor.focus()
  voice.announce(problem_sentences())
}

fn problem_sentences() -> List<Sentence> {
  @problems.map(it => Sentence {
    text: describe.concern(store.current, it, cursor.week),
    tone: :worse,
  })
}

pub fn repeat_week() { fill_next_week("Copied to", repeated) }

pub fn build_next_week() { fill_next_week("Built up into", built_up) }

fn fill_next_week(opening: Str, filled: fn(Plan, Week, Int, Slot) -> Plan) {
  (current, week) = (store.current, cursor.week)
  following = Week.of(week + 1) else return voice.tell("The calendar ends there.")
  if current.distance_in(week) == 0 { return voice.tell("This week has nothing to copy.") }
  if current.distance_in(following) > 0 {
    return voice.tell("Next week already has sessions, so nothing was copied.")
  }

  next = filled(current, week, store.new_id(), today.now)
  store.commit(
    next,
    "{opening} the {say.week(following)}.",
    row: Row.of(next.sessions_in(following)[0]),
  )
}
