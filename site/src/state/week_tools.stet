// Commands that work on the week as a whole.
import ../rules/days { Week, monday_of }
import ../rules/repeat { with_copies }
import ../words/describe
import ../words/effects { Sentence }
import ../words/say
import ./cursor { Row }
import ./store
import ./today
import ./voice

pub live problems = store.open_concerns.filter(it => it.is_in(cursor.week))

live heading =
  "{say.capitalized(say.week(cursor.week))}. {describe.week_total(store.current, cursor.week)}"

// For the buttons that change the week. They keep the focus, so nothing else would be read out.
pub fn turn_to(day: Int) {
  cursor.select_day(day)
  voice.tell(@heading)
}

pub fn read_week() {
  (current, week) = (store.current, cursor.week)
  runs =
    current.sessions_in(week).map(it => Sentence { text: describe.session_in_brief(current, it) })
  voice.announce([Sentence { text: @heading }] + runs + problem_sentences())
}

// Goes on to the next week that has a problem, and from the last round to the first.
pub fn find_problem() {
  weeks = store.current.sessions
    .map(it => it.week())
    .filter(week => store.open_concerns.any(it => it.is_in(week)))
  week = weeks.min_by(it => (it <= cursor.week, it))
    else return voice.tell("Nothing in your plan needs attention.")

  cursor.select_day(monday_of(week))
  runs = @problems.flat_map(it => it.sessions()).filter(it => it.week() == week)
  if runs.first() is some(run) { cursor.select(Row.of(run)) }
  cursor.focus()
  voice.announce(problem_sentences())
}

fn problem_sentences() -> List<Sentence> {
  @problems.map(it => Sentence {
    text: describe.concern(store.current, it, cursor.week),
    tone: :worse,
  })
}

pub fn repeat_week() {
  runs = store.current.sessions_in(cursor.week)
  following = Week.of(cursor.week + 1) else return voice.tell("The calendar ends there.")
  if runs.is_empty() { return voice.tell("This week has nothing to copy.") }
  if store.current.distance_in(following) > 0 {
    return voice.tell("Next week already has sessions, so nothing was copied.")
  }

  next = with_copies(store.current, runs, store.new_id(), today.now)
  store.commit(
    next,
    "Copied to the {say.week(following)}.",
    row: Row.of(next.sessions_in(following)[0]),
  )
}
