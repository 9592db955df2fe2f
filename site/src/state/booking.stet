// Losing a guide, and finding one.
import ../rules/fit { is_covered }
import ../rules/guide { Absence, GuideId }
import ../rules/notice { last_told_in }
import ../rules/offer { Offer }
import ../rules/search { fit_week, wanting_guides }
import ../rules/session { Session }
import ../words/describe
import ../words/offer_words { details }
import ./cursor { Row }
import ./dialogs
import ./roster
import ./store
import ./today
import ./voice

pub fn begin_cancellation(run: Session) {
  match run.cover {
    :treadmill | :unguided => voice.tell("This session has no guide.")
    :solo(id) => cancel(run, id)
    :relay(_, _, _) => dialogs.open(:who_canceled(run))
  }
}

pub fn cancel(run: Session, id: GuideId) {
  person = store.current.guide(id) else panic("a session names a guide who isn't in the plan")
  roster.mark_away(person, Absence { first: run.day, last: run.day }, named: run.id)
  dialogs.open(:offers(run.id, true))
}

pub fn accept(suggestion: Offer) {
  dialogs.close()
  run = suggestion.session
  last_told = last_told_in(store.everything, run.week())
  if suggestion.taken(store.current, today.now, last_told) is some(next) {
    store.commit(next, details(store.current, suggestion).join(" "), row: Row.of(run))
  } else {
    voice.tell("It's too late for that choice now. Find a guide again for those that are left.")
  }

  cursor.focus()
}

pub fn fit_this_week() {
  if wanting_guides(store.current, cursor.week, today.now).is_empty() {
    return voice.tell("No coming run in this week needs a guide.")
  }

  var next = copy store.current
  last_told = last_told_in(store.everything, cursor.week)
  changed = fit_week(edit next, cursor.week, today.now, last_told)
  var sentences = changed.map(it => describe.session_in_brief(next, it))
  for run in wanting_guides(next, cursor.week, today.now) {
    missing = if is_covered(next, run) { "time" } else { "guide" }
    sentences.push("No {missing} was found for {describe.mention(next, run, cursor.week)}.")
  }

  store.commit(next, sentences.join(" "))
}
