// Changes to her sessions, by their form or by one key.
import ../rules/days { Day, Minute }
import ../rules/measures { Distance, Pace }
import ../rules/session { Session }
import ../words/describe
import ../words/say
import ./cursor { Row }
import ./store
import ./today
import ./voice

fn put(run: Session, summary: Str) {
  var next = copy store.current
  next.put_session(run)
  store.commit(next, summary, row: Row.of(run))
}

pub fn save(run: Session) {
  put(run, "Saved. {describe.session_in_brief(store.current, run)}")
}

pub fn move_by_days(run: Session, days: Int) {
  day = Day.of(run.day + days) else return voice.tell("The calendar ends there.")
  warning = if day < today.now.day { ", which is in the past" } else { "" }
  put(Session { ..run, day }, "{run.kind.title} moved to {say.date(day)}{warning}.")
}

pub fn move_by_minutes(run: Session, minutes: Int) {
  start =
    Minute.of(run.start + minutes) else return voice.tell("That would start it on another day.")
  moved = Session { ..run, start }
  put(moved, "Now {say.span(start, moved.end())}.")
}

pub fn stretch(run: Session, tenths: Int) {
  distance = Distance.of(run.distance + tenths)
    else return voice.tell("It can't be any {if tenths < 0 { "shorter" } else { "longer" }}.")

  stretched = run.stretched_to(distance)
  company = if stretched.cover == run.cover {
    ""
  } else {
    " {describe.cover(store.current, stretched)} alone"
  }

  put(stretched, "Now {say.distance(distance)}{company}, ending at {say.clock(stretched.end())}.")
}

pub fn change_pace(run: Session, seconds: Int) {
  pace = Pace.of(run.pace + seconds)
    else return voice.tell("It can't be any {if seconds < 0 { "faster" } else { "slower" }}.")

  changed = Session { ..run, pace }
  put(changed, "Now {say.pace(pace)}, ending at {say.clock(changed.end())}.")
}

pub fn switch_place(run: Session) {
  if run.cover == :treadmill {
    put(Session { ..run, cover: :unguided }, "{run.kind.title} moved outdoors.")
  } else {
    put(Session { ..run, cover: :treadmill }, "{run.kind.title} moved to the treadmill.")
  }
}

pub fn delete(run: Session) {
  var next = copy store.current
  next.remove_session(run.id)
  store.commit(next, "Deleted {describe.mention(store.current, run, cursor.week)}.")
}
