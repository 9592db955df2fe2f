// Changes to her own free time. None of them moves a run or releases a guide.
import ../rules/guide { Absence, Hours }
import ../words/describe
import ../words/say
import ./store

// The hours are read back, as a guide's are.
pub fn save_hours(hours: [Hours]) {
  var next = copy store.current
  next.free_time.hours = copy hours
  store.commit(next, "Your free hours are saved. {describe.her_weekly_hours(hours).join(" ")}")
}

pub fn mark_away(absence: Absence) {
  var next = copy store.current
  if not next.free_time.absences.has(absence) { next.free_time.absences.push(absence) }
  store.commit(next, "You're marked as away {say.absence(absence)}.")
}

pub fn mark_back(absence: Absence) {
  var next = copy store.current
  next.free_time.absences.retain(it => it != absence)
  store.commit(next, "Removed your time away {say.absence(absence)}.")
}
