// Changes to her guides.
import ../rules/guide { Absence, Guide, GuideId }
import ../rules/ownership { is_typed_over }
import ../rules/session { SessionId }
import ../words/describe
import ../words/say
import ./store
import ./today

// The hours are read back, so that she hears it if "5-8" was taken for the morning.
pub fn save(person: Guide) {
  var next = copy store.current
  if is_typed_over(person) {
    next.replace_guide(person.id, Guide { ..person, id: GuideId(store.new_id()) })
  } else {
    next.put_guide(person)
  }

  store.commit(next, "Saved {person.name}. {describe.availability(person).join(" ")}")
}

pub fn remove(person: Guide) {
  var next = copy store.current
  next.remove_guide(person.id)
  store.commit(next, "Removed {person.name}.")
}

pub fn mark_away(person: Guide, absence: Absence, named: SessionId? = none) {
  var next = copy store.current
  next.cancel(person.id, absence, today.now, named: named)
  store.commit(next, "{person.name} is marked as away {say.absence(absence)}.")
}

pub fn mark_back(person: Guide, absence: Absence) {
  var next = copy store.current
  next.remove_absence(person.id, absence)
  store.commit(next, "Removed {person.name}'s time away {say.absence(absence)}.")
}
