// Changes to her limits.
import ../rules/plan { Limits, Plan }
import ./store

pub fn save(limits: Limits) {
  store.commit(Plan { ..store.current, limits }, "Your limits are saved.")
}
