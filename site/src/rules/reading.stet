// Reads what's kept in the browser, or in a backup file.
import json { Json }
import ./guide { Absence, Hours }
import ./mending { give_own_ids }
import ./plan { are_ids_sound, has_sound_ids }
import ./saved { Saved }

// The text may have been edited by hand, so this also checks what the types can't.
pub fn read_saved(text: Str) -> Saved? {
  claim if result is some(loaded) { has_sound_ids(loaded.plan) }

  var found = try json.try_decode<Saved>(text)
  if not are_ids_sound(found.plan) { return none }
  give_own_ids(edit found)
  found
}

// A file may be another program's. Most of a saved plan's fields have defaults, so nearly anything
// would read as an empty one.
pub fn read_backup(text: Str) -> Saved? {
  if json.try_decode<WrittenFile>(text) is none { none } else { read_saved(text) }
}

// These require the fields that have a default, but that every version of the page has written.
// A field that's added later doesn't belong here, since older backups lack it.
data WrittenFile {
  plan: WrittenPlan,
  told: List<WrittenBriefing>,
  signature: Text,
  is_example: Bool,
}

data WrittenPlan {
  sessions: List<WrittenSession>,
  guides: List<WrittenGuide>,
  limits: WrittenLimits,
}

data WrittenBriefing { guide: WrittenGuide }
data WrittenSession { meeting_place: Text }
data WrittenGuide { contact: Text, hours: List<Hours>, absences: List<Absence> }
data WrittenLimits { weekly_growth: Int, long_run_growth: Int, look_back: Int, recovery_days: Int }

WrittenFile is Json
