// Tells a backup from another program's file. Most of a saved plan's fields have defaults, so
// nearly anything would read as an empty one.
import json { Json }
import ./guide { Absence, Hours }
import ./saved { Saved, read_saved }

// These require the fields that have a default, but that every version of the page has written.
// A field that's added later doesn't belong here, since older backups lack it.
data WrittenFile {
  plan: WrittenPlan,
  told: List<WrittenBriefing>,
  signature: Text,
  is_example: Bool,
}

data WrittenPlan {
  sessions: List<WrittenSession>,
  guides: List<WrittenGuide>,
  limits: WrittenLimits,
}

data WrittenBriefing { guide: WrittenGuide }
data WrittenSession { meeting_place: Text }
data WrittenGuide { contact: Text, hours: List<Hours>, absences: List<Absence> }
data WrittenLimits { weekly_growth: Int, long_run_growth: Int, look_back: Int, recovery_days: Int }

WrittenFile is Json

pub fn read_backup(text: Str) -> Saved? {
  if json.try_decode<WrittenFile>(text) is none { none } else { read_saved(text) }
}
