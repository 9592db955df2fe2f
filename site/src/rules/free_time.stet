// When the runner herself can run.
import ./guide { Absence, Hours }

// With no hours at all, she's free at any time of a day that she isn't away.
pub data FreeTime { hours: List<Hours> = [], absences: List<Absence> = [] }
