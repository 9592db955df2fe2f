// What a guide can do, and when.
import ./days { Day, Minute, Weekday, minutes_per_day, weekday_of }
import ./measures { Distance, Pace }

pub type GuideId = distinct Int

// A stretch of free time that comes round every week. It may end at midnight.
pub data Hours { weekday: Weekday, from: Minute, to: Int } where from < to <= minutes_per_day

pub data Absence { first: Day, last: Day } where first <= last

pub fn Absence.has(self, day: Day) -> Bool { @first <= day <= @last }

// In hours, up to a week.
pub type Notice = Int where 0 <= it <= 168

// `longest` is the most that they'll run in one day. `contact` is whatever she typed for their
// phone number or email address, and may be empty.
pub data Guide {
  key id: GuideId,
  name: Text,
  contact: Text = "",
  fastest: Pace,
  longest: Distance,
  hours: List<Hours> = [],
  absences: List<Absence> = [],
  notice: Notice = 0,
}

pub fn Guide.is_away(self, day: Day) -> Bool { @absences.any(absence => absence.has(day)) }

pub fn Guide.hours_on(self, day: Day) -> List<Hours> {
  claim every free: Hours {
    result.has(free) == (@hours.has(free) and free.weekday == day % 7 and not @is_away(day))
  }

  if @is_away(day) { return [] }
  @hours.filter(hours => hours.weekday == weekday_of(day))
}
