// Short ways to write the sessions and guides that tests need.
import ./days { Day, Minute, Slot }
import ./free_time { FreeTime }
import ./guide { Absence, Guide, GuideId, Hours }
import ./measures { Distance, Pace }
import ./session { Cover, Kind, Session, SessionId }

// March 8, 2027. Page tests begin a week earlier, so all of this week is still to come.
pub const monday: Day = 20_888
pub const tuesday = monday + 1
pub const wednesday = monday + 2
pub const thursday = monday + 3
pub const friday = monday + 4
pub const saturday = monday + 5
pub const sunday = monday + 6

pub const six_pm: Minute = 18 * 60

pub fn dawn_of(day: Day) -> Slot { Slot { day, start: 0 } }

pub const dawn = dawn_of(monday)

pub const ana = GuideId(101)
pub const ben = GuideId(102)
pub const cat = GuideId(103)

// It starts at 8 am, and each kilometer takes six minutes.
pub fn run(
  id: Int,
  kind: Kind,
  day: Day,
  distance: Distance,
  cover: Cover = :unguided,
  start: Minute = 480,
) -> Session {
  Session { id: SessionId(id), kind, day, start, distance, pace: 360, cover }
}

pub fn free(day: Day, from_hour: Int, to_hour: Int) -> Hours {
  Hours { weekday: days.weekday_of(day), from: from_hour * 60, to: to_hour * 60 }
}

// She's free before and after work from Monday to Friday, and on Saturday morning.
pub const office_hours = FreeTime {
  hours: List
      .filled_by(5, weekday => monday + weekday)
      .flat_map(day => [free(day, 6, 8), free(day, 17, 21)])
    + [free(saturday, 7, 12)],
}

pub fn away(usual: FreeTime, first: Day, last: Day) -> FreeTime {
  FreeTime { ..usual, absences: [Absence { first, last }] }
}

pub fn volunteer(
  id: GuideId,
  hours: [Hours],
  fastest: Pace = 300,
  longest: Distance = 300,
) -> Guide {
  Guide { id, name: ["Ana", "Ben", "Cat"][Int(id) - Int(ana)], fastest, longest, hours: copy hours }
}

// It has just the fields that the first version of the page wrote.
pub const first_backup = `{"plan":{"sessions":[{"id":1,"kind":"easy","day":20889,"start":480,"distance":50,"pace":360,"cover":{"solo":101},"meeting_place":""},{"id":2,"kind":"easy","day":20890,"start":1080,"distance":50,"pace":390,"cover":"treadmill","meeting_place":""}],"guides":[{"id":101,"name":"Ana","contact":"","fastest":300,"longest":300,"hours":[{"weekday":1,"from":420,"to":600}],"absences":[{"first":20900,"last":20901}]}],"limits":{"weekly_growth":10,"long_run_growth":20,"look_back":1,"recovery_days":1}},"told":[{"guide":{"id":101,"name":"Ana","contact":"","fastest":300,"longest":300,"hours":[],"absences":[]},"duties":[{"session":1,"kind":"easy","day":20889,"leg":{"from":480,"to":510,"distance":50},"pace":360,"top_pace":360,"meeting_place":"","part":"whole"}]}],"signature":"","is_example":false}`
