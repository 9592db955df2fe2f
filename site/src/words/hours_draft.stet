// Weekly free hours as a form holds them, with an entry for each weekday.
import ../rules/guide { Hours }
import ./entry { Mistake }
import ./say

pub fn typed_hours(hours: [Hours]) -> List<Text> {
  List.filled_by(7, weekday => say.spans(hours.filter(it => it.weekday == weekday)))
}

pub fn read_hours(typed: [Text]) -> List<Hours> {
  advice = "Give hours such as 7-9, 9am-5pm or 17:30-20:00, or leave it empty. Noon is 12pm."
  var found = List<Hours>()
  for weekday, text in typed {
    found.append(entry.free_hours(text, weekday) else fail Mistake("hours-{weekday}", advice))
  }

  found
}
