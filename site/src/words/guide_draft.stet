// A guide as their form holds them, before it's known to make sense.
import unicode
import ../rules/guide { Guide, GuideId }
import ../rules/plan { Plan }
import ./entry { Mistake }
import ./hours_draft { read_hours, typed_hours }
import ./say

// `hours` has an entry for each weekday.
pub data GuideDraft {
  id: GuideId,
  name: Text = "",
  contact: Text = "",
  fastest: Text = "",
  longest: Text = "",
  notice: Text = "",
  hours: List<Text> = List.filled(7, ""),
}

// It's blank if the plan has no such guide yet.
pub fn GuideDraft.new(plan: Plan, id: GuideId) -> GuideDraft {
  person = plan.guide(id) else return GuideDraft { id }
  GuideDraft {
    id,
    name: person.name,
    contact: person.contact,
    fastest: say.minutes_and_seconds(person.fastest),
    longest: say.kilometers(person.longest),
    notice: if person.notice == 0 { "" } else { "{person.notice}" },
    hours: typed_hours(person.hours),
  }
}

pub fn GuideDraft.finish(self, plan: Plan) -> Guide {
  name = unicode.trim(@name)
  if name.is_empty() { fail Mistake("name", "Give the guide a name.") }

  // Announcements have only the name to tell guides apart by.
  if plan.guides.any(it => it.id != @id and unicode.name_key(it.name) == unicode.name_key(name)) {
    fail Mistake("name", "Another guide has that name. Add a surname or an initial.")
  }

  Guide {
    id: @id,
    name,
    contact: @contact.trim(),
    fastest: entry.pace(@fastest) else fail Mistake("fastest", entry.pace_advice),
    longest: entry.distance(@longest) else fail Mistake("longest", entry.distance_advice),
    notice: entry.notice(@notice)
      else fail Mistake("notice", "Give a whole number of hours from 0 to 168, or leave it empty."),
    hours: read_hours(@hours),
    absences: plan.guide(@id)?.absences else [],
  }
}
