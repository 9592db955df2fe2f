import time
import ../rules/days { date_of, day_of }
import ../rules/guide { Absence, Guide, GuideId }
import ../state/cursor
import ../state/dialogs
import ../state/roster
import ../state/store
import ../words/entry { Mistake }
import ../words/guide_draft { GuideDraft }
import ../words/say
import ./form_parts { Field, FormDialog, focus_field }

pub view GuideForm(id: GuideId) {
  var draft = GuideDraft(store.current, id)
  var mistake: Mistake? = none
  live is_new = store.current.guide(id) is none

  fn save() {
    finished = @draft.finish(store.current) catch found {
      @mistake = found
      return focus_field(found)
    }

    dialogs.close()
    roster.save(finished)
  }

  <FormDialog title={if @is_new { "Add a guide" } else { "Edit the guide" }} on.save={save()}>
    <div class="pairs">
      <Field name="name" label="Name" text={edit @draft.name} mistake={@mistake}/>
      <Field name="contact" label="Phone or email" hint="Optional." text={edit @draft.contact}/>
      <Field
        name="fastest"
        label="Fastest pace per km"
        hint="While talking you through the route."
        text={edit @draft.fastest}
        mistake={@mistake}
      />
      <Field
        name="longest"
        label="Longest distance in km"
        hint="The most that they'll run in a day."
        text={edit @draft.longest}
        mistake={@mistake}
      />
    </div>
    <fieldset>
      <legend>"Free hours, such as 6:30-8, 5-8pm. Leave a busy day empty."</legend>
      <div class="pairs">
        for weekday in 0..7 {
          <Field
            name="hours-{weekday}"
            label={say.weekday(weekday)}
            text={edit @draft.hours[weekday]}
            mistake={@mistake}
          />
        }
      </div>
    </fieldset>
  </FormDialog>
}

pub view AbsenceForm(person: Guide) {
  var first: time.Date? = date_of(cursor.row.day)
  var last: time.Date? = none
  var is_refused = false

  fn save() {
    absence = absence_between(@first, @last) else {
      @is_refused = true
      return Window.focus("first-day")
    }

    dialogs.close()
    roster.mark_away(person, absence)
  }

  <FormDialog title="When is {person.name} away?" on.save={save()}>
    <p>"They'll be taken off your runs on those days, apart from any that have ended."</p>
    <div class="pairs">
      <label>"First day" <input id="first-day" type="date" value={edit @first}/></label>
      <label>"Last day, if more than one" <input type="date" value={edit @last}/></label>
    </div>
    if @is_refused {
      <p class="alert danger" role="alert">
        "Give a first day, and a last day that isn't before it."
      </p>
    }
  </FormDialog>
}

fn absence_between(from: time.Date?, to: time.Date?) -> Absence? {
  first = try day_of(try from)
  last = if to is some(date) { try day_of(date) } else { first }
  if first <= last { Absence { first, last } } else { none }
}
