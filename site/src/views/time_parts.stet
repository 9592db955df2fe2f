// Free hours and time away, which she enters in the same way for herself and for a guide.
import time
import ../rules/days { date_of, day_of }
import ../rules/guide { Absence }
import ../state/cursor
import ../state/dialogs
import ../state/today
import ../words/entry { Mistake }
import ../words/say
import ./form_parts { Field, FormDialog }
import ./timely_button { TimelyButton }

pub view HoursFields(edit hours: List<Text>, mistake: Mistake?) {
  <fieldset>
    <legend>"Free hours, such as 6:30-8, 5-8pm. Leave a busy day empty."</legend>
    <div class="pairs">
      for weekday in 0..7 {
        <Field
          name="hours-{weekday}"
          label={say.weekday(weekday)}
          text={edit @hours[weekday]}
          mistake={mistake}
        />
      }
    </div>
  </fieldset>
}

pub view AbsenceForm(title: Str, on.save: Absence, children: view()) {
  var first: time.Date? = date_of(cursor.row.day)
  var last: time.Date? = none
  var is_refused = false

  fn save() {
    absence = absence_between(@first, @last) else {
      @is_refused = true
      return Window.focus("first-day")
    }

    dialogs.close()
    on.save(absence)
  }

  <FormDialog title={title} on.save={save()}>
    <p>children()</p>
    <div class="pairs">
      <label>"First day" <input id="first-day" type="date" value={edit @first}/></label>
      <label>"Last day, if more than one" <input type="date" value={edit @last}/></label>
    </div>
    if @is_refused {
      <p class="alert danger" role="alert">
        "Give a first day, and a last day that isn't before it."
      </p>
    }
  </FormDialog>
}

fn absence_between(from: time.Date?, to: time.Date?) -> Absence? {
  first = try day_of(try from)
  last = if to is some(date) { try day_of(date) } else { first }
  if first <= last { Absence { first, last } } else { none }
}

pub view TimeAway(absences: [Absence], on.clear: Absence) {
  for absence in absences if absence.last >= today.now.day key "{absence.first}-{absence.last}" {
    <p class="away">
      <span>"Away {say.absence(absence)}."</span>
      <TimelyButton
        class="small"
        aria-label="Clear time away {say.absence(absence)}"
        on.press={on.clear(absence)}
      >
        "Clear"
      </TimelyButton>
    </p>
  }
}
