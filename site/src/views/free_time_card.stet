// Her own free hours and time away, and the forms for them.
import ../rules/guide { Absence }
import ../state/dialogs
import ../state/her_time
import ../state/store
import ../words/describe
import ../words/entry { Mistake }
import ../words/hours_draft { read_hours, typed_hours }
import ./form_parts { FormDialog, focus_field }
import ./time_parts { AbsenceForm, HoursFields, TimeAway }

fn mark_back(absence: Absence) {
  her_time.mark_back(absence)
  Window.focus("free-time-title")
}

pub view FreeTimeCard() {
  <section class="card stack" aria-labelledby="free-time-title">
    <header class="screen-header">
      <h3 id="free-time-title" tabindex="-1">"Your free time"</h3>
      <div class="row">
        <button on.click={dialogs.open(:her_hours_form)}>"Change your free hours"</button>
        <button on.click={dialogs.open(:her_absence_form)}>"Mark time away"</button>
      </div>
    </header>
    <ul id="her-hours" role="list">
      for line in describe.her_weekly_hours(store.current.free_time.hours) { <li>{line}</li> }
    </ul>
    <TimeAway absences={store.current.free_time.absences} on.clear={mark_back(value)}/>
  </section>
}

pub view HerHoursForm() {
  var typed = typed_hours(store.current.free_time.hours)
  var mistake: Mistake? = none

  fn save() {
    hours = read_hours(@typed) catch found {
      @mistake = found
      return focus_field(found)
    }

    dialogs.close()
    her_time.save_hours(hours)
  }

  <FormDialog title="Your free hours" on.save={save()}>
    <p>"Runs are suggested only in these hours. With every day empty, you're free at any time."</p>
    <HoursFields hours={edit @typed} mistake={@mistake}/>
  </FormDialog>
}

pub view HerAbsenceForm() {
  <AbsenceForm title="When are you away?" on.save={her_time.mark_away(value)}>
    "Your runs on those days will stay as they are, with their guides, until you move them."
  </AbsenceForm>
}
