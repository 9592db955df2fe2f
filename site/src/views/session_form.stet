import ../rules/days { days_of }
import ../rules/session { Cover, Kind, Session }
import ../state/cursor
import ../state/dialogs
import ../state/schedule
import ../state/store
import ../words/describe
import ../words/entry { Mistake }
import ../words/say
import ../words/session_draft { SessionDraft }
import ./form_parts { Field, FormDialog, focus_field }

pub view SessionForm(run: Session) {
  var draft = SessionDraft(store.current, run)
  var mistake: Mistake? = none
  live is_new = store.current.session(run.id) is none

  fn save() {
    finished = @draft.finish() catch found {
      @mistake = found
      return focus_field(found)
    }

    dialogs.close()
    schedule.save(finished)
    cursor.focus()
  }

  <FormDialog title={if @is_new { "Add a session" } else { "Edit the session" }} on.save={save()}>
    <div class="pairs">
      <label>
        "Kind"
        <select value={edit @draft.kind}>
          for kind in Kind.all { <option value={kind.name}>{kind.title}</option> }
        </select>
      </label>
      <label>
        "Day"
        <select value={edit @draft.day}>
          for day in days_of(run.week()) { <option value="{day}">{say.date(day)}</option> }
        </select>
      </label>
      <Field name="start" label="Start time" text={edit @draft.start} mistake={@mistake}/>
      <Field name="distance" label="Distance in km" text={edit @draft.distance} mistake={@mistake}/>
      <Field
        name="pace"
        label="Average pace per km"
        hint="Minutes and seconds, such as 6:15."
        text={edit @draft.pace}
        mistake={@mistake}
      />
      <Field
        name="surge"
        label="Fastest pace per km"
        hint="Optional. A guide has to match this too."
        text={edit @draft.surge}
        mistake={@mistake}
      />
      <label>
        "Guide or treadmill"
        <select value={edit @draft.cover}>
          for index, cover in @draft.covers key index {
            <option value="{index}">{label_of(cover)}</option>
          }
        </select>
      </label>
      <Field
        name="place"
        label="Meeting place"
        hint="Optional. It goes in your messages."
        text={edit @draft.meeting_place}
      />
    </div>
  </FormDialog>
}

fn label_of(cover: Cover) -> Text {
  match cover {
    :unguided => "Outdoors, no guide yet"
    :treadmill => "Treadmill"
    :solo(guide) => describe.name_of(store.current, guide)
    :relay(first, second, _) =>
      "{describe.name_of(store.current, first)}, then {describe.name_of(store.current, second)}"
  }
}
