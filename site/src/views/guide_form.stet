import ../rules/guide { Guide, GuideId }
import ../state/dialogs
import ../state/roster
import ../state/store
import ../words/entry { Mistake }
import ../words/guide_draft { GuideDraft }
import ./form_parts { Field, FormDialog, focus_field }
import ./time_parts { AbsenceForm, HoursFields }

pub view GuideForm(id: GuideId) {
  var draft = GuideDraft(store.current, id)
  var mistake: Mistake? = none
  live is_new = store.current.guide(id) is none

  fn save() {
    finished = @draft.finish(store.current) catch found {
      @mistake = found
      return focus_field(found)
    }

    dialogs.close()
    roster.save(finished)
  }

  <FormDialog title={if @is_new { "Add a guide" } else { "Edit the guide" }} on.save={save()}>
    <div class="pairs">
      <Field name="name" label="Name" text={edit @draft.name} mistake={@mistake}/>
      <Field name="contact" label="Phone or email" hint="Optional." text={edit @draft.contact}/>
      <Field
        name="fastest"
        label="Fastest pace per km"
        hint="While talking you through the route."
        text={edit @draft.fastest}
        mistake={@mistake}
      />
      <Field
        name="longest"
        label="Longest distance in km"
        hint="The most that they'll run in a day."
        text={edit @draft.longest}
        mistake={@mistake}
      />
      <Field
        name="notice"
        label="Notice in hours"
        hint="Optional. They aren't suggested for anything sooner."
        text={edit @draft.notice}
        mistake={@mistake}
      />
    </div>
    <HoursFields hours={edit @draft.hours} mistake={@mistake}/>
  </FormDialog>
}

pub view GuideAbsenceForm(person: Guide) {
  <AbsenceForm title="When is {person.name} away?" on.save={roster.mark_away(person, value)}>
    "They'll be taken off your runs on those days, apart from any that have ended."
  </AbsenceForm>
}
