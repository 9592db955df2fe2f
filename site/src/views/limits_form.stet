import ../state/dialogs
import ../state/her_limits
import ../state/store
import ../words/entry { Mistake }
import ../words/limits_draft { LimitsDraft }
import ./form_parts { Field, FormDialog, focus_field }

pub view LimitsForm() {
  var draft = LimitsDraft(store.current.limits)
  var mistake: Mistake? = none

  fn save() {
    limits = @draft.finish() catch found {
      @mistake = found
      return focus_field(found)
    }

    dialogs.close()
    her_limits.save(limits)
  }

  <FormDialog title="Your limits" on.save={save()}>
    <div class="pairs">
      <Field
        name="weekly"
        label="Weekly increase in percent"
        text={edit @draft.weekly}
        mistake={@mistake}
      />
      <Field
        name="long-run"
        label="Longest run's increase in km"
        text={edit @draft.long_run}
        mistake={@mistake}
      />
      <Field
        name="look-back"
        label="Weeks to look back"
        hint="With 2 or more, one lighter week doesn't lower your limit."
        text={edit @draft.look_back}
        mistake={@mistake}
      />
      <Field
        name="recovery"
        label="Recovery days"
        hint="Rest or easy days between two hard sessions."
        text={edit @draft.recovery}
        mistake={@mistake}
      />
    </div>
  </FormDialog>
}
