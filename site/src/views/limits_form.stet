import ../rules/plan { Growth, Limits, LookBack, Percent, Plan, RecoveryDays }
import ../state/dialogs
import ../state/store
import ../words/entry { Mistake, tenths, whole_number }
import ../words/say
import ./form_parts { Field, FormDialog, focus_field }

pub view LimitsForm() {
  var weekly = "{store.current.limits.weekly_growth}"
  var long_run = say.kilometers(store.current.limits.long_run_growth)
  var look_back = "{store.current.limits.look_back}"
  var recovery = "{store.current.limits.recovery_days}"
  var mistake: Mistake? = none

  fn typed_limits() -> Limits {
    Limits {
      weekly_growth: percent(@weekly)
        else fail Mistake("weekly", "Give a whole number from 0 to 100."),
      long_run_growth: growth(@long_run)
        else fail Mistake("long-run", "Give a distance such as 2 or 1.5."),
      look_back: weeks(@look_back) else fail Mistake("look-back", "Give 1, 2, 3 or 4."),
      recovery_days: days(@recovery)
        else fail Mistake("recovery", "Give a whole number from 0 to 6."),
    }
  }

  fn save() {
    limits = typed_limits() catch found {
      @mistake = found
      return focus_field(found)
    }

    dialogs.close()
    store.commit(Plan { ..store.current, limits }, "Your limits are saved.")
  }

  <FormDialog title="Your limits" on.save={save()}>
    <div class="pairs">
      <Field
        name="weekly"
        label="Weekly increase in percent"
        text={edit @weekly}
        mistake={@mistake}
      />
      <Field
        name="long-run"
        label="Longest run's increase in km"
        text={edit @long_run}
        mistake={@mistake}
      />
      <Field
        name="look-back"
        label="Weeks to look back"
        hint="With 2 or more, one lighter week doesn't lower your limit."
        text={edit @look_back}
        mistake={@mistake}
      />
      <Field
        name="recovery"
        label="Recovery days"
        hint="Rest or easy days between two hard sessions."
        text={edit @recovery}
        mistake={@mistake}
      />
    </div>
  </FormDialog>
}

fn percent(text: Str) -> Percent? { Percent.of(try whole_number(text.replace("%", ""))) }

fn growth(text: Str) -> Growth? { Growth.of(try tenths(text)) }

fn weeks(text: Str) -> LookBack? { LookBack.of(try whole_number(text)) }

fn days(text: Str) -> RecoveryDays? { RecoveryDays.of(try whole_number(text)) }
