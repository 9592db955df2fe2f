// The pieces that every form is made of.
import widgets/dialog { AlertDialog }
import ../state/dialogs
import ../state/today
import ../words/entry { Mistake }

// The hint and any mistake are the field's description, so a screen reader gives them after its
// name.
pub view Field(name: Str, label: Str, edit text: Text, hint: Str = "", mistake: Mistake? = none) {
  live is_wrong = mistake?.field == name

  <div class="field">
    <label>
      {label}
      <input
        id="field-{name}"
        value={edit @text}
        autocomplete="off"
        aria-invalid={@is_wrong}
        aria-describedby="note-{name}"
      />
    </label>
    <div id="note-{name}">
      if @is_wrong and mistake is some(found) {
        <small class="mistake" role="alert">{found.advice}</small>
      } else if not hint.is_empty() {
        <small class="muted">{hint}</small>
      }
    </div>
  </div>
}

pub fn focus_field(mistake: Mistake) { Window.focus("field-{mistake.field}") }

// An AlertDialog ignores a stray click outside it, which would otherwise lose what she has typed.
pub view FormDialog(title: Str, on.save, children: view()) {
  fn submit() {
    today.catch_up()
    on.save()
  }

  <AlertDialog role="dialog" aria-labelledby="form-title" on.close={dialogs.close()}>
    <h2 id="form-title">{title}</h2>
    <form on.submit={submit()}>
      children()
      <footer>
        <button class="primary">"Save"</button>
        <button type="button" on.click={dialogs.close()}>"Cancel"</button>
      </footer>
    </form>
  </AlertDialog>
}
