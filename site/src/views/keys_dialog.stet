import widgets/dialog { Dialog }
import widgets/shortcuts { Sheet }
import ../state/commands { page_shortcuts, session_shortcuts, week_shortcuts }
import ../state/dialogs

pub view KeysDialog() {
  <Dialog aria-labelledby="keys-title" on.close={dialogs.close()}>
    <h2 id="keys-title" tabindex="-1" autofocus>"Keys"</h2>
    <p>
      "In the week's grid, Up and Down go from session to session, and Page Up and Page Down change "
      "the week. Right reads who is free that day, and Left goes back. Enter edits a session, or "
      "adds one on a rest day. If your screen reader keeps the keys for itself, turn on its focus "
      "or forms mode, or turn off Quick Nav."
    </p>
    <h3>"On a session"</h3>
    <Sheet commands={session_shortcuts}/>
    <h3>"In the calendar"</h3>
    <Sheet commands={week_shortcuts}/>
    <h3>"Anywhere"</h3>
    <Sheet commands={page_shortcuts}/>
    <footer><button on.click={dialogs.close()}>"Close"</button></footer>
  </Dialog>
}
