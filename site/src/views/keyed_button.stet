import widgets/shortcuts { KeyCaps }
import ../state/commands { Command, perform }

// A button that shows the key for its command.
pub view KeyedButton(command: Command, text: Str, ...button) {
  <button class="keyed" on.click={perform(command)} ...>
    {text}
    <span class="wide-only" aria-hidden="true"><KeyCaps keys={command.keys()}/></span>
  </button>
}
