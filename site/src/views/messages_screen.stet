// A message for each guide whose runs have changed. The page only writes them, and she sends them.
import icons { Icon }
import ../rules/duty { Briefing }
import ../rules/guide { Guide }
import ../rules/outbox { Update }
import ../state/store
import ../state/voice
import ../words/contact { email_in, number_in }
import ../words/letters { letter }
import ./timely_button { TimelyButton }

pub view MessagesScreen() {
  // What the last guide knew before their message was marked as sent, in case that was a slip.
  var last_sent: Briefing? = none

  task forget_last_sent {
    restart on store.times_replaced

    @last_sent = none
  }

  fn mark_sent(person: Guide) {
    @last_sent = store.mark_sent(person)
    voice.tell("{person.name}'s message is marked as sent. {store.unsent.size} left.")
    Window.focus("messages-title")
  }

  fn bring_back(earlier: Briefing) {
    store.bring_back(earlier)
    @last_sent = none
    voice.tell("{earlier.guide.name}'s message is back.")
    Window.focus("messages-title")
  }

  <div class="stack">
    <header class="screen-header">
      <hgroup>
        <h2 id="messages-title" tabindex="-1">"Messages to send"</h2>
        <p>"Each one says what has changed since you last marked that guide's message as sent."</p>
      </hgroup>
      <label>
        "Sign them as"
        <input autocomplete="given-name" value={store.signature} on.input={store.sign_as(value)}/>
      </label>
    </header>
    if store.unsent.is_empty() {
      <p class="empty">
        "There's nothing to send. Book, change or cancel a guided run, and its message is written here."
      </p>
    }
    <div class="cards">
      for update in store.unsent key Int(update.guide.id) {
        <Message update={update} on.sent={mark_sent(update.guide)}/>
      }
    </div>
    if @last_sent is some(earlier) {
      <p>
        <TimelyButton on.press={bring_back(earlier)}>
          "Bring back {earlier.guide.name}'s message"
        </TimelyButton>
      </p>
    }
  </div>
}

view Message(update: Update, on.sent) {
  live text = letter(update, store.signature)
  live name = update.guide.name

  <article class="card stack">
    <h3>"To {@name}"</h3>
    <p class="letter">{@text}</p>
    <div class="row">
      <SendLink person={update.guide} text={@text}/>
      <button aria-label="Copy {@name}'s message" on.click={copy_text(@text)}>
        <Icon name={icons.clipboard}/>"Copy"
      </button>
      <TimelyButton aria-label="Mark as sent to {@name}" on.press={on.sent()}>
        <Icon name={icons.check}/>"Mark as sent"
      </TimelyButton>
    </div>
  </article>
}

view SendLink(person: Guide, text: Str) {
  if email_in(person.contact) is some(address) {
    <a class="button primary" href="mailto:{address}?subject=Guiding&body={text}">
      <Icon name={icons.mail}/>"Email {person.name}"
    </a>
  } else if number_in(person.contact) is some(number)
      and Href.sms(number, body: text) is some(link) {
    <a class="button primary" href={link}>
      <Icon name={icons.message_circle}/>"Text {person.name}"
    </a>
  }
}

action copy_text(text: Text) {
  restart if running

  is_copied = await Clipboard.write(text)
  voice.tell(
    if is_copied { "Copied." } else { "This browser wouldn't copy it. Select the text instead." }
  )
}
