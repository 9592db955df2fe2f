// The choices for a session that needs a guide.
import widgets/dialog { Dialog }
import ../rules/fit { solo_misfit }
import ../rules/notice { LastTold, can_ask, last_told_in }
import ../rules/offer { Offer }
import ../rules/search { offers_for }
import ../rules/session { Session }
import ../state/booking
import ../state/dialogs
import ../state/store
import ../state/today
import ../state/voice
import ../words/describe
import ../words/offer_words { details, headline, introduction }
import ../words/say
import ./timely_button { TimelyButton }

pub view OffersDialog(run: Session, follows_cancellation: Bool) {
  live last_told = last_told_in(store.everything, run.week())
  live offers = offers_for(store.current, run, today.now, @last_told)

  // The dialog takes the focus if the choice that she's on lapses.
  <Dialog
    tabindex="-1"
    aria-labelledby="offers-title"
    aria-describedby="offers-intro"
    on.close={dialogs.close()}
  >
    <h2 id="offers-title">"Choices for {describe.mention(store.current, run, run.week())}"</h2>
    <p id="offers-intro">
      // Announcements aren't heard from behind a dialog, so the latest is repeated here.
      if follows_cancellation { "{voice.shown.map(it => it.text).join(" ")} " }
      {introduction(store.current, run, @offers.size, today.now)}
    </p>
    <ul class="offers">
      for suggestion in @offers key key_of(suggestion) {
        <li><Choice run={run} suggestion={suggestion}/></li>
      }
    </ul>
    <Reasons run={run} last_told={@last_told}/>
    <footer><button on.click={dialogs.close()}>"Decide later"</button></footer>
  </Dialog>
}

// The list shrinks as time passes, and the button that she's on mustn't turn into another choice.
fn key_of(suggestion: Offer) -> Text {
  "{Int(suggestion.partner?.id else suggestion.session.id)} {details(store.current, suggestion).join(" ")}"
}

view Choice(run: Session, suggestion: Offer) {
  <TimelyButton class="plain choice" on.press={booking.accept(suggestion)}>
    <strong>"{headline(store.current, run, suggestion)}. "</strong>
    for index, sentence in details(store.current, suggestion) key index {
      <span>"{sentence} "</span>
    }
  </TimelyButton>
}

view Reasons(run: Session, last_told: [LastTold]) {
  if store.current.guides.is_empty() { return }
  <details>
    <summary>"Who could run all of it on {say.slot(run.slot())}?"</summary>
    <ul class="reasons">
      for person in store.current.guides {
        if solo_misfit(store.current, person, run) is some(reason) {
          <li>"{person.name} {describe.misfit(person, reason)}."</li>
        } else if not can_ask(person, run.leg_until(run.distance), run, today.now, last_told) {
          <li>"{person.name} needs {say.notice(person.notice)}."</li>
        } else {
          <li>"{person.name} could."</li>
        }
      }
    </ul>
  </details>
}

pub view WhoCanceledDialog(run: Session) {
  <Dialog aria-labelledby="who-title" on.close={dialogs.close()}>
    <h2 id="who-title">"Who canceled?"</h2>
    <div class="row">
      for id in run.guides() key Int(id) {
        <TimelyButton class="primary" on.press={booking.cancel(run, id)}>
          {describe.name_of(store.current, id)}
        </TimelyButton>
      }
      <button on.click={dialogs.close()}>"Neither"</button>
    </div>
  </Dialog>
}
