// A training calendar for a blind runner and her guides.
import icons { Icon }
import widgets/dialog { ConfirmDialog }
import widgets/shortcuts
import widgets/tabs { Panel, Tabs }
import ./state/commands { page_shortcuts, perform }
import ./state/cursor
import ./state/dialogs
import ./state/screens { Screen }
import ./state/store
import ./state/today { DeviceClock, WallClock }
import ./views/announcer { Announcer }
import ./views/build_up_screen { BuildUpScreen }
import ./views/calendar { Calendar }
import ./views/free_time_card { HerAbsenceForm, HerHoursForm }
import ./views/guide_form { GuideAbsenceForm, GuideForm }
import ./views/guides_screen { GuidesScreen }
import ./views/keys_dialog { KeysDialog }
import ./views/limits_form { LimitsForm }
import ./views/messages_screen { MessagesScreen }
import ./views/notices { BackupControls, StorageTrouble, Welcome }
import ./views/offers_dialog { OffersDialog, WhoCanceledDialog }
import ./views/session_form { SessionForm }

with WallClock = DeviceClock {}

fn skip_to_week() {
  screens.show(:calendar)
  cursor.focus()
}

view Page() {
  var listener = shortcuts.Listener()

  <div
    class="page"
    on.keydown={if @listener.press(event, page_shortcuts) is some(command) { perform(command) }}
  >
    <header class="masthead dark">
      <button class="skip" on.click={skip_to_week()}>"Skip to the week"</button>
      <h1><Logo/>"Runner and Guide Weeks"</h1>
      <Tabs
        id="screens"
        aria-label="Screens"
        items={Screen.all}
        selected={screens.current}
        on.select={screens.show(value)}
      >
        view label(screen) { <TabLabel screen={screen}/> }
      </Tabs>
      <button class="wide-only" on.click={perform(:page(:help))}>
        <Icon name={icons.keyboard}/>"Keys"
      </button>
    </header>
    <main>
      <StorageTrouble/>
      <Panel id="screens">
        match screens.current {
          :calendar => {
            <Welcome/>
            <Calendar/>
          }
          :guides => <GuidesScreen/>
          :build_up => <BuildUpScreen/>
          :messages => <MessagesScreen/>
        }
      </Panel>
    </main>
    <BackupControls/>
    <Announcer/>
    <OpenDialog/>
    <ConfirmDialog/>
  </div>
}

view TabLabel(screen: Screen) {
  "{screen.title} "
  if screen == :messages and not store.unsent.is_empty() {
    <span class="count">"{store.unsent.size}" <span class="sr-only">" to send"</span></span>
  }
}

// A running tether: two hand loops and the cord between them.
view Logo() {
  <svg viewBox="0 0 48 24" aria-hidden="true">
    <circle cx="8" cy="9" r="6"/>
    <path d="M12 14 Q24 27 36 14"/>
    <circle cx="40" cy="9" r="6"/>
  </svg>
}

view OpenDialog() {
  open = dialogs.current else return

  match open {
    :keys => <KeysDialog/>
    :session_form(run) => <SessionForm key={run.id} run={run}/>
    :limits_form => <LimitsForm/>
    :her_hours_form => <HerHoursForm/>
    :her_absence_form => <HerAbsenceForm/>
    :guide_form(id) => <GuideForm key={id} id={id}/>
    :absence_form(person) => <GuideAbsenceForm key={person.id} person={person}/>
    :who_canceled(run) => <WhoCanceledDialog run={run}/>
    :offers(id, follows_cancellation) => {
      run = store.current.session(id) else return
      <OffersDialog run={run} follows_cancellation={follows_cancellation}/>
    }
    :palette => <shortcuts.Palette
      commands={commands.available}
      on.run={commands.perform_from_palette(value)}
      on.close={dialogs.close()}
    />
  }
}
