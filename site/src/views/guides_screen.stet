// A card for each guide.
import icons { Icon }
import ../rules/duty { briefing_for }
import ../rules/guide { Absence, Guide, GuideId }
import ../state/dialogs
import ../state/roster
import ../state/store
import ../state/today
import ../words/describe
import ../words/say
import ./time_parts { TimeAway }
import ./timeline { hue_of }
import ./timely_button { TimelyButton }

pub view GuidesScreen() {
  <div class="stack">
    <header class="screen-header">
      <hgroup>
        <h2 id="guides-title" tabindex="-1">"Your guides"</h2>
        <p>
          "Nobody is suggested for a run beyond the pace, distance and hours that you give here."
        </p>
      </hgroup>
      <button class="primary" on.click={dialogs.open(:guide_form(GuideId(store.new_id())))}>
        <Icon name={icons.plus}/>"Add a guide"
      </button>
    </header>
    if store.current.guides.is_empty() {
      <p class="empty">
        "You have no guides yet. Add one, and their free hours will show in the calendar."
      </p>
    }
    <div class="cards">
      for person in store.current.guides key Int(card_of(person.id)) {
        <GuideCard person={person}/>
      }
    </div>
  </div>
}

// A guide who replaces one of the example's has the same card, so that the focus stays on it.
fn card_of(id: GuideId) -> GuideId {
  store.current.replacements.first_where(it => it.successor == id)?.was else id
}

view GuideCard(person: Guide) {
  live coming = briefing_for(store.current, person).duties.filter(it => not it.is_over(today.now))

  fn remove() {
    roster.remove(person)
    Window.focus("guides-title")
  }

  fn mark_back(absence: Absence) {
    roster.mark_back(person, absence)
    Window.focus("guide-{Int(person.id)}")
  }

  <article class="card stack tint-{hue_of(person)}">
    <h3 id="guide-{Int(person.id)}" tabindex="-1">{person.name}</h3>
    <dl>
      <dt>"Limits"</dt>
      <dd>"Up to {say.distance(person.longest)}, as fast as {say.pace(person.fastest)}."</dd>
      <dt>"Free"</dt>
      for line in describe.availability(person) { <dd>{line}</dd> }
      <dt>"Coming up"</dt>
      <dd>
        if @coming.is_empty() {
          "No runs yet."
        } else {
          "{@coming.size.with_noun("run", "runs")}, {say.distance(@coming.sum(it => it.leg.distance))} in all."
        }
      </dd>
    </dl>
    <TimeAway absences={person.absences} on.clear={mark_back(value)}/>
    <div class="row">
      <button aria-label="Edit {person.name}" on.click={dialogs.open(:guide_form(person.id))}>
        "Edit"
      </button>
      <button
        aria-label="Time away for {person.name}"
        on.click={dialogs.open(:absence_form(person))}
      >
        "Time away"
      </button>
      <TimelyButton aria-label="Remove {person.name}" on.press={remove()}>"Remove"</TimelyButton>
    </div>
  </article>
}
