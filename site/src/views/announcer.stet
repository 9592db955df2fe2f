// The bar along the bottom, which shows what a screen reader is told.
import icons { Icon }
import ../state/commands { perform }
import ../state/voice

pub view Announcer() {
  <section class="announcer dark" aria-label="Latest announcement">
    <ul class="sentences">
      for index, sentence in voice.shown key index {
        <li class="tone-{sentence.tone.name}">
          if sentence.tone == :worse { <Icon name={icons.triangle_alert}/> }
          if sentence.tone == :better { <Icon name={icons.check}/> }
          {sentence.text}
        </li>
      }
      if voice.shown.is_empty() {
        <li class="muted">"Each change, and what it does to your week, is announced here."</li>
      }
    </ul>
    <button on.click={perform(:page(:undo))}>"Undo"</button>
    <button on.click={perform(:page(:redo))}>"Redo"</button>
  </section>
  <div id="spoken" class="sr-only" aria-live="polite">
    <p key={voice.times_spoken}>{voice.spoken}</p>
  </div>
}
