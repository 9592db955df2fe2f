// What the page last said. It's shown at once, and read out by a screen reader a moment later.
import ../words/effects { Sentence }

// A screen reader drops an announcement that comes as the focus moves, or as a dialog closes.
const settling_time = 150ms

pub var shown: List<Sentence> = []
pub var spoken = ""

// This lets the same words be announced twice running.
pub var times_spoken = 0

pub action announce(sentences: List<Sentence>) {
  overlap if running

  @shown = sentences
  await sleep(settling_time)
  @spoken = sentences.map(it => it.text).join(" ")
  @times_spoken += 1
}

pub fn tell(text: Str) { announce([Sentence { text }]) }
