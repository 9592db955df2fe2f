// Plays a series of numbers as notes, which does for the ear what a chart does for the eye.
import browser

const lowest_hertz = 220.0
const octaves = 1.5
const note_length = 350ms

pub data Note { value: Int, is_warning: Bool }

// A browser allows sound only after a click or a key press, so this is made for the first note.
var audio: AudioContext? = none

pub action play(notes: List<Note>) {
  skip if running

  values = notes.map(it => it.value)
  (some(low), some(high)) = (values.min(), values.max()) else return
  for note in notes {
    sound(pitch(note.value, low, high), note.is_warning)
    await sleep(note_length)
  }
}

fn pitch(value: Int, low: Int, high: Int) -> F64 {
  lowest_hertz * 2.0.pow(octaves * F64(value - low) / F64(max(high - low, 1)))
}

expect pitch(300, 300, 600) == 220.0 and pitch(500, 300, 600) == 440.0 and pitch(5, 5, 5) == 220.0

fn sound(frequency: F64, is_warning: Bool) {
  if @audio is none and window.supports("AudioContext") { @audio = AudioContext() }
  context = @audio else return
  (start, end) = (context.current_time, context.current_time + F64(note_length.ms()) / 1000.0)

  tone =
    OscillatorNode(context, frequency: frequency, type: if is_warning { :sawtooth } else { :sine })
  volume = GainNode(context)
  volume.gain.set_value_at_time(0.2, start)
  volume.gain.exponential_ramp_to_value_at_time(0.005, end)
  tone.connect(volume)
  volume.connect(context.destination)
  tone.start(start)
  tone.stop(end)
}
