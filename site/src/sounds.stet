// A few small sounds, which are synthesized.
import browser
import storage

pub type Sound = munch | fanfare | gasp

live setting = storage.slot("sound", true)
pub live is_on = @setting.value

// A browser allows sound only after a click or a key press, so this is made for the first one.
var audio: AudioContext? = none

// A note's pitch slides from `hertz` to `hertz * bend`. Its times are in seconds.
data Note { start: F64, length: F64, hertz: F64, bend: F64 = 1.0 }

fn notes_of(sound: Sound) -> List<Note> {
  match sound {
    :munch => [0.1, 0.32, 0.54].map(start => Note { start, length: 0.13, hertz: 210.0, bend: 0.45 })
    :fanfare => [
      Note { start: 0.0, length: 0.3, hertz: 659.3 },
      Note { start: 0.14, length: 0.3, hertz: 784.0 },
      Note { start: 0.28, length: 0.9, hertz: 1046.5 },
    ]
    :gasp => [
      Note { start: 0.0, length: 0.3, hertz: 233.1 },
      Note { start: 0.25, length: 0.3, hertz: 220.0 },
      Note { start: 0.5, length: 1.1, hertz: 155.6, bend: 0.85 },
    ]
  }
}

pub fn toggle() { @setting.set(not @is_on) }

pub fn make(sound: Sound) {
  if not @is_on { return }
  if @audio is none and window.supports("AudioContext") { @audio = AudioContext() }
  context = @audio else return
  for note in notes_of(sound) { schedule(context, note) }
}

fn schedule(context: AudioContext, note: Note) {
  start = context.current_time + note.start
  end = start + note.length
  tone = OscillatorNode(context, type: :triangle)
  tone.frequency.set_value_at_time(note.hertz, start)
  tone.frequency.exponential_ramp_to_value_at_time(note.hertz * note.bend, end)
  volume = GainNode(context)
  volume.gain.set_value_at_time(0.2, start)
  volume.gain.exponential_ramp_to_value_at_time(0.001, end)
  tone.connect(volume)
  volume.connect(context.destination)
  tone.start(start)
  tone.stop(end)
}
