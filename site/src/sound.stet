// The game's few sounds, which are all plucked notes.
import browser
import ./saved

// A browser allows sound only after a click or a key press, so this is made for the first note.
var audio: AudioContext? = none

pub fn dig_in(bites: Bool) {
  pluck(if bites { -17 } else { -24 }, 0.0, 0.18)
}

// Two notes that rise if the shove helped, and fall if it didn't.
pub fn settle(has_helped: Bool) {
  (first, second) = if has_helped { (7, 12) } else { (-5, -8) }
  pluck(first, 0.0, 0.25)
  pluck(second, 0.08, 0.4)
}

pub fn fanfare() {
  for beat, note in [0, 4, 7, 12, 7, 12, 16, 19, 24] { pluck(note, F64(beat) * 0.085, 0.7) }
}

// `note` is in semitones from the C above middle C, and the times are in seconds.
fn pluck(note: Int, delay: F64, length: F64) {
  if saved.is_muted { return }
  if @audio is none and window.supports("AudioContext") { @audio = AudioContext() }
  context = @audio else return
  start = context.current_time + delay
  tone = OscillatorNode(context, frequency: 523.25 * (F64(note) / 12.0).exp2(), type: :triangle)
  volume = GainNode(context)
  volume.gain.set_value_at_time(0.16, start)
  volume.gain.exponential_ramp_to_value_at_time(0.001, start + length)
  tone.connect(volume)
  volume.connect(context.destination)
  tone.start(start)
  tone.stop(start + length)
}
