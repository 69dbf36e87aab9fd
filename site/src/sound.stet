// A knock of stone, and a few chimes.
import browser
import storage
import ./rules/cues { Cue }

live muted = storage.slot("muted", false)
pub live is_on = not @muted.value

// A browser allows sound only after a click or a key press, so this is made for the first note.
var audio: AudioContext? = none

pub fn toggle() { @muted.set(@is_on) }

pub fn play(cue: Cue) {
  if not @is_on { return }
  if @audio is none and window.supports("AudioContext") { @audio = AudioContext() }
  context = @audio else return
  match cue {
    :joined => for i, pitch in [310.0, 130.0] { note(context, pitch, 0.03 * F64(i), 0.12) }
    :rounded => for i, pitch in [659.3, 987.8] { note(context, pitch, 0.08 * F64(i), 0.6) }
    :restored => for i, pitch in [392.0, 523.3, 659.3, 784.0, 1046.5] {
      note(context, pitch, 0.1 * F64(i), 1.2)
    }
  }
}

fn note(context: AudioContext, pitch: F64, delay: F64, seconds: F64) {
  start = context.current_time + delay
  tone = OscillatorNode(context, frequency: pitch, type: :triangle)
  volume = GainNode(context)
  volume.gain.set_value_at_time(0.14, start)
  volume.gain.exponential_ramp_to_value_at_time(0.001, start + seconds)
  tone.connect(volume)
  volume.connect(context.destination)
  tone.start(start)
  tone.stop(start + seconds)
}
