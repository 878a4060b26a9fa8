// Plays notes. It's a port, so that a test can listen.
import browser

pub port Speaker {
  play(frequencies: [F64])
}

pub data BrowserSpeaker {}

pub BrowserSpeaker is Speaker {
  fn play(self, frequencies: [F64]) { strum(frequencies) }
}

// A browser allows sound only after a click or a key press, so this is made for the first note.
var audio: AudioContext? = none

fn strum(frequencies: [F64]) {
  if @audio is none and window.supports("AudioContext") { @audio = AudioContext() }
  context = @audio else return
  for i, frequency in frequencies {
    pluck(context, frequency, context.current_time + 0.1 * F64(i))
  }
}

fn pluck(context: AudioContext, frequency: F64, start: F64) {
  tone = OscillatorNode(context, frequency: frequency, type: :triangle)
  volume = GainNode(context)
  volume.gain.set_value_at_time(0.12, start)
  volume.gain.exponential_ramp_to_value_at_time(0.001, start + 0.35)
  tone.connect(volume)
  volume.connect(context.destination)
  tone.start(start)
  tone.stop(start + 0.35)
}
