// A few notes, which answer what the player does. None of them depends on whether a chance has
// come.
import browser
import icons { Icon }
import storage

const pentatonic = [392.0, 440.0, 523.25, 587.33, 659.25, 783.99, 880.0, 1046.5]

live is_muted = storage.slot("muted", false)

// A browser allows sound only after a click or a key press, so this is made for the first note.
var audio: AudioContext? = none

// A streak climbs the scale, and starts again from the bottom.
pub fn correct(streak: Int) { play([pentatonic[(streak - 1) % pentatonic.size]]) }
pub fn wrong() { play([174.61, 146.83]) }
pub fn greeting() { play([659.25, 523.25]) }
pub fn deed() { play([523.25, 659.25, 783.99]) }
pub fn fanfare() { play([392.0, 523.25, 659.25, 783.99, 659.25, 1046.5]) }

fn play(frequencies: [F64]) {
  if @is_muted.value { return }
  if @audio is none and window.supports("AudioContext") { @audio = AudioContext() }
  context = @audio else return
  for i, frequency in frequencies {
    pluck(context, frequency, context.current_time + 0.1 * F64(i))
  }
}

fn pluck(context: AudioContext, frequency: F64, start: F64) {
  tone = OscillatorNode(context, frequency: frequency, type: :triangle)
  volume = GainNode(context)
  volume.gain.set_value_at_time(0.12, start)
  volume.gain.exponential_ramp_to_value_at_time(0.001, start + 0.35)
  tone.connect(volume)
  volume.connect(context.destination)
  tone.start(start)
  tone.stop(start + 0.35)
}

pub view MuteButton() {
  <button
    aria-label="Mute"
    aria-pressed={@is_muted.value}
    on.click={@is_muted.set(not @is_muted.value)}
  >
    <Icon name={if @is_muted.value { icons.volume_x } else { icons.volume_2 }}/>
  </button>
}
