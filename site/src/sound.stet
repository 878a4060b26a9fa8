// A few notes, which answer what the player does. None of them depends on whether a chance has
// come.
import storage
import ./speaker { Speaker }

const pentatonic = [392.0, 440.0, 523.25, 587.33, 659.25, 783.99, 880.0, 1046.5]

// If this can't be saved, it still holds until a reload.
live muted = storage.slot("muted", false, shows_notice: false)
pub live is_muted = @muted.value

// A streak climbs the scale, and starts again from the bottom.
pub fn correct(streak: Int) { play([pentatonic[(streak - 1) % pentatonic.size]]) }
pub fn wrong() { play([174.61, 146.83]) }
pub fn greeting() { play([659.25, 523.25]) }
pub fn deed() { play([523.25, 659.25, 783.99]) }
pub fn fanfare() { play([392.0, 523.25, 659.25, 783.99, 659.25, 1046.5]) }

fn play(frequencies: [F64]) {
  if not @is_muted { Speaker.play(frequencies) }
}

pub fn toggle() { @muted.set(not @is_muted) }
