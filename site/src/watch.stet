// The hero's watch, while it's out of their pocket.
import ./art/portraits { WatchPortrait }
import ./game
import ./words

pub view Watch() {
  live ms = game.journey.elapsed_ms

  <p class="watch" role="timer"><WatchPortrait ms={@ms}/><span>{words.clock_time(@ms)}</span></p>
}
