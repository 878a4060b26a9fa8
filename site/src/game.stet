// The state of the game, and everything that a player can do to it.
import ./errand { Item }
import ./journey { Journey }
import ./planner
import ./record
import ./report { recalls_of }
import ./route { Length, Route, road_count }
import ./signposts { Side, Signposts }
import ./sound
import ./words

// A hidden or struggling tab gets few frames. The road waits for it, and doesn't leap ahead.
const longest_frame_ms = 250
const narration_ms = 2500
const glance_ms = 1500

pub type Screen = title | road | ending

// Why the player has stopped the road.
pub type Halt = satchel | pause

// What the hero has just done with an item.
pub data Deed { item: Item, narration: Text, at_ms: Int }

pub var screen = Screen.title
pub var route = Route { length: :stroll, number: 1 }
pub var journey = Journey(planner.plan(@route))
pub var signposts = Signposts(@route)
pub var halt: Halt? = none
var last_deed: Deed? = none
pub var glance_count = 0
var glance_ends_ms = 0

pub live is_walking = @screen == :road and @halt is none and @journey.is_under_way()
pub live is_watch_out = @journey.elapsed_ms < @glance_ends_ms

pub live recent_deed = match @last_deed {
  some(deed) if @journey.elapsed_ms < deed.at_ms + narration_ms => some(deed)
  else => none
}

pub fn set_out(chosen: Route) {
  @route = chosen
  @journey = Journey(planner.plan(chosen))
  @signposts = Signposts(chosen)
  (@halt, @last_deed) = (none, none)
  (@glance_count, @glance_ends_ms) = (0, 0)
  @screen = :road
}

// Any road may come up, apart from the last one that was walked.
pub fn set_out_on_new_road(length: Length) {
  skipped = Random.below(road_count - 1)
  set_out(Route { length, number: (@route.number + skipped) % road_count + 1 })
}

pub fn go_home() { @screen = :title }

pub fn finish_listening() { @journey.finish_listening() }

pub fn choose(side: Side) {
  if not @is_walking { return }
  mark = @signposts.choose(side) else return
  if mark == :correct { sound.correct(@signposts.streak) } else { sound.wrong() }
}

// The watch stays in a pocket, so looking at it is one more thing to remember.
pub fn glance_at_watch() {
  if not @is_walking { return }
  if not @is_watch_out { @glance_count += 1 }
  @glance_ends_ms = @journey.elapsed_ms + glance_ms
}

pub fn stop_for(reason: Halt) {
  if @is_walking { @halt = reason }
}

pub fn walk_on() { @halt = none }

// The hero is told what they did, and has to wait for the castle to hear if it was right.
pub fn use_item(item: Item) {
  narration = match @journey.use_item(item) {
    :used => words.narration(item, @journey.scene())
    :stray => words.stray(item)
    :refused => return
  }

  @last_deed = Deed { item, narration, at_ms: @journey.elapsed_ms }
  sound.deed()
  walk_on()
}

task pause_when_away {
  loop {
    await Window.wait_for(["blur", "visibilitychange"])
    stop_for(:pause)
  }
}

task walk {
  run while @is_walking

  var last_ms = await next_frame_ms()
  while not @journey.is_over() {
    now_ms = await next_frame_ms()
    advance((now_ms - last_ms).clamp(0, longest_frame_ms))
    last_ms = now_ms
  }
}

// Rounding each frame's time, and not each gap, keeps the error from adding up.
fn next_frame_ms() -> Int {
  (await Window.next_frame()).round().to_int() else panic("a frame has no time")
}

fn advance(step_ms: Int) {
  @journey.walk(step_ms)
  @signposts.advance(step_ms)
  if @journey.visit is not none { sound.greeting() }
  if @journey.is_over() { arrive() }
}

fn arrive() {
  record.add_journey(recalls_of(@journey))
  sound.fanfare()
  @screen = :ending
}
