// Keeps the page's one Session, and ties it to the frames, the sound and the record.
import ./atlas
import ./errand { Item }
import ./journey { StepMs }
import ./move { Move }
import ./record { Standing }
import ./route { Length, Route }
import ./saved_record
import ./session { Session }
import ./signposts { Side }
import ./sound

// A hidden or struggling tab gets few frames. The road waits for it, and doesn't leap ahead.
const longest_frame_ms = 250
const first_route = Route { length: :stroll, number: 1 }

var state = Session(first_route, atlas.road_for(first_route))

// What the record made of the last walk that reached the castle.
pub var standing = Standing.practice

pub live screen = @state.screen
pub live route = @state.route
pub live to_beat = @state.to_beat
pub live journey = @state.journey
pub live signposts = @state.signposts
pub live halt = @state.halt
pub live glance_count = @state.glance_count
pub live conduct = @state.conduct()
pub live road_renown = @state.road_renown()
pub live is_watch_out = @state.is_watch_out()
pub live recent_deed = @state.recent_deed()
pub live offer = @state.offer()
live is_walking = @state.is_walking()

pub fn set_out(chosen: Route, friends_renown: Int? = none) {
  road = atlas.road_for(chosen)
  is_first_walk = saved_record.begin_walk(chosen)
  @state.set_out(chosen, road, is_first_walk, to_beat: friends_renown)
}

pub fn set_out_on_new_road(length: Length) {
  set_out(saved_record.pick_road(length, @route.number))
}

pub fn go_home() { @state.go_home() }
pub fn finish_listening() { @state.finish_listening() }
pub fn walk_on() { @state.walk_on() }

pub fn make(move: Move) {
  match move {
    :left => choose(:left)
    :right => choose(:right)
    :watch => @state.glance_at_watch()
    :mute => sound.toggle()
    :take_back => @state.take_back()
    :satchel => @state.stop_for(:satchel)
    :pause => @state.stop_for(:pause)
  }
}

fn choose(side: Side) {
  mark = @state.choose(side) else return
  if mark == :correct { sound.correct(@signposts.streak) } else { sound.wrong() }
}

pub fn use_item(item: Item) {
  if @state.use_item(item) { sound.deed() }
}

task pause_when_away {
  loop {
    await Window.wait_for(["blur", "visibilitychange"])
    make(:pause)
  }
}

task walk {
  run while @is_walking

  var last_ms = await next_frame_ms()
  while @is_walking {
    now_ms = await next_frame_ms()
    advance((now_ms - last_ms).clamp(0, longest_frame_ms))
    last_ms = now_ms
  }
}

// Rounding each frame's time, and not each gap, keeps the error from adding up.
fn next_frame_ms() -> Int {
  (await Window.next_frame()).round().to_int() else panic("a frame has no time")
}

fn advance(step_ms: StepMs) {
  match @state.advance(step_ms) {
    none => {}
    some(:villager) => sound.greeting()
    some(:castle(walk)) => {
      @standing = saved_record.add_walk(walk)
      sound.fanfare()
    }
  }
}
