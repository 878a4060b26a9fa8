// The state of the game, and everything that a player can do to it. game.stet keeps one of these.
import ./errand { Item }
import ./journey { Journey, StepMs }
import ./report { Recalls, recalls_of }
import ./road { Road }
import ./route { Route }
import ./signposts { Mark, Side, Signposts }
import ./words

const narration_ms = 2500
const glance_ms = 1500

pub type Screen = title | road | ending

// Why the player has stopped the road.
pub type Halt = satchel | pause

// What the hero has just done with an item.
pub data Deed { item: Item, narration: Text, at_ms: Int }

// What a step along the road may come to. A chance isn't one of them.
pub type Encounter = villager | castle(Recalls)

pub type Session {
  pub readonly screen: Screen = :title,
  pub readonly route: Route,
  pub readonly journey: Journey,
  pub readonly signposts: Signposts,
  pub readonly halt: Halt? = none,
  pub readonly last_deed: Deed? = none,
  pub readonly glance_count: Int = 0,
  pub readonly glance_ends_ms: Int = 0,
}

pub fn Session.new(route: Route, take road: Road) -> Session {
  Session { route, journey: Journey(road), signposts: Signposts(route) }
}

pub fn Session.is_walking(self) -> Bool {
  @screen == :road and @halt is none and @journey.is_under_way()
}

pub fn Session.is_watch_out(self) -> Bool { @journey.elapsed_ms < @glance_ends_ms }

pub fn Session.recent_deed(self) -> Deed? {
  deed = try @last_deed
  if @journey.elapsed_ms < deed.at_ms + narration_ms { deed } else { none }
}

pub fn Session.set_out(edit self, route: Route, take road: Road) {
  self = Session { ..Session(route, road), screen: :road }
}

pub fn Session.go_home(edit self) { (@screen, @halt) = (:title, none) }

pub fn Session.finish_listening(edit self) { @journey.finish_listening() }

pub fn Session.choose(edit self, side: Side) -> Mark? {
  if not @is_walking() { return none }
  @signposts.choose(side)
}

// The watch stays in a pocket, so looking at it is one more thing to remember.
pub fn Session.glance_at_watch(edit self) {
  if not @is_walking() { return }
  if not @is_watch_out() { @glance_count += 1 }
  @glance_ends_ms = @journey.elapsed_ms + glance_ms
}

pub fn Session.stop_for(edit self, reason: Halt) {
  if @is_walking() { @halt = reason }
}

pub fn Session.walk_on(edit self) { @halt = none }

// The hero is told what they did, and has to wait for the castle to hear if it was right. Returns
// false if nothing was done.
pub fn Session.use_item(edit self, item: Item) -> Bool {
  if @halt != :satchel { return false }
  narration = match @journey.use_item(item) {
    :used => words.narration(item, @journey.scene())
    :stray => words.stray(item)
    :refused => return false
  }

  @last_deed = Deed { item, narration, at_ms: @journey.elapsed_ms }
  @halt = none
  true
}

pub fn Session.advance(edit self, step_ms: StepMs) -> Encounter? {
  if not @is_walking() { return none }
  @journey.walk(step_ms)
  @signposts.advance(step_ms)
  if @journey.is_over() {
    @screen = :ending
    return :castle(recalls_of(@journey))
  }

  if @journey.visit is none { none } else { :villager }
}
