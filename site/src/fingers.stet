// Which taps count, of several fingers that are on the screen at once. two_thumbs.stet keeps them.
import ./move { Move }
import ./spot { Spot }

// A finger that goes farther than this from where it came down is sliding, and isn't tapping.
const longest_slide = 20.0

pub data Finger { id: Int, move: Move, spot: Spot }

// The fingers that are down on the road's buttons, and haven't been counted.
pub type Fingers { pub readonly waiting: List<Finger> = [] }

pub fn Fingers.new() -> Fingers { Fingers {} }

pub fn Fingers.touch(edit self, finger: Finger) { @waiting.push(finger) }

pub fn Fingers.forget(edit self, id: Int) { @waiting.retain(finger => finger.id != id) }

pub fn Fingers.slide(edit self, id: Int, to: Spot) {
  @waiting.retain(finger => finger.id != id or finger.spot.is_within(longest_slide, to))
}

// Returns the fingers that count now, in order. One that stops the road brings all the others with
// it, since they'd be too late when they lift.
pub fn Fingers.lift(edit self, id: Int) -> List<Finger> {
  // No tap is lost or made up, and none can count again.
  claim every finger: Finger {
    (old @waiting).has(finger) == (result.has(finger) or @waiting.has(finger))
      and not (result.has(finger) and @waiting.has(finger))
  }

  claim result.size + @waiting.size == old @waiting.size
  claim every finger in @waiting { finger.id != id }

  // No tap has to wait until the road has stopped.
  claim if result.any(finger => finger.move.stops_road) { @waiting.is_empty() }
  claim every i in 1..result.size {
    if result[i - 1].move.stops_road { result[i].move.stops_road }
  }

  // Otherwise, a finger that's still down does nothing yet.
  claim every finger in result {
    finger.id == id or result.any(other => other.id == id and other.move.stops_road)
  }

  stops_road = @waiting.any(finger => finger.id == id and finger.move.stops_road)
  due = @waiting.filter(finger => stops_road or finger.id == id)
  @waiting.retain(finger => not stops_road and finger.id != id)
  due.sorted_by(finger => finger.move.turn)
}
