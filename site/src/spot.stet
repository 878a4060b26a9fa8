// Where a finger or the mouse is, in pixels from the window's top left corner.
pub data Spot { x: F64, y: F64 }

pub fn Spot.new(x: F64, y: F64) -> Spot { Spot { x, y } }

pub fn Spot.is_within(self, pixels: F64, other: Spot) -> Bool {
  (across, down) = (@x - other.x, @y - other.y)
  across * across + down * down <= pixels * pixels
}
