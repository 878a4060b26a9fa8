// What the road's keys and buttons do. game.make carries one out.

// Moves that come at once are made in the order of `turn`, since nothing counts once the road has
// stopped.
pub table Move | stops_road: Bool | turn: Int {
  left         | false            | 0
  right        | false            | 0
  watch        | false            | 0
  mute         | false            | 0
  take_back    | true             | 1
  satchel      | true             | 2
  pause        | true             | 3
}
