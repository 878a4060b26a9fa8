// A link that dares a friend to beat the player's renown, and how that comes out.
import ./route { Route }

pub fn query(route: Route, to_beat: Int?) -> Text {
  renown = to_beat else return "?road={route.code()}"
  "?road={route.code()}&beat={renown}"
}

// One to five digits, with or without a minus.
pub fn read_beat(text: Str) -> Int? {
  digits = text.strip_prefix("-") else text
  if digits.size > 5 { return none }
  amount = try digits.bytes.parse_digits(10)
  if text.starts_with("-") { -amount } else { amount }
}

pub fn verdict(renown: Int, to_beat: Int) -> Text {
  if renown > to_beat { return "You beat your friend by {renown - to_beat}." }
  if renown < to_beat { return "Your friend wins by {to_beat - renown}." }
  "You tied with your friend."
}
