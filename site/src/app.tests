import test_tabs { css, open_tab, wait }
import ./helpers/player { hear_out, hold, set_out }
import ./helpers/readings { has_visitor }

with test_tabs

test "the field guide names every landmark and animal" {
  names = open_tab("/").texts(css(".field-guide li"))
  expect names.size == 12
  expect names[..3] == ["red-roofed well", "stripe-roofed mill", "straw-roofed tower"]
  expect names[6..9] == ["speckled hen", "black goat", "white cat"]
}

test "the title screen introduces twelve different villagers" {
  expect Set.of(open_tab("/").texts(css(".village li"))).size == 12
}

test "the sample signs are given their right answers" {
  expect open_tab("/").texts(css(".signs p"))
    == ["Here, go left.", "Here, go right.", "Here, go left."]
}

// An errand that's due at 0:24 is mistimed once the watch says 0:27.
test "the title screen doesn't promise that a hero may be three seconds late" {
  expect open_tab("/").has_text(css(".how-to"), "less than 3 seconds early or late")
}

test "the title screen says how to take an item back, and what it costs" {
  expect open_tab("/").has_text(
    css(".how-to"),
    "for a moment Backspace or “Take it back” undoes a slip, for 5 renown.",
  )
}

test "the title screen explains points and ranks" {
  tab = open_tab("/")
  expect tab.texts(css(".prices li")) == [
    "+1 right sign, or +2 from a streak of 10",
    "-3 wrong sign",
    "-1 sign that ran out",
    "-2 look at the watch",
    "-5 satchel closed with nothing spent",
    "+100 errand done",
    "+50 errand rightly dropped",
    "-50 errand wrongly done",
  ]
  expect tab.has_text(
    css(".scoring"),
    "Squire from 50, Knight from 90, Hero from 110, and otherwise Page.",
  )
}

// A browser closes a dialog by itself if Escape is pressed often enough.
test "hammering Escape in a real browser leaves the villager on show" {
  set_time_limit(120s)
  tab = set_out()
  wait(3300ms)
  for _ in 0..4 { tab.press("escape") }
  expect tab.bounding_box(css(".visitor")).height > 0.0
  _ = hear_out(tab)
  tab.press("escape")
  expect not has_visitor(tab) and tab.is_visible("A short rest")
}

test "a key that's held down in a real browser doesn't send a villager away" {
  set_time_limit(120s)
  key = each("space", "escape")
  tab = set_out()
  wait(3300ms)
  hold(tab, key)
  expect has_visitor(tab) and tab.bounding_box(css(".visitor")).height > 0.0
  tab.press(key)
  expect not has_visitor(tab)
}
