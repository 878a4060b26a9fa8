import test_tabs { css, open_tab }
import ./helpers/readings { is_on_road }

with test_tabs

test "the field guide names every landmark and animal" {
  names = open_tab("/").texts(css(".field-guide li"))
  expect names.size == 12
  expect names[..3] == ["red-roofed well", "stripe-roofed mill", "straw-roofed tower"]
  expect names[6..9] == ["speckled hen", "black goat", "white cat"]
}

test "the title screen introduces twelve different villagers" {
  expect Set.of(open_tab("/").texts(css(".village li"))).size == 12
}

test "the sample signs are given their right answers" {
  expect open_tab("/").texts(css(".signs p"))
    == ["Here, go left.", "Here, go right.", "Here, go left."]
}

// An errand that's due at 0:24 is mistimed once the watch says 0:27.
test "the title screen doesn't promise that a hero may be three seconds late" {
  expect open_tab("/").has_text(css(".how-to"), "less than 3 seconds early or late")
}

test "the title screen says how to take an item back, and what it costs" {
  expect open_tab("/").has_text(
    css(".how-to"),
    "for a moment Backspace or “Take it back” undoes a slip, for 5 renown.",
  )
}

test "the title screen explains points and ranks" {
  tab = open_tab("/")
  expect tab.texts(css(".prices li")) == [
    "+1 right sign, or +2 from a streak of 10",
    "-3 wrong sign",
    "-1 sign that ran out",
    "-2 look at the watch",
    "-5 satchel closed with nothing spent",
    "+100 errand done",
    "+50 errand rightly dropped",
    "-50 errand wrongly done",
  ]
  expect tab.has_text(
    css(".scoring"),
    "Squire from 50, Knight from 90, Hero from 110, and otherwise Page.",
  )
}

test "each road's button starts a journey" {
  tab = open_tab("/")
  expect tab.texts(css(".roads small")) == [
    "4 errands, 1:30 on the road",
    "8 errands, 2:30 on the road",
    "12 errands, 3:30 on the road",
  ]
  tab.click(css(".roads button:nth-child({each(1..=3)})"))
  expect is_on_road(tab)
}

test "a damaged link offers only the usual roads" {
  expect open_tab("/?road=trek-12").count(css(".roads button")) == 4
  expect open_tab("/?road=trek-0").count(css(".roads button")) == 3
}
