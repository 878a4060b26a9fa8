// A second tap on whatever came up under the first. These run in Chromium.
import test_tabs { BoundingBox, BrowserTab, css, wait }
import ./helpers/player { use_at, walk_to_the_end }
import ./helpers/readings { final_renown, has_offer, is_satchel_open, road_renown, tally }
import ./helpers/touches { buttons, scenery, set_out_by_touch, set_out_to_offer, tap_at }

with test_tabs

fn middle(box: BoundingBox) -> (F64, F64) { (box.x + box.width / 2.0, box.y + box.height / 2.0) }

test "a second tap on a villager's button takes the net back only if it's a whole second later" {
  set_time_limit(5m)
  (gap, takes_back, renown) = each((500ms, false, 325), (1s, true, 215))
  tab = set_out_by_touch(320, 568)
  use_at(tab, "Net", 26s)
  wait(2s)
  box = tab.bounding_box("I’ll forget it")
  (x, y) = (box.x + box.width - 20.0, middle(box).1)
  tap_at(tab, x, y)
  wait(gap)
  tap_at(tab, x, y)
  expect is_satchel_open(tab) == takes_back
  if takes_back {
    wait(1s)
    tab.tap("Nothing, walk on")
  }

  use_at(tab, "Apple", 42s)
  use_at(tab, "Horn", 66s)
  walk_to_the_end(tab)
  expect final_renown(tab) == "{renown} renown · Squire"
}

test "a double tap on “Take it back” costs five, and leaves the satchel open" {
  set_time_limit(120s)
  (width, height) = each((320, 568), (390, 844))
  tab = set_out_by_touch(width, height)
  use_at(tab, "Apple", 24s)
  expect road_renown(tab) == "-7"
  (x, y) = middle(tab.bounding_box("Take it back"))
  for _ in 0..2 {
    wait(500ms)
    tap_at(tab, x, y)
  }

  expect road_renown(tab) == "-12" and is_satchel_open(tab) and tab.is_enabled("Apple")
}

// Taps again a little later, and expects that nothing changes, not even the focus.
fn expect_second_tap_to_do_nothing(tab: BrowserTab, x: F64, y: F64, by_mouse: Bool) {
  wait(650ms)
  before = (tab.screen(), tab.count(css("button:focus")), tab.count(css(".items :focus")))
  tap_at(tab, x, y, by_mouse: by_mouse)
  expect (tab.screen(), tab.count(css("button:focus")), tab.count(css(".items :focus"))) == before
}

test "after a tap that brings up the offer, a second does nothing, whichever button is there" {
  set_time_limit(120s)
  (label, by_mouse) = (each(buttons), each(false, true))
  tab = set_out_to_offer()

  // A tap outside the pause closes it, so this one can be made over any button.
  (x, y) = middle(tab.bounding_box(label))
  tab.press("escape")
  tap_at(tab, x, y, by_mouse: by_mouse)
  expect has_offer(tab)
  expect_second_tap_to_do_nothing(tab, x, y, by_mouse)
}

test "after any button that brings up the offer or presses it, a second tap does nothing" {
  set_time_limit(120s)
  (label, height) = each(("Net", 280), ("Walk on", 230), ("Take it back", 280))
  by_mouse = each(false, true)
  tab = set_out_to_offer()
  tab.resize(568, height)
  if label == "Net" { tab.press("backspace") }
  if label == "Walk on" { tab.press("escape") }
  box = tab.bounding_box(label)
  (x, y) = (box.x + 20.0, box.y + box.height - 8.0)
  tap_at(tab, x, y, by_mouse: by_mouse)
  expect has_offer(tab) == (label != "Take it back")

  // Another button has come up at that point.
  point = BoundingBox { x, y, width: 1.0, height: 1.0 }
  expect tab.bounding_boxes(css("button")).any(button => button.overlaps(point))
  expect_second_tap_to_do_nothing(tab, x, y, by_mouse)
}

test "a second tap counts once it's over 0.7 seconds later or over 20 pixels away" {
  set_time_limit(120s)
  (gap, across, down, counts) = each(
    (690ms, 19.0, 0.0, false),
    (710ms, 0.0, 0.0, true),
    (600ms, 21.0, 0.0, true),
    (600ms, -14.0, 14.0, false),
    (600ms, -15.0, -15.0, true),
  )
  tab = set_out_to_offer()
  (x, y) = middle(tab.bounding_box("Satchel"))
  tab.press("escape")
  tap_at(tab, x.round(), y.round())
  wait(gap)
  tap_at(tab, x.round() + across, y.round() + down)
  expect is_satchel_open(tab) == counts
}

test "a second tap that does nothing doesn't hold off a third" {
  set_time_limit(120s)
  tab = set_out_to_offer()
  (x, y) = middle(tab.bounding_box("Take it back"))
  tab.press("escape")
  for gap in [0ms, 600ms, 600ms] {
    expect not is_satchel_open(tab)
    wait(gap)
    tap_at(tab, x, y)
  }

  expect is_satchel_open(tab)
}

test "the rule holds when another finger is resting during either tap" {
  set_time_limit(120s)
  rests_during_first = each(true, false)
  tab = set_out_to_offer()
  (x, y) = middle(tab.bounding_box("Take it back"))
  if not rests_during_first {
    tab.press("escape")
    tap_at(tab, x, y)
    wait(600ms)
  }

  tab.finger_down(scenery, 0.0, 100.0, finger: 2)
  tap_at(tab, x, y)
  tab.finger_up(finger: 2)
  expect is_satchel_open(tab) == rests_during_first
  if rests_during_first { expect_second_tap_to_do_nothing(tab, x, y, false) }
}

test "a key isn't delayed by a tap, nor a tap by a key" {
  set_time_limit(120s)
  tab = set_out_to_offer()
  tab.tap("Take it back")
  tab.press_in("Net", "enter")
  tab.press_in("Take it back", "enter")
  tab.press("n")
  tab.press("backspace")
  tab.tap("Net")
  expect road_renown(tab) == "-16" and has_offer(tab)
}

test "quick taps on Left and Right all count while the offer is up" {
  set_time_limit(120s)
  tab = set_out_to_offer()
  for label in ["Right", "Left"] {
    tab.tap(label)
    wait(600ms)
  }

  tab.press("backspace")
  tab.tap("Net")
  for label in ["Right", "Left", "Left"] {
    tab.tap(label)
    wait(600ms)
  }

  expect tally(tab) == ["-1", "5"] and has_offer(tab)
}
