// Several fingers on the screen at once. These run in Chromium.
import test_tabs { BrowserTab, css, role, wait }
import ./helpers/player { walk_until }
import ./helpers/readings { is_satchel_open, road_renown, tally }
import ./helpers/touches { buttons, scenery, set_out_by_touch, set_out_to_offer, tap_at }

with test_tabs

fn touch(tab: BrowserTab, target: Str, finger: Int) {
  tab.finger_down(target, 20.0, 20.0, finger: finger)
}

test "Left and Satchel both count when two thumbs are down at once" {
  set_time_limit(120s)
  tab = set_out_by_touch(390, 844)
  walk_until(tab, 25s)
  expect tally(tab) == ["-7", "0"] and tab.is_visible(role(:img, "Left 3 miles, right 8 miles"))
  touch(tab, "Left", 1)
  touch(tab, "Satchel", 2)
  tab.finger_up(finger: 1)
  tab.finger_up(finger: 2)
  expect tally(tab) == ["-6", "1"] and is_satchel_open(tab)
  expect tab.count(css(".items button:enabled")) == 12
}

test "a finger that rests on the scenery loses no tap, and doesn't spoil the next" {
  set_time_limit(120s)
  tab = set_out_by_touch(390, 844)
  walk_until(tab, 1s)
  touch(tab, scenery, 1)
  touch(tab, "Right", 2)
  tab.finger_up(finger: 2)
  expect tally(tab) == ["1", "1"]
  tab.finger_up(finger: 1)
  tab.tap("Watch")
  expect tally(tab) == ["-1", "1"] and tab.count(css(".watch")) == 1
}

// Each of these buttons has counted once, and no other has. A sign takes only its first answer, and
// only one dialog can be open.
fn expect_just(tab: BrowserTab, pressed: [Str]) {
  turn = match pressed.first_where(label => label is "Left" | "Right") {
    some("Left") => -3
    some(_) => 1
    none => 0
  }

  (has_looked, has_taken_back) = (pressed.has("Watch"), pressed.has("Take it back"))
  costs = (if has_looked { 2 } else { 0 }) + (if has_taken_back { 5 } else { 0 })
  has_opened = has_taken_back or pressed.has("Satchel")
  expect road_renown(tab) == "{-1 + turn - costs}"
  expect (tab.count(css(".watch")) == 1) == has_looked
  expect is_satchel_open(tab) == has_opened
  expect (tab.count(css(".pause")) == 1) == (pressed.has("Pause") and not has_opened)
  expect (tab.count(css("[aria-pressed=false]")) == 1) == pressed.has("Mute")
  if has_opened {
    expect tab.count(css(".items button:disabled")) == if has_taken_back { 0 } else { 1 }
  }
}

test "any two buttons that are touched at once count once each, whichever finger lifts first" {
  set_time_limit(5m)
  (first, second) = (each(buttons), each(buttons))
  if first == second { return }
  tab = set_out_to_offer()

  // The fingers come down in the order of the alphabet, so each pair is both crossed and nested.
  touches = [(first, 1), (second, 2)]
  for (label, finger) in touches.sorted() { touch(tab, label, finger) }
  for (_, finger) in touches { tab.finger_up(finger: finger) }
  expect_just(tab, [first, second])
}

test "a tap counts once while another finger slides about on the scenery" {
  set_time_limit(120s)
  label = each(buttons)
  tab = set_out_to_offer()
  tab.finger_down(scenery, 0.0, 100.0, finger: 1)
  tab.finger_move(scenery, 150.0, 300.0, finger: 1)
  touch(tab, label, 2)
  tab.finger_move(scenery, -100.0, 0.0, finger: 1)
  tab.finger_up(finger: 2)
  expect_just(tab, [label])
  tab.finger_up(finger: 1)
  expect_just(tab, [label])
}

test "a tap by itself counts once" {
  set_time_limit(120s)
  label = each(buttons)
  tab = set_out_to_offer()
  tab.tap(label)
  expect_just(tab, [label])
}

test "a finger that slides off its button, or is interrupted, presses nothing" {
  set_time_limit(120s)
  tab = set_out_to_offer()
  touch(tab, "Watch", 1)
  touch(tab, "Right", 2)
  tab.cancel_touch()
  expect_just(tab, [])
  touch(tab, "Left", 1)
  touch(tab, "Satchel", 2)
  tab.finger_move(scenery, 0.0, 300.0, finger: 1)
  tab.finger_up(finger: 2)
  tab.finger_up(finger: 1)
  expect_just(tab, ["Satchel"])
}

test "a double tap on Satchel leaves it open, with nothing chosen" {
  set_time_limit(120s)
  tab = set_out_to_offer()
  box = tab.bounding_box("Satchel")
  for _ in 0..2 {
    tap_at(tab, box.x + 20.0, box.y + 20.0)
    wait(100ms)
  }

  expect_just(tab, ["Satchel"])
}

test "lifting the finger on Satchel counts two others first, and they don't count again" {
  set_time_limit(120s)
  tab = set_out_by_touch(390, 844)
  walk_until(tab, 1s)
  for i, label in ["Right", "Watch", "Satchel"] { touch(tab, label, i + 1) }
  for finger in [3, 1, 2] {
    tab.finger_up(finger: finger)
    expect tally(tab) == ["-1", "1"] and tab.count(css(".watch")) == 1 and is_satchel_open(tab)
    expect tab.count(css(".items button:enabled")) == 12
  }
}

test "beside a resting finger, a tap may slide 18 pixels along its button, but not 22" {
  set_time_limit(120s)
  (pixels, count) = each((18.0, "1"), (22.0, "0"))
  tab = set_out_by_touch(390, 844)
  walk_until(tab, 1s)
  touch(tab, scenery, 1)
  touch(tab, "Right", 2)
  tab.finger_move("Right", 20.0 + pixels, 20.0, finger: 2)
  tab.finger_up(finger: 2)
  expect tally(tab) == [count, count]
}
