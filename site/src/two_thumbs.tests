// Several fingers on the screen at once. These run in Chromium.
import test_tabs { BrowserTab, css, role }
import ./player { is_satchel_open, set_out_by_touch, tally, walk_until }

with test_tabs

fn touch(tab: BrowserTab, target: Str, finger: Int) {
  tab.finger_down(target, 20.0, 20.0, finger: finger)
}

const scenery = css(".highway > .landscape")

test "Left and Satchel both count when two thumbs are down at once" {
  set_time_limit(120s)
  tab = set_out_by_touch(390, 844)
  walk_until(tab, 25s)
  expect tally(tab) == ["-7", "0"] and tab.is_visible(role(:img, "Left 3 miles, right 8 miles"))
  touch(tab, "Left", 1)
  touch(tab, "Satchel", 2)
  tab.finger_up(finger: 1)
  tab.finger_up(finger: 2)
  expect tally(tab) == ["-6", "1"] and is_satchel_open(tab)
  expect tab.count(css(".items button:enabled")) == 12
}

test "a finger that rests on the scenery loses no tap, and doesn't spoil the next" {
  set_time_limit(120s)
  tab = set_out_by_touch(390, 844)
  walk_until(tab, 1s)
  touch(tab, scenery, 1)
  touch(tab, "Right", 2)
  tab.finger_up(finger: 2)
  expect tally(tab) == ["1", "1"]
  tab.finger_up(finger: 1)
  tab.tap("Watch")
  expect tally(tab) == ["-1", "1"] and tab.count(css(".watch")) == 1
}
