// A second tap on whatever came up under the first. These run in Chromium.
import test_tabs { BoundingBox, BrowserTab, css, wait }
import ./player {
  final_renown, is_satchel_open, road_renown, set_out_by_touch, tap_at, use_at, walk_to_the_end,
  walk_until,
}

with test_tabs

fn middle(box: BoundingBox) -> (F64, F64) { (box.x + box.width / 2.0, box.y + box.height / 2.0) }

test "a second tap on a villager's button takes the net back only if it's a whole second later" {
  set_time_limit(5m)
  (gap, takes_back, renown) = each((500ms, false, 325), (1s, true, 215))
  tab = set_out_by_touch(320, 568)
  use_at(tab, "Net", 26s)
  wait(2s)
  box = tab.bounding_box("I’ll forget it")
  (x, y) = (box.x + box.width - 20.0, middle(box).1)
  tap_at(tab, x, y)
  wait(gap)
  tap_at(tab, x, y)
  expect is_satchel_open(tab) == takes_back
  if takes_back {
    wait(1s)
    tab.tap("Nothing, walk on")
  }

  use_at(tab, "Apple", 42s)
  use_at(tab, "Horn", 66s)
  walk_to_the_end(tab)
  expect final_renown(tab) == "{renown} renown · Squire"
}

test "a double tap on “Take it back” costs five, and leaves the satchel open" {
  set_time_limit(120s)
  (width, height) = each((320, 568), (390, 844))
  tab = set_out_by_touch(width, height)
  use_at(tab, "Apple", 24s)
  expect road_renown(tab) == "-7"
  (x, y) = middle(tab.bounding_box("Take it back"))
  for _ in 0..2 {
    wait(500ms)
    tap_at(tab, x, y)
  }

  expect road_renown(tab) == "-12" and is_satchel_open(tab) and tab.is_enabled("Apple")
}
