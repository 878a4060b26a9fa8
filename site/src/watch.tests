import test_tabs { css, wait }
import ./helpers/player { hear_out, look_at_watch, open_link, set_out, walk_to_visitor }

with test_tabs

test "the watch shows only for a glance, and doesn't count the time that villagers take" {
  tab = set_out()
  expect tab.count(css(".watch")) == 0
  walk_to_visitor(tab, "Watchman Odo")
  _ = hear_out(tab)
  expect look_at_watch(tab) == "0:36"
  wait(1300ms)
  expect tab.texts(css(".watch")) == ["0:37"]
  wait(750ms)
  expect tab.count(css(".watch")) == 0
}

test "asking for the watch while it's out doesn't keep it out" {
  tab = set_out()
  wait(500ms)
  tab.press("up")
  wait(1s)
  tab.press("up")
  wait(250ms)
  expect tab.count(css(".watch")) == 1
  wait(250ms)
  expect tab.count(css(".watch")) == 0
}

test "a frame moves the road by a quarter of a second at most" {
  tab = open_link()
  tab.set_frame_rate(1)
  tab.click(css(".shared"))
  wait(10s)
  expect look_at_watch(tab) == "0:02"
}
