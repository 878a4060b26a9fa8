import test_tabs { BrowserTab, css, wait }
import ./helpers/player {
  hear_out, hold, look_at_watch, open_link, set_out, use_at, walk_to_visitor, walk_until,
}
import ./helpers/readings { answer_to_sign, has_visitor, is_on_road, tally }

with test_tabs

// The boards point left and then right, in the order of the sign's name.
fn expect_boards_to_match_name(tab: BrowserTab) {
  name = tab.attribute(css(".signpost [role=img]"), "aria-label") else ""
  match tab.texts(css(".signpost text")) {
    [left, right] => expect name == "Left {left}les, right {right}les"
    [word] => expect name.ends_with("says {word.lower_ascii()}")
    else => panic("a sign has one board or two")
  }
}

test "signs are sorted by key or by button, and a wrong turn ends the streak" {
  tab = set_out()
  tab.press(answer_to_sign(tab))
  wait(750ms)
  tab.click(if answer_to_sign(tab) == "left" { "Left" } else { "Right" })
  expect tally(tab) == ["2", "2"]
  wait(750ms)
  tab.press(if answer_to_sign(tab) == "left" { "right" } else { "left" })
  expect tally(tab) == ["-1", "0"] and tab.is_visible("Wrong way!")
}

test "a player who reads every kind of sign is never wrong" {
  tab = set_out("quest-5")
  var captions = Set<Text>()
  for _ in 0..25 {
    if has_visitor(tab) { _ = hear_out(tab) }
    while tab.count(css(".signpost.sorted")) == 1 { wait(250ms) }
    expect_boards_to_match_name(tab)
    captions.add(tab.texts(css(".caption text"))[0])
    tab.press(answer_to_sign(tab))
    wait(750ms)
  }

  expect tally(tab) == ["41", "25"]
  expect captions == Set.of(["The shorter way", "Trust the word", "Goblins lie"])
}

test "a key that's pressed twice, or held down, sorts one sign" {
  tab = set_out()
  key = answer_to_sign(tab)
  tab.press(key)
  tab.key_down(key)
  for _ in 0..8 {
    wait(250ms)
    tab.key_repeat(key)
  }

  expect tally(tab) == ["1", "1"]
}

test "no sign is sorted or lost while a villager talks" {
  tab = set_out()
  wait(2s)
  tab.press(answer_to_sign(tab))
  wait(30s)
  for key in ["left", "right"] { tab.press(key) }
  _ = hear_out(tab)
  expect tally(tab) == ["1", "1"]
}

test "the watch shows only for a glance, and doesn't count the time that villagers take" {
  tab = set_out()
  expect tab.count(css(".watch")) == 0
  walk_to_visitor(tab, "Watchman Odo")
  _ = hear_out(tab)
  expect look_at_watch(tab) == "0:36"
  wait(1300ms)
  expect tab.texts(css(".watch")) == ["0:37"]
  wait(750ms)
  expect tab.count(css(".watch")) == 0
}

test "asking for the watch while it's out doesn't keep it out" {
  tab = set_out()
  wait(500ms)
  tab.press("up")
  wait(1s)
  tab.press("up")
  wait(250ms)
  expect tab.count(css(".watch")) == 1
  wait(250ms)
  expect tab.count(css(".watch")) == 0
}

test "a pause hides the sign, the roadside and the deed that names it, until the hero walks on" {
  tab = set_out()
  use_at(tab, "Net", 24s)
  on_show = [".signpost", ".caption", ".roadside"]
  wait(750ms)
  before = tab.screen()
  expect on_show.all(part => tab.count(css(part)) == 1)
  expect tab.texts(css(".narration")) == ["You take the net and grab the black goat."]
  tab.press("escape")
  expect on_show.all(part => tab.count(css(part)) == 0) and tab.count(css("[role=img]")) == 0
  expect tab.count(css(".narration:empty")) == 1
  tab.click("Walk on")
  expect tab.screen() == before
}

test "a pause stops the watch and the signs" {
  tab = set_out()
  wait(1500ms)
  answer = answer_to_sign(tab)
  match each(1..=3) {
    1 => tab.press("escape")
    2 => tab.click("Pause")
    else => {
      tab.hide()
      tab.show()
    }
  }

  wait(1m)
  tab.press(answer)
  tab.click("Walk on")
  expect look_at_watch(tab) == "0:01" and tally(tab) == ["-2", "0"]
}

test "holding Escape down pauses, and stays paused" {
  tab = set_out()
  hold(tab, "escape")
  expect tab.is_visible("A short rest")
}

test "a journey that's given up leaves nothing behind for the next" {
  tab = set_out()
  tab.press(answer_to_sign(tab))
  walk_until(tab, 3s)
  for key in ["up", "space", "n", "escape"] { tab.press(key) }
  tab.click("Give up and go home")
  expect not is_on_road(tab)
  tab.click(css(".shared"))
  expect tally(tab) == ["0", "0"] and tab.count(css(".watch")) == 0
  expect not tab.screen().contains("net") and look_at_watch(tab) == "0:00"
  tab.click("Satchel")
  expect tab.is_enabled("Net")
}

test "a frame moves the road by a quarter of a second at most" {
  tab = open_link()
  tab.set_frame_rate(1)
  tab.click(css(".shared"))
  wait(10s)
  expect look_at_watch(tab) == "0:02"
}
