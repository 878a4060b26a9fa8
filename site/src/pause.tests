import test_tabs { css, wait }
import ./helpers/player { look_at_watch, set_out, use_at, walk_until }
import ./helpers/readings { answer_to_sign, is_on_road, tally }

with test_tabs

test "a pause hides the sign, the roadside and the deed that names it, until the hero walks on" {
  tab = set_out()
  use_at(tab, "Net", 24s)
  on_show = [".signpost", ".caption", ".roadside"]
  wait(750ms)
  before = tab.screen()
  expect on_show.all(part => tab.count(css(part)) == 1)
  expect tab.texts(css(".narration")) == ["You take the net and grab the black goat."]
  tab.press("escape")
  expect on_show.all(part => tab.count(css(part)) == 0) and tab.count(css("[role=img]")) == 0
  expect tab.count(css(".narration:empty")) == 1
  tab.click("Walk on")
  expect tab.screen() == before
}

test "a pause stops the watch and the signs" {
  tab = set_out()
  wait(1500ms)
  answer = answer_to_sign(tab)
  match each(1..=3) {
    1 => tab.press("escape")
    2 => tab.click("Pause")
    else => {
      tab.hide()
      tab.show()
    }
  }

  wait(1m)
  tab.press(answer)
  tab.click("Walk on")
  expect look_at_watch(tab) == "0:01" and tally(tab) == ["-2", "0"]
}

test "a journey that's given up leaves nothing behind for the next" {
  tab = set_out()
  tab.press(answer_to_sign(tab))
  walk_until(tab, 3s)
  for key in ["up", "space", "n", "escape"] { tab.press(key) }
  tab.click("Give up and go home")
  expect not is_on_road(tab)
  tab.click(css(".shared"))
  expect tally(tab) == ["0", "0"] and tab.count(css(".watch")) == 0
  expect not tab.screen().contains("net") and look_at_watch(tab) == "0:00"
  tab.click("Satchel")
  expect tab.is_enabled("Net")
}
