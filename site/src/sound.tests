import test_tabs { css, open_tab, wait }
import ./player { answer_to_sign, hear_out, use_item }

with test_tabs

test "the game plays with its sound on" {
  set_time_limit(120s)
  tab = open_tab("/?road=stroll-9")
  tab.set_frame_rate(4)
  tab.click(css(".shared"))
  tab.press(answer_to_sign(tab))
  wait(4s)
  _ = hear_out(tab)
  use_item(tab, "Net")
  expect tab.texts(css(".tally dd")) == ["1", "1"]
  expect tab.has_text(css(".narration"), "You take the net")
  expect tab.browser_messages() == []
}

test "the sound stays off on the next visit" {
  tab = open_tab("/?road=stroll-9")
  tab.click(css(".shared"))
  expect tab.attribute("Mute", "aria-pressed") == "false"
  tab.click("Mute")
  tab.reload()
  tab.click(css(".shared"))
  expect tab.attribute("Mute", "aria-pressed") == "true"
}
