import test_tabs { css, open_tab, role, wait }
import ./helpers/fake_speaker { FakeSpeaker }
import ./helpers/player { hear_out, use_item, walk_to_the_end, walk_until }
import ./helpers/readings { answer_to_sign, has_visitor, is_satchel_open, tally }
import ./speaker { Speaker }

with test_tabs

test "the game plays with its sound on" {
  set_time_limit(120s)
  tab = open_tab("/?road=stroll-9")
  tab.set_frame_rate(4)
  tab.click(css(".shared"))
  tab.press(answer_to_sign(tab))
  wait(4s)
  _ = hear_out(tab)
  use_item(tab, "Net")
  expect tally(tab) == ["1", "1"]
  expect tab.has_text(css(".narration"), "You take the net")
  expect tab.browser_messages() == []
}

test "the sound stays off on the next visit" {
  tab = open_tab("/?road=stroll-9")
  tab.click(css(".shared"))
  expect tab.attribute("Mute", "aria-pressed") == "false"
  tab.click("Mute")
  tab.reload()
  tab.click(css(".shared"))
  expect tab.attribute("Mute", "aria-pressed") == "true"
}

test "with no room to save, Mute works and leaves the road clear" with Speaker = FakeSpeaker {} {
  set_time_limit(120s)
  tab = open_tab("/?road=stroll-9")
  tab.set_frame_rate(4)
  tab.resize(320, 568)
  tab.set_storage_full(true)
  tab.click(css(".shared"))
  tab.click("Mute")
  wait(4s)
  expect has_visitor(tab) and not tab.screen().contains("saved")
  walk_until(tab, 24s)
  expect tab.attribute("Mute", "aria-pressed") == "true" and not tab.screen().contains("saved")
  tab.click("Satchel")
  expect is_satchel_open(tab)
  tab.click("Net")
  walk_to_the_end(tab)
  expect Speaker.notes == []
  expect tab.texts(role(:alert)) == ["Your journeys couldn’t be saved on this device."]
}

test "a Mute that couldn't be saved holds until a reload, and can be turned off again" {
  tab = open_tab("/?road=stroll-9")
  tab.set_storage_full(true)
  tab.click(css(".shared"))
  for is_on in ["true", "false", "true"] {
    tab.click("Mute")
    expect tab.attribute("Mute", "aria-pressed") == is_on
  }

  // Neither going away nor another tab's save brings the sound back.
  tab.hide()
  tab.store(:local, "record", `{"journeys":1}`)
  tab.show()
  tab.click("Give up and go home")
  tab.click(css(".shared"))
  expect tab.attribute("Mute", "aria-pressed") == "true"
  tab.reload()
  tab.click(css(".shared"))
  expect tab.attribute("Mute", "aria-pressed") == "false"
}
