// Steps for the tests of fingers and clicks, which run in Chromium.
import test_tabs { BrowserTab, css, open_blank_tab }
import ./player { walk_until }
import ./readings { answer_to_sign, road_renown }

pub const buttons = ["Left", "Right", "Watch", "Satchel", "Take it back", "Pause", "Mute"]

pub const scenery = css(".highway > .landscape")

pub fn set_out_by_touch(width: Int, height: Int) -> BrowserTab {
  tab = open_blank_tab()
  tab.add_touch_screen()
  tab.resize(width, height)
  tab.store(:local, "muted", "true")
  tab.set_frame_rate(4)
  tab.visit("/?road=stroll-9")
  tab.tap(css(".roads .shared"))
  tab
}

// Every button has something to do here, where the sign says right and the net is offered back.
pub fn set_out_to_offer() -> BrowserTab {
  tab = set_out_by_touch(390, 844)
  walk_until(tab, 3.75s)
  for key in ["space", "n"] { tab.press(key) }
  expect answer_to_sign(tab) == "right" and road_renown(tab) == "-1"
  tab
}

// Taps a point of the window, whatever is there. A dialog's backdrop counts as part of it.
pub fn tap_at(tab: BrowserTab, x: F64, y: F64, by_mouse: Bool = false) {
  top = css(if tab.count(css("dialog")) == 1 { "dialog" } else { "html" })
  box = tab.bounding_box(top)
  if by_mouse {
    tab.point_at(top, x - box.x, y - box.y)
    tab.pointer_down()
    tab.pointer_up()
  } else {
    tab.finger_down(top, x - box.x, y - box.y)
    tab.finger_up()
  }
}
