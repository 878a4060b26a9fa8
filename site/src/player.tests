// Steps that the page tests share. They go only by what a player can see.
import test_tabs { BrowserTab, css, open_blank_tab, open_tab, wait }

// Most tests walk Market Lane no. 9. Stops are three seconds long, and count from 0.
//
//   item    asked at   then               chance
//   net     1                             8
//   coin    4          canceled at 9      11, dead
//   apple   8                             14
//   horn    12         changed at 17      21 and 22, and the old one at 26 and 27
pub fn set_out(code: Str = "stroll-9") -> BrowserTab {
  tab = open_link(code)
  tab.click(css(".roads .shared"))
  tab
}

pub fn open_link(code: Str = "stroll-9") -> BrowserTab {
  tab = open_tab("/?road={code}")

  // Sound needs Chromium, where a whole journey takes a minute. sound.tests turns it on.
  tab.store(:local, "muted", "true")
  tab.set_frame_rate(4)
  tab
}

pub fn set_out_by_touch(width: Int, height: Int) -> BrowserTab {
  tab = open_blank_tab()
  tab.add_touch_screen()
  tab.resize(width, height)
  tab.store(:local, "muted", "true")
  tab.set_frame_rate(4)
  tab.visit("/?road=stroll-9")
  tab.tap(css(".roads .shared"))
  tab
}

// The stop at which each live errand is done.
pub const good_walk = [(8, "Net"), (14, "Apple"), (22, "Horn")]

pub fn is_on_road(tab: BrowserTab) -> Bool { tab.count(css(".highway")) == 1 }
pub fn has_visitor(tab: BrowserTab) -> Bool { tab.count(css(".visitor")) == 1 }
pub fn is_satchel_open(tab: BrowserTab) -> Bool { tab.count(css(".satchel")) == 1 }

pub fn roadside(tab: BrowserTab) -> Text {
  tab.attribute(css(".highway .roadside"), "aria-label") else panic("the scene has no name")
}

pub fn is_in_window(tab: BrowserTab, target: Str, width: Int, height: Int) -> Bool {
  tab.bounding_boxes(target).all(
    box => box.x >= 0.0
      and box.x + box.width <= F64(width)
      and box.y >= 0.0
      and box.y + box.height <= F64(height)
  )
}

// Whether all of the target is inside the dialog's frame, and so isn't scrolled out of view.
pub fn is_in_dialog(tab: BrowserTab, target: Str) -> Bool {
  (frame, box) = (tab.bounding_box(css("dialog")), tab.bounding_box(target))
  frame.y <= box.y and box.y + box.height <= frame.y + frame.height
}

pub fn road_renown(tab: BrowserTab) -> Text { tab.texts(css(".tally dd"))[0] }

// The renown and the streak.
pub fn tally(tab: BrowserTab) -> List<Text> { tab.texts(css(".tally dd")) }

pub fn final_renown(tab: BrowserTab) -> Text { tab.texts(css(".arrival .renown"))[0] }

pub fn bill_rows(tab: BrowserTab) -> List<Text> { tab.texts(css(".bill tbody tr")) }

// What the last screen says of practice, the best and the friend.
pub fn standing(tab: BrowserTab) -> List<Text> { tab.texts(css(".standing p")) }

pub const practice = "You’d walked this road before, so this was practice."

pub fn give_up(tab: BrowserTab) {
  tab.click("Pause")
  tab.click("Give up and go home")
}

pub fn forget(tab: BrowserTab) {
  tab.click("Forget my journeys")
  tab.click("Forget")
}

// Returns what the villager asked.
pub fn hear_out(tab: BrowserTab) -> Text {
  point = tab.texts(css(".visitor .point"))[0]
  wait(1s)
  tab.click(css(".visitor button"))
  point
}

// Walks on to the start of the next stop, and returns what was asked there, if anything.
pub fn next_stop(tab: BrowserTab) -> Text? {
  here = roadside(tab)
  while is_on_road(tab) {
    if has_visitor(tab) { return hear_out(tab) }
    if roadside(tab) != here { break }
    wait(500ms)
  }

  none
}

pub fn pass_stops(tab: BrowserTab, count: Int) {
  for _ in 0..count { _ = next_stop(tab) }
}

// Walks until this villager stops the road, and hears out any others on the way.
pub fn walk_to_visitor(tab: BrowserTab, name: Str) {
  while tab.count(css(".visitor h2", text: name)) == 0 {
    expect is_on_road(tab)
    if has_visitor(tab) { _ = hear_out(tab) } else { wait(3s) }
  }
}

pub fn walk_to_the_end(tab: BrowserTab) {
  while is_on_road(tab) {
    if has_visitor(tab) { _ = hear_out(tab) } else { wait(3s) }
  }
}

// Works out which key the sign calls for, from its words.
pub fn answer_to_sign(tab: BrowserTab) -> Text {
  sign = tab.attribute(css(".signpost [role=img]"), "aria-label") else panic("the sign has no name")
  is_left = match sign.words().list() {
    ["Left", left, _, _, right, _] => (left.to_int() else 0) < (right.to_int() else 0)
    ["A", "sign", "says", side] => side == "left"
    ["A", "goblin", "says", side] => side == "right"
    else => panic("what does “{sign}” mean?")
  }

  if is_left { "left" } else { "right" }
}

// Waits for a sign that hasn't been answered, and hears out any villager meanwhile.
pub fn sort_sign(tab: BrowserTab, is_right: Bool = true) {
  while tab.count(css(".signpost:not(.sorted, .shaken, .gone)")) == 0 {
    if has_visitor(tab) { _ = hear_out(tab) } else { wait(250ms) }
  }

  tab.press(if (answer_to_sign(tab) == "left") == is_right { "left" } else { "right" })
}

// Keeps a key down for a second.
pub fn hold(tab: BrowserTab, key: Str) {
  tab.key_down(key)
  for _ in 0..4 {
    wait(250ms)
    tab.key_repeat(key)
  }

  tab.key_up(key)
}

pub fn use_item(tab: BrowserTab, label: Str) {
  tab.click("Satchel")
  tab.click(label)
}

// Walks a whole road, and uses each item at the start of its stop.
pub fn walk_using(tab: BrowserTab, uses: [(Int, Str)]) {
  var stop = 0
  for (at, label) in uses {
    pass_stops(tab, at - stop)
    stop = at
    use_item(tab, label)
  }

  walk_to_the_end(tab)
}

// A look at the watch would cost renown, so this goes by the dusk, which deepens with each step.
pub fn watch_ms(tab: BrowserTab) -> Int {
  opacity = tab.attribute(css("[fill='url(#dusk)']"), "opacity") else panic("there's no dusk")
  progress = (opacity.to_float() else panic("the dusk isn't a number")).sqrt()
  (90_000.0 * progress).round().to_int_clamped(0, 90_000)
}

// Walks until the watch would say `time`, and hears out every villager up to then.
pub fn walk_until(tab: BrowserTab, time: Duration) {
  while has_visitor(tab) or watch_ms(tab) < time.ms() {
    if has_visitor(tab) { _ = hear_out(tab) } else { wait(250ms) }
  }

  expect watch_ms(tab) == time.ms()
}

pub fn use_at(tab: BrowserTab, label: Str, time: Duration) {
  walk_until(tab, time)
  use_item(tab, label)
}

pub fn has_offer(tab: BrowserTab) -> Bool { tab.is_visible("Take it back") }

// Taps a point of the window, whatever is there. A dialog's backdrop counts as part of it.
pub fn tap_at(tab: BrowserTab, x: F64, y: F64, by_mouse: Bool = false) {
  top = css(if tab.count(css("dialog")) == 1 { "dialog" } else { "html" })
  box = tab.bounding_box(top)
  if by_mouse {
    tab.point_at(top, x - box.x, y - box.y)
    tab.pointer_down()
    tab.pointer_up()
  } else {
    tab.finger_down(top, x - box.x, y - box.y)
    tab.finger_up()
  }
}
