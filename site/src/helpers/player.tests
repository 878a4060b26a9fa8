// Steps that the page tests share. They go only by what a player can see.
import test_tabs { BrowserTab, css, open_tab, wait }
import ./readings { answer_to_sign, has_visitor, is_on_road, roadside, watch_time }

// Most tests walk Market Lane no. 9, and all tell the way along it by the watch.
//
//   item    asked at     then                   chance
//   net     0:03                                0:24 to 0:26
//   coin    0:12         canceled at 0:27       dead, 0:33 to 0:35
//   apple   0:24                                0:42 to 0:44
//   horn    0:36         changed at 0:51        1:03 to 1:08, and dead from 1:18 to 1:23
pub fn set_out(code: Str = "stroll-9") -> BrowserTab {
  tab = open_link(code)
  tab.click(css(".roads .shared"))
  tab
}

pub fn open_link(code: Str = "stroll-9") -> BrowserTab {
  tab = open_tab("/?road={code}")

  // Sound needs Chromium, where a whole journey takes a minute. sound.tests turns it on.
  tab.store(:local, "muted", "true")
  tab.set_frame_rate(4)
  tab
}

// When each live errand is done.
pub const good_walk = [("Net", 24s), ("Apple", 42s), ("Horn", 66s)]

pub fn give_up(tab: BrowserTab) {
  tab.click("Pause")
  tab.click("Give up and go home")
}

pub fn forget_journeys(tab: BrowserTab) {
  tab.click("Forget my journeys")
  tab.click("Forget")
}

// Returns what the villager asked.
pub fn hear_out(tab: BrowserTab) -> Text {
  point = tab.texts(css(".visitor .point"))[0]
  wait(1s)
  tab.click(css(".visitor button"))
  point
}

// Walks on to the start of the next stop, and returns what was asked there, if anything.
pub fn next_stop(tab: BrowserTab) -> Text? {
  here = roadside(tab)
  while is_on_road(tab) {
    if has_visitor(tab) { return hear_out(tab) }
    if roadside(tab) != here { break }
    wait(500ms)
  }

  none
}

// Walks until this villager stops the road, and hears out any others on the way.
pub fn walk_to_visitor(tab: BrowserTab, name: Str) {
  while tab.count(css(".visitor h2", text: name)) == 0 {
    expect is_on_road(tab)
    if has_visitor(tab) { _ = hear_out(tab) } else { wait(3s) }
  }
}

// Walks until the watch would say `time`, and hears out every villager up to then.
pub fn walk_until(tab: BrowserTab, time: Duration) {
  while has_visitor(tab) or watch_time(tab) < time {
    if has_visitor(tab) { _ = hear_out(tab) } else { wait(time - watch_time(tab)) }
  }

  expect watch_time(tab) == time
}

pub fn walk_to_the_end(tab: BrowserTab) {
  while is_on_road(tab) {
    if has_visitor(tab) { _ = hear_out(tab) } else { wait(3s) }
  }
}

// Waits for a sign that hasn't been answered, and hears out any villager meanwhile.
pub fn sort_sign(tab: BrowserTab, is_right: Bool = true) {
  while tab.count(css(".signpost:not(.sorted, .shaken, .gone)")) == 0 {
    if has_visitor(tab) { _ = hear_out(tab) } else { wait(250ms) }
  }

  tab.press(if (answer_to_sign(tab) == "left") == is_right { "left" } else { "right" })
}

// Keeps a key down for a second.
pub fn hold(tab: BrowserTab, key: Str) {
  tab.key_down(key)
  for _ in 0..4 {
    wait(250ms)
    tab.key_repeat(key)
  }

  tab.key_up(key)
}

// Takes out the watch, which costs renown, and returns the time that it shows.
pub fn look_at_watch(tab: BrowserTab) -> Text {
  tab.press("up")
  [time] = tab.texts(css(".watch")) else panic("the watch isn't out")
  time
}

pub fn use_item(tab: BrowserTab, label: Str) {
  tab.click("Satchel")
  tab.click(label)
}

pub fn use_at(tab: BrowserTab, label: Str, time: Duration) {
  walk_until(tab, time)
  use_item(tab, label)
}

// Walks a whole road, and uses each item at its time.
pub fn walk_using(tab: BrowserTab, uses: [(Str, Duration)]) {
  for (label, time) in uses { use_at(tab, label, time) }
  walk_to_the_end(tab)
}
