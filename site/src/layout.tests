// Where things fall in windows of different sizes. These run in Chromium. The same with large text
// is checked by test/large_text.mjs.
import test_tabs { BoundingBox, BrowserTab, css, wait }
import ./atlas { Atlas }
import ./errand { Errand, Item, Wish }
import ./helpers/player {
  hear_out, next_stop, open_link, set_out, use_at, use_item, walk_to_the_end, walk_until,
  walk_using,
}
import ./helpers/readings { has_offer, is_satchel_open }
import ./helpers/samples { one_stop, plain_scene, scene_of }
import ./helpers/windows { any_overlap, is_in_dialog, is_in_window, windows, windows_and_slits }
import ./route { Route }
import ./scene { Scene }

with test_tabs

// Roads of two stops, which are quick to walk. The tower is the tallest landmark.
// Only road no. 1 has an errand.
data ShortAtlas {}

ShortAtlas is Atlas {
  fn look_up(self, route: Route) -> (List<Scene>, List<Errand>) {
    tower = scene_of(:white, :goose, :red, :tower)
    if route.number != 1 { return (List.filled(2, tower), []) }
    wish = Wish { told_at: 1, cue: :place(tower.place), chance: one_stop(1) }
    ([plain_scene, tower], [Errand { item: :letter, first: wish }])
  }
}

// --- The road ---

test "everything that's needed on the road fits a small phone, either way up" {
  set_time_limit(120s)
  (width, height) = each((340, 600), (700, 340))
  tab = set_out()
  tab.resize(width, height)
  expect is_in_window(tab, css(".highway button, .signpost"), width, height)
  wait(4s)
  expect is_in_window(tab, css(".visitor .point, .visitor button"), width, height)
  _ = hear_out(tab)
  tab.click("Satchel")
  expect is_in_window(tab, css(".satchel button"), width, height)
  tab.reload()
  expect not tab.overflows_horizontally(css("html"))
}

test "in no window does anything cover the sign, the creature or the lower half of the roof"
    with Atlas = ShortAtlas {} {
  set_time_limit(120s)

  // The first road begins with a goblin's sign, which is the tallest, and the second with miles.
  tab = set_out(each("trek-6", "stroll-9"))
  tab.set_reduced_motion(true)
  use_item(tab, "Flowers")
  wait(each(500ms, 2s))
  tab.press("up")
  covered = windows.filter(((width, height)) => {
    tab.resize(width, height)
    roof = tab.bounding_box(css(".roadside .roof"))
    eaves = BoundingBox { ..roof, y: roof.y + roof.height / 2.0, height: roof.height / 2.0 }
    needed = tab.bounding_boxes(css(".signpost, .roadside .coat")) + [eaves]
    any_overlap(tab.bounding_boxes(css(".highway > :not(.landscape)")), needed)
  })

  expect covered == []
}

// The windows in which the line or its button is cut off, or covers something that's needed.
fn crowded_windows(tab: BrowserTab) -> List<(Int, Int)> {
  expect has_offer(tab)
  windows.filter(((width, height)) => {
    tab.resize(width, height)
    needed = tab.bounding_boxes(css(".signpost, .caption, .roadside .coat, .controls"))
    any_overlap(tab.bounding_boxes(css(".deed > *")), needed)
      or not is_in_window(tab, css(".deed > *"), width, height)
      or tab.overflows_horizontally(css(".narration"))
      or tab.overflows_horizontally(css(".deed button"))
  })
}

test "in no window does the offer cover the sign, the creature or the road's buttons" {
  set_time_limit(120s)
  tab = set_out()
  tab.set_reduced_motion(true)
  use_at(tab, "Net", 24s)
  expect crowded_windows(tab) == []
}

test "the longest and the shortest line fit too, with the creature near on either side" {
  set_time_limit(120s)
  (code, time, label, line) = each(
    ("quest-168", 5.5s, "Letter", "You deliver the letter to the stripe-roofed cottage."),
    ("quest-1", 8.5s, "Kite", "You fly the kite."),
  )
  tab = set_out(code)
  tab.set_reduced_motion(true)
  use_at(tab, label, time)
  expect tab.is_visible(line)
  expect crowded_windows(tab) == []
}

// --- The dialogs ---

test "in every window, the satchel opens showing where the hero is, however it's opened"
    with Atlas = ShortAtlas {} {
  set_time_limit(120s)
  opener = each("Satchel", "Take it back", "space", "backspace")
  tab = set_out("stroll-1")
  _ = next_stop(tab)
  hidden = windows_and_slits.filter(((width, height)) => {
    tab.resize(width, height)
    if opener is "Take it back" | "backspace" {
      if not is_satchel_open(tab) { tab.press("space") }
      tab.press("l")
    } else if is_satchel_open(tab) {
      tab.press("escape")
    }

    if opener is "space" | "backspace" { tab.press(opener) } else { tab.press_in(opener, "enter") }
    expect tab.is_focused("Nothing, walk on")
    not is_in_dialog(tab, css(".here"))
  })

  expect hidden == []
}

test "in a low window, the satchel opens showing where the hero is, and scrolls to the rest" {
  set_time_limit(120s)
  tab = set_out()
  walk_until(tab, 24s)
  for (width, height) in [(320, 460), (568, 280), (426, 230)] {
    tab.resize(width, height)
    tab.click("Satchel")
    expect tab.texts(css(".here")) == ["You stop by a black goat at a red-roofed barn."]
    expect is_in_dialog(tab, css(".here"))
    var unseen = Item.all.map(item => "{item.label}") + ["Nothing, walk on"]
    for _ in 0..8 {
      unseen.retain(label => not is_in_dialog(tab, label))
      tab.scroll_by(css("dialog"), 0.0, 40.0)
    }

    expect unseen == []
    tab.press("space")
    expect not is_satchel_open(tab)
  }
}

test "in every window, a villager comes up showing what they ask" {
  set_time_limit(120s)
  (width, height) = each(windows_and_slits)
  tab = set_out()
  tab.resize(width, height)
  wait(3500ms)
  expect is_in_dialog(tab, css(".point"))
}

// --- The first and last screens ---

test "renown, the bill, the bests and a challenge fit every window, under the longest verdict" {
  set_time_limit(5m)
  tab = open_link("stroll-9&beat=-99999")
  tab.store(:local, "record", `{"bests":[["stroll",1000],["trek",-1000],["quest",1999]]}`)
  for (width, height) in windows {
    tab.resize(width, height)
    expect not tab.overflows_horizontally(css("html, .roads button, .prices li"))
  }

  tab.click(css(".shared"))
  for _ in 0..2 { use_item(tab, "Kite") }
  walk_using(tab, [("Net", 24s), ("Apple", 42s)])
  expect tab.texts(css("h1")) == ["You remember best by place and by creature"]
  for (width, height) in windows {
    tab.resize(width, height)

    // The table's box reaches into the sheet's margin on purpose, and mustn't have to scroll.
    expect not tab.overflows_horizontally(css("html, .standing, .bill div, .logbook figure"))
    expect not any_overlap(
      tab.bounding_boxes(css(".renown")),
      tab.bounding_boxes(css(".choices button")),
    )
  }
}

test "on a phone that's held sideways, a tap that was meant for the road doesn't leave the report"
    with Atlas = ShortAtlas {} {
  set_time_limit(120s)
  tab = set_out()
  tab.resize(667, 375)
  tab.point_at("Left", 130.0, 30.0)
  walk_to_the_end(tab)
  tab.pointer_down()
  tab.pointer_up()
  expect tab.count(css(".this-journey")) == 1
}

test "in no window does a button that leaves the report come up where one of the road's was"
    with Atlas = ShortAtlas {} {
  set_time_limit(120s)
  (width, height) = each(windows)
  tab = set_out()
  tab.resize(width, height)
  road_buttons = tab.bounding_boxes(css("button"))
  walk_to_the_end(tab)
  choices = tab.bounding_boxes(css(".choices button"))
  expect not any_overlap(choices, road_buttons)
  expect not any_overlap(choices, tab.bounding_boxes(css("h1, .renown")))
}

test "in no window does a button that leaves the report come up where “Take it back” was"
    with Atlas = ShortAtlas {} {
  set_time_limit(120s)
  tab = set_out("stroll-1")
  _ = next_stop(tab)
  use_item(tab, "Letter")
  offers = windows.map(((width, height)) => {
    tab.resize(width, height)
    (width, height, tab.bounding_box("Take it back"))
  })

  walk_to_the_end(tab)
  unsafe = offers.filter(((width, height, offer)) => {
    tab.resize(width, height)
    any_overlap(tab.bounding_boxes(css(".choices button")), [offer])
  })

  expect unsafe == []
}
