// Where things fall in windows of different sizes. These run in Chromium, on a road of two stops.
import test_tabs { BoundingBox, css, wait }
import ./atlas { Atlas }
import ./errand { Errand, Wish }
import ./helpers/player { next_stop, set_out, use_item, walk_to_the_end }
import ./helpers/readings { is_satchel_open }
import ./helpers/samples { one_stop, plain_scene, scene_of }
import ./helpers/windows { any_overlap, is_in_dialog, windows, windows_and_slits }
import ./route { Route }
import ./scene { Scene }

with test_tabs
with Atlas = ShortAtlas {}

data ShortAtlas {}

// The tower is the tallest landmark. Only road no. 1 has an errand.
ShortAtlas is Atlas {
  fn look_up(self, route: Route) -> (List<Scene>, List<Errand>) {
    tower = scene_of(:white, :goose, :red, :tower)
    if route.number != 1 { return (List.filled(2, tower), []) }
    wish = Wish { told_at: 1, cue: :place(tower.place), chance: one_stop(1) }
    ([plain_scene, tower], [Errand { item: :letter, first: wish }])
  }
}

test "on a phone that's held sideways, a tap that was meant for the road doesn't leave the report" {
  set_time_limit(120s)
  tab = set_out()
  tab.resize(667, 375)
  tab.point_at("Left", 130.0, 30.0)
  walk_to_the_end(tab)
  tab.pointer_down()
  tab.pointer_up()
  expect tab.count(css(".this-journey")) == 1
}

test "in no window does a button that leaves the report come up where one of the road's was" {
  set_time_limit(120s)
  (width, height) = each(windows)
  tab = set_out()
  tab.resize(width, height)
  road_buttons = tab.bounding_boxes(css("button"))
  walk_to_the_end(tab)
  choices = tab.bounding_boxes(css(".choices button"))
  expect not any_overlap(choices, road_buttons)
  expect not any_overlap(choices, tab.bounding_boxes(css("h1, .renown")))
}

test "in no window does a button that leaves the report come up where “Take it back” was" {
  set_time_limit(120s)
  tab = set_out("stroll-1")
  _ = next_stop(tab)
  use_item(tab, "Letter")
  offers = windows.map(((width, height)) => {
    tab.resize(width, height)
    (width, height, tab.bounding_box("Take it back"))
  })

  walk_to_the_end(tab)
  unsafe = offers.filter(((width, height, offer)) => {
    tab.resize(width, height)
    any_overlap(tab.bounding_boxes(css(".choices button")), [offer])
  })

  expect unsafe == []
}

test "on a small phone that's held sideways, the watch doesn't hide a sign's miles" {
  set_time_limit(120s)
  tab = set_out()
  tab.resize(568, 320)
  tab.set_reduced_motion(true)
  tab.press("up")
  wait(500ms)
  miles = tab.bounding_boxes(css(".signpost text"))
  expect not any_overlap(tab.bounding_boxes(css(".watch")), miles)
}

test "in no window does anything cover the sign, the creature or the lower half of the roof" {
  set_time_limit(120s)

  // This road's first sign is a goblin's, which is the tallest.
  tab = set_out("trek-6")
  tab.set_reduced_motion(true)
  use_item(tab, "Flowers")
  wait(each(500ms, 2s))
  tab.press("up")
  covered = windows.filter(((width, height)) => {
    tab.resize(width, height)
    roof = tab.bounding_box(css(".roadside .roof"))
    eaves = BoundingBox { ..roof, y: roof.y + roof.height / 2.0, height: roof.height / 2.0 }
    needed = tab.bounding_boxes(css(".signpost, .roadside .coat")) + [eaves]
    any_overlap(tab.bounding_boxes(css(".highway > :not(.landscape)")), needed)
  })

  expect covered == []
}

test "in every window, the satchel opens showing where the hero is, however it's opened" {
  set_time_limit(120s)
  opener = each("Satchel", "Take it back", "space", "backspace")
  tab = set_out("stroll-1")
  _ = next_stop(tab)
  hidden = windows_and_slits.filter(((width, height)) => {
    tab.resize(width, height)
    if opener is "Take it back" | "backspace" {
      if not is_satchel_open(tab) { tab.press("space") }
      tab.press("l")
    } else if is_satchel_open(tab) {
      tab.press("escape")
    }

    if opener is "space" | "backspace" { tab.press(opener) } else { tab.press_in(opener, "enter") }
    expect tab.is_focused("Nothing, walk on")
    not is_in_dialog(tab, css(".here"))
  })

  expect hidden == []
}
