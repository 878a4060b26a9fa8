// Nothing announces that the right place has arrived. Two roads have the same scenes, and the same
// villagers at the same stops. On one, every kind of chance and decoy goes by. On the other, the
// villagers ask for things that come later. Between visits, they have to look and sound the same.
import test_tabs { BrowserTab, css, wait }
import ./atlas { Atlas }
import ./cue { Cue }
import ./errand { Errand, Span, Wish }
import ./helpers/fake_speaker { FakeSpeaker }
import ./helpers/player { hear_out, next_stop, set_out, use_item }
import ./helpers/readings { answer_to_sign, has_visitor, road_renown, roadside }
import ./helpers/samples { one_stop, plain_scene, scene_of }
import ./planner
import ./route { Route }
import ./scene { Scene }
import ./speaker { Speaker }

with test_tabs
with Atlas = FakeAtlas {}
with Speaker = FakeSpeaker {}

shared type FakeAtlas { scenes: List<Scene> = [], errands: List<Errand> = [] }

FakeAtlas is Atlas {
  fn look_up(self, _route: Route) -> (List<Scene>, List<Errand>) { (@scenes, @errands) }
}

const scenes: List<Scene> = [
  plain_scene,
  plain_scene,
  scene_of(:speckled, :hen, :straw, :mill),  // A decoy for the net and the letter.
  scene_of(:white, :goat, :straw, :barn),    // A decoy for the apple.
  scene_of(:speckled, :hen, :straw, :well),
  scene_of(:white, :pig, :red, :mill),
  scene_of(:black, :goat, :straw, :barn),
  scene_of(:white, :cat, :straw, :barn),
  plain_scene,
  plain_scene,
  scene_of(:white, :pig, :red, :tower),
  // The tests turn back here, where the chances of the quiet road begin.
  scene_of(:black, :rabbit, :red, :shrine),
  scene_of(:white, :pig, :red, :cottage),
  scene_of(:black, :goose, :straw, :barn),
  scene_of(:white, :goose, :straw, :barn),
  plain_scene,
  plain_scene,
  scene_of(:white, :pig, :striped, :cottage),
]

// The stop at which each road's chances begin.
const busy = 4
const quiet = 11

// Errands whose seven stops of chances, live and dead, begin at `start`.
fn errands_due_from(start: Int) -> List<Errand> {
  meeting = Cue.meeting(scenes[start].creature, scenes[start].place.landmark)
  horn_chance = Span { from: start + 4, to: start + 6 }
  [
    Errand { item: :net, first: Wish { told_at: 1, cue: meeting, chance: one_stop(start) } },
    Errand { item: :letter, first: place_wish(2, start + 1) },
    Errand {
      item: :apple,
      first: creature_wish(3, start + 2),
      twist: :changed(creature_wish(5, start + 3)),
    },
    Errand { item: :horn, first: Wish { told_at: 6, cue: :delay(start - 1), chance: horn_chance } },
    Errand { item: :coin, first: place_wish(9, start + 6), twist: :canceled(10) },
  ]
}

fn place_wish(told_at: Int, stop: Int) -> Wish {
  Wish { told_at, cue: :place(scenes[stop].place), chance: one_stop(stop) }
}

fn creature_wish(told_at: Int, stop: Int) -> Wish {
  Wish { told_at, cue: :creature(scenes[stop].creature), chance: one_stop(stop) }
}

// A tab can't list an element's attributes, so these are asked for by name. Reading a `style`
// would need Chromium, which takes minutes, so `glimpse` expects that no element has one.
const attributes = """
  class id hidden title lang src href open disabled autofocus tabindex inert role aria-label
  aria-hidden aria-live aria-pressed aria-current aria-selected aria-disabled aria-description
  aria-describedby aria-labelledby aria-keyshortcuts viewBox transform d points x y x1 y1 x2 y2 cx
  cy r rx ry width height color fill fill-opacity stroke stroke-width stroke-opacity
  stroke-dasharray stroke-dashoffset opacity visibility display filter mask clip-path offset
  stop-color stop-opacity font-size font-weight
  """

// The attributes that an element has, and selectors for their values and for lacking the rest.
data Reading { names: List<Text>, values: Text, lacks: Text }

// Asking for every attribute is slow, so this keeps the last reading at each path, and first asks
// whether that's still true.
type Reader { last: Map<Text, Reading> = Map() }

fn Reader.attributes_at(edit self, tab: BrowserTab, path: Str) -> Text {
  all_names = attributes.words().list().map(name => "{name}")
  var asked = copy all_names
  if @last.get(path) is some(last) {
    if tab.count(css("{path}{last.values}{last.lacks}")) == 1 { return last.values }
    if tab.count(css("{path}{last.lacks}")) == 1 { asked = last.names }
  }

  var names = List<Text>(), values = ""
  for name in asked {
    value = tab.attribute(css(path), name) else continue
    names.push(name)
    values.add("[{name}=\"{value}\"]")
  }

  lacks = all_names.filter(name => not names.has(name)).map(name => ":not([{name}])").join("")
  @last[path] = Reading { names, values, lacks }
  values
}

// A line for each element from `path` down.
fn Reader.markup(edit self, tab: BrowserTab, path: Str) -> List<Text> {
  var lines: List<Text> = ["{path}{@attributes_at(tab, path)}"]
  for child in 1..=tab.count(css("{path} > *")) {
    lines.append(@markup(tab, "{path} > :nth-child({child})"))
  }

  lines
}

// This is cheap enough to take at every frame.
fn glimpse(tab: BrowserTab) -> Text {
  expect tab.count(css("[style]")) == 0
  elements = tab.count(css("*"))
  notes = Speaker.notes.map(note => "{note}").join(" ")
  "{tab.title()}, {elements} elements, notes {notes}\n{tab.screen()}"
}

// Walks until the quiet road's first chance, and calls `act` halfway through each stop.
fn observe(start: Int, act: fn(BrowserTab, Int) -> List<Text>) -> List<Text> {
  Atlas.scenes = scenes
  Atlas.errands = errands_due_from(start)
  Speaker.notes = []
  tab = set_out()
  tab.click("Mute")
  var seen = List<Text>()
  for stop in 0..quiet {
    if has_visitor(tab) { _ = hear_out(tab) }
    expect roadside(tab) == scenes[stop].words()
    here = side_of_scene(tab)
    var frame = 0
    while not has_visitor(tab) and side_of_scene(tab) == here {
      seen.push(glimpse(tab))
      if frame == 5 { seen.append(act(tab, stop)) }
      wait(250ms)
      frame += 1
    }
  }

  expect not Speaker.notes.is_empty()
  tab.close()
  seen
}

// Scenes stand left and right of the road in turn, so this changes at each stop.
fn side_of_scene(tab: BrowserTab) -> Text? { tab.attribute(css(".roadside"), "transform") }

fn expect_no_hint(act: fn(BrowserTab, Int) -> List<Text>) {
  with_chances = observe(busy, act)
  without = observe(quiet, act)
  for i, line in with_chances { expect line == without.get(i) }
  expect with_chances.size == without.size
}

test "the road is drawn and sounds the same, whether or not a chance or a decoy is going by" {
  set_time_limit(10m)
  var reader = Reader {}
  expect_no_hint((tab, stop) => {
    tab.press("up")
    seen = if stop >= 2 { reader.markup(tab, "main") } else { List<Text>() }
    tab.press(answer_to_sign(tab))
    seen
  })
}

test "the satchel and the pause give no hint" {
  set_time_limit(10m)
  var reader = Reader {}
  key = each("space", "escape")
  expect_no_hint((tab, _) => {
    tab.press(key)
    seen = reader.markup(tab, "dialog") + [glimpse(tab), tab.name_of(css(":focus"))]
    tab.press("escape")
    seen
  })
}

test "an errand that's done, or wrongly done, looks and sounds like one that's mistimed" {
  set_time_limit(10m)
  var reader = Reader {}
  uses = [(4, "Net"), (5, "Letter"), (6, "Apple"), (8, "Horn"), (10, "Coin")]
  expect_no_hint((tab, stop) => {
    (_, label) = uses.first_where(use => use.0 == stop) else return List<Text>()
    use_item(tab, label)
    reader.markup(tab, "main")
  })
}

test "at each frame of the net's chance, Market Lane no. 9 is drawn as it is with no errands" {
  set_time_limit(10m)
  road = planner.plan(Route { length: :stroll, number: 9 })
  Atlas.scenes = road.scenes
  var reader = Reader {}, walks = List<List<Text>>()
  for errands in [road.errands(), []] {
    Atlas.errands = errands
    tab = set_out()
    var seen = List<Text>(), frames = 0
    while frames < 12 {
      if has_visitor(tab) { _ = hear_out(tab) }
      if roadside(tab) == "a black goat at a red-roofed barn" {
        seen.append(reader.markup(tab, "main"))
        frames += 1
      }

      wait(250ms)
    }

    walks.push(seen)
    tab.close()
  }

  for i, line in walks[0] { expect line == walks[1].get(i) }
  expect walks[0].size == walks[1].size
}

// The tests above compare roads, so they'd miss a note of a request that each road shows alike.
test "no word around the landscape changes as villagers and chances go by" {
  road = planner.plan(Route { length: :stroll, number: 9 })
  (Atlas.scenes, Atlas.errands) = (road.scenes, road.errands())
  tab = set_out()
  var surroundings = Set<List<Text>>()
  for _ in 0..15 {
    // The signs that run out lower the renown. renown.tests follows it frame by frame.
    texts = tab.texts(css(".highway > :not(.landscape)"))
    surroundings.add(texts.map(text => text.replace("Renown {road_renown(tab)} ", "Renown ")))
    _ = next_stop(tab)
  }

  expect surroundings.size == 1
}
