// Whole games, played by a hero with a perfect memory who goes only by the words on the page.
import test_tabs { BrowserTab, css }
import ./errand { Item }
import ./helpers/player { look_at_watch, next_stop, set_out, use_item, walk_until }
import ./helpers/readings { bill_rows, is_on_road, outcome_counts, roadside }

with test_tabs

// Keeps the latest request about each item, by the item's label.
fn take_note(edit notes: Map<Text, Text>, request: Str) {
  item = Item.all.first_where(item => request.contains(item.name)) else panic("no item is named")
  if request.starts_with("Never mind") {
    _ = notes.swap_remove(item.label)
  } else {
    notes[item.label] = request
  }
}

fn is_due(request: Str, scene: Str, time: Str) -> Bool {
  (creature, some(place)) = scene[2..].cut_text(" at a ") else panic("the scene has no place")
  (_, some(landmark)) = place.cut(' ') else panic("the place has no roof")

  // "The next well" is taken at its word, whatever creature is there.
  request.ends_with("the next {landmark}.")
    or request.ends_with("the {place}.")
    or request.ends_with("the {creature}.")
    or request.ends_with("at {time}.")
}

fn play_perfectly(tab: BrowserTab) {
  var notes = Map<Text, Text>()
  while is_on_road(tab) {
    (scene, time) = (roadside(tab), look_at_watch(tab))
    due = notes.keys().filter(label => is_due(notes[label], scene, time))
    expect due.size <= 1
    for label in due {
      use_item(tab, label)
      _ = notes.swap_remove(label)
    }

    if next_stop(tab) is some(request) { take_note(edit notes, request) }
  }

  expect notes.is_empty()
}

test "doing just what the villagers say gets every errand right" {
  set_time_limit(120s)
  (code, done, dropped) =
    each(("stroll-9", "3", "1"), ("trek-500", "6", "2"), ("quest-999", "9", "3"))
  tab = set_out(code)
  play_perfectly(tab)
  expect tab.texts(css("h1")) == ["You remembered every errand"]
  expect outcome_counts(tab) == [done, "0", "0", dropped, "0"]
}

test "a hero who uses each item at once finds that every villager who comes back is too late" {
  set_time_limit(120s)
  tab = set_out("quest-999")
  var asked = 0, too_late = 0
  while is_on_road(tab) {
    said = next_stop(tab) else continue
    if said.starts_with("Oh, hero!") {
      too_late += 1
      continue
    }

    item = Item.all.first_where(item => said.contains(item.name)) else panic("no item is named")
    use_item(tab, item.label)
    asked += 1
  }

  expect asked == 12 and too_late == 6
  expect outcome_counts(tab) == ["0", "0", "12", "0", "0"]
  for ending in ["too late to change it.", "too late to cancel it."] {
    expect tab.texts(css(".account")).count(account => account.ends_with(ending)) == 3
  }
}

test "random clicks and keys never break the page" {
  set_time_limit(120s)
  tab = set_out("trek-1")
  walk_until(tab, 9s)
  tab.run_random_steps(80)
}

test "a hero who spends and takes back every item at every stop loses just five each time" {
  set_time_limit(5m)
  tab = set_out("quest-999")
  var asked = List<Text>(), slips = 0
  while is_on_road(tab) {
    if not asked.is_empty() {
      tab.click("Satchel")
      for label in asked {
        tab.press_in(label, "enter")
        tab.press("backspace")
      }

      tab.click("Nothing, walk on")
      slips += asked.size + 1
    }

    said = next_stop(tab) else continue
    item = Item.all.first_where(item => said.contains(item.name)) else panic("no item is named")
    if not asked.has(item.label) { asked.push(item.label) }
  }

  expect asked.size == 12 and outcome_counts(tab) == ["0", "9", "0", "3", "0"]
  expect bill_rows(tab)[1..]
    == ["{slips} satchels closed with nothing spent {-5 * slips}", "3 errands rightly dropped +150"]
}
