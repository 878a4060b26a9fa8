import json
import test_tabs { BrowserTab, css }
import ./helpers/player { good_walk, open_link, set_out, walk_using }
import ./helpers/readings { link_mark, practice, standing }
import ./helpers/samples { knowing_all_but }

with test_tabs

fn copied_query(tab: BrowserTab) -> Text {
  tab.click("Challenge a friend to this road")
  (_, some(rest)) = (tab.copied() else "").cut('?') else panic("the link has no query")
  "?{rest}"
}

test "after a first walk, the link carries the renown" {
  tab = set_out()
  if each(true, false) {
    walk_using(tab, good_walk)
    expect copied_query(tab) == "?road=stroll-9&beat=325"
  } else {
    walk_using(tab, [("Coin", 33s), ("Horn", 81s)])
    expect copied_query(tab) == "?road=stroll-9&beat=-125"
  }
}

test "a friend's first walk ends by saying who won" {
  (beat, ending) = each(
    (300, "You beat your friend by 25."),
    (325, "You tied with your friend."),
    (400, "Your friend wins by 75."),
  )
  tab = open_link("stroll-9&beat={beat}")
  expect link_mark(tab) == ["{beat} renown to beat"]
  tab.click(css(".shared"))
  walk_using(tab, good_walk)
  expect standing(tab) == ["A new best!", ending]
  expect copied_query(tab) == "?road=stroll-9&beat=325"
}

test "the next road says nothing of the friend" {
  set_time_limit(120s)
  tab = set_out("stroll-9&beat=-125")
  walk_using(tab, [])
  expect standing(tab) == ["A new best!", "You beat your friend by 150."]
  tab.click("Walk a new road")
  walk_using(tab, [])
  expect standing(tab) == ["Your best is 25."]
}

test "the friend's very road says nothing of them, if it's reached by another button" {
  tab = open_link("stroll-9&beat=300")
  tab.store(:local, "record", json.encode(knowing_all_but([9])))
  tab.click(css(".roads button:not(.shared)", showing: "Walk Market Lane"))
  walk_using(tab, [])
  expect tab.has_text(css("hgroup"), "no. 9") and standing(tab) == ["A new best!"]
}

test "a road that's known is offered as practice, with no friend and a plain link" {
  set_time_limit(120s)
  walk_using(set_out(), [])
  expect link_mark(open_link()) == ["Practice"]
  tab = open_link("stroll-9&beat=300")
  expect link_mark(tab) == ["Practice"]
  tab.click(css(".shared"))
  walk_using(tab, good_walk)
  expect standing(tab) == [practice] and copied_query(tab) == "?road=stroll-9"
}

test "a damaged beat is ignored, and the road is still offered" {
  tab = open_link("stroll-9&beat={each("abc", "3.5", "100000")}")
  expect tab.has_text(css(".shared"), "Market Lane no. 9") and link_mark(tab) == []
}

test "a beat is one to five digits, with or without a minus" {
  expect ["0", "-0", "00325", "99999", "-99999"].filter_map(read_beat) == [0, 0, 325, 99999, -99999]
  damaged = ["", "-", "--5", "+5", " 5", "5 ", "5-", "1e3", "1_0", "000001", "-100000", "٣"]
  expect damaged.filter_map(read_beat) == []
}

test "any renown of five digits reads back from its link" (route: Route, number: Int) {
  renown = number % 100_000
  (_, beat) = query(route, renown).cut_text("&beat=")
  expect read_beat(beat else "") == renown
}
