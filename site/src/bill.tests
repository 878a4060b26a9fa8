import test_tabs { css }
import ./helpers/player {
  good_walk, set_out, sort_sign, use_at, use_item, walk_to_the_end, walk_until, walk_using,
}
import ./helpers/readings { answer_to_sign, bill_rows, final_renown }

with test_tabs

test "a hero who only hears the villagers out is paid for the canceled errand" {
  tab = set_out()
  walk_using(tab, [])
  expect final_renown(tab) == "25 renown · Page"
  expect bill_rows(tab) == ["25 signs that ran out -25", "1 errand rightly dropped +50"]
}

test "the good walk makes a squire" {
  tab = set_out()
  walk_using(tab, good_walk)
  expect tab.texts(css("h1")) == ["You remembered every errand"]
  expect final_renown(tab) == "325 renown · Squire"
  expect bill_rows(tab)
    == ["25 signs that ran out -25", "3 errands done +300", "1 errand rightly dropped +50"]
}

test "dead errands cost renown, and missed ones aren't billed" {
  tab = set_out()
  walk_using(tab, [("Coin", 33s), ("Horn", 81s)])
  expect final_renown(tab) == "-125 renown · Page"
  expect bill_rows(tab) == ["25 signs that ran out -25", "2 errands wrongly done -100"]
}

test "every row can be on one bill, and a mistimed errand has none" {
  tab = set_out()
  tab.press("up")
  for _ in 0..2 { use_item(tab, "Kite") }
  sort_sign(tab, is_right: false)
  for _ in 0..11 { sort_sign(tab) }
  walk_using(tab, [("Net", 21s), ("Apple", 42s), ("Horn", 78s)])
  expect bill_rows(tab) == [
    "11 right signs +13",
    "1 wrong sign -3",
    "24 signs that ran out -24",
    "1 look at the watch -2",
    "2 satchels closed with nothing spent -10",
    "1 errand done +100",
    "1 errand rightly dropped +50",
    "1 errand wrongly done -50",
  ]
  expect final_renown(tab) == "74 renown · Page"
}

test "on the longer roads, signs run out sooner and more errands are canceled" {
  set_time_limit(120s)
  (code, renown, signs, errands) = each(
    ("trek-3", 50, "50 signs that ran out -50", "2 errands rightly dropped +100"),
    ("quest-5", 66, "84 signs that ran out -84", "3 errands rightly dropped +150"),
  )
  tab = set_out(code)
  walk_to_the_end(tab)
  expect final_renown(tab) == "{renown} renown · Page" and bill_rows(tab) == [signs, errands]
}

test "the good walk, with a right sign in every second, makes a hero" {
  set_time_limit(120s)
  tab = set_out()
  for second in 0..90 {
    for (label, time) in good_walk {
      if time == 1s * second { use_at(tab, label, time) }
    }

    walk_until(tab, 1s * second + 500ms)
    tab.press(answer_to_sign(tab))
  }

  walk_to_the_end(tab)
  expect final_renown(tab) == "521 renown · Hero"
  expect bill_rows(tab)
    == ["90 right signs +171", "3 errands done +300", "1 errand rightly dropped +50"]
}
