import ./helpers/samples { blow_horn, canceled_letter, changed_apple, grab_hen }

test "the watch shows whole seconds" {
  expect [0, 999, 9000, 59_999, 65_000].map(ms => clock_time(ms))
    == ["0:00", "0:00", "0:09", "0:59", "1:05"]
}

test "a request states every detail of its cue" {
  points = [grab_hen, canceled_letter, blow_horn, changed_apple].map(
    errand => speech(errand.item, :asked(errand.first)).point
  )
  expect points == [
    "Please take the net and grab the speckled hen at the next well.",
    "Please deliver the letter to the red-roofed mill.",
    "Please blow the horn in 15 seconds, at 0:24.",
    "Please feed the apple to the black goat.",
  ]
}

test "a villager who comes back gives the new wording, or none" {
  expect speech(:apple, :changed(changed_apple.latest())).point
    == "Instead, feed the apple to the white cat."
  expect speech(:letter, :canceled).point
    == "Never mind about the letter. Leave that errand undone."
}

test "every verb names its item" (item: Item) { expect verb_for(item).contains(item.name) }
