import ./helpers/samples {
  blow_horn, canceled_letter, changed_apple, grab_hen, plain_scene, scene_of,
}

test "the hen has to be speckled, a hen and at a well, under any roof" {
  expect grab_hen.outcome_if_run(6, scene_of(:speckled, :hen, :red, :well)) == :done
  expect grab_hen.outcome_if_run(6, scene_of(:speckled, :hen, :straw, :well)) == :done
  expect grab_hen.outcome_if_run(6, scene_of(:black, :hen, :red, :well)) == :mistimed
  expect grab_hen.outcome_if_run(6, scene_of(:speckled, :goose, :red, :well)) == :mistimed
  expect grab_hen.outcome_if_run(6, scene_of(:speckled, :hen, :red, :mill)) == :mistimed
  expect grab_hen.outcome_if_left() == :missed
}

test "a delay has one stop of leeway on each side" {
  outcomes = [6, 7, 8, 9].map(stop => blow_horn.outcome_if_run(stop, plain_scene))
  expect outcomes == [:mistimed, :done, :done, :mistimed]
}

test "a canceled errand is wrongly done anywhere, once the hero has been told" {
  expect canceled_letter.outcome_if_run(6, plain_scene) == :mistimed
  expect canceled_letter.outcome_if_run(7, plain_scene) == :wrongly_done
  expect canceled_letter.outcome_if_run(10, scene_of(:white, :pig, :red, :mill)) == :wrongly_done
  expect canceled_letter.outcome_if_left() == :rightly_dropped
}

test "a changed errand is done by its new wording, and wrongly done by its old one" {
  expect changed_apple.outcome_if_run(13, scene_of(:white, :cat, :red, :barn)) == :done
  expect changed_apple.outcome_if_run(11, scene_of(:black, :goat, :red, :barn)) == :wrongly_done
  expect changed_apple.outcome_if_run(12, plain_scene) == :mistimed
  expect changed_apple.outcome_if_left() == :missed
}

test "each way of remembering has four items" (way: Way) {
  expect Item.all.count(item => item.way == way) == 4
}
