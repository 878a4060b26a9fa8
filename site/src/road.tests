import ./helpers/samples {
  blow_horn, canceled_letter, changed_apple, grab_hen, plain_scene, sample_errands, sample_road,
  sample_scenes, scene_of,
}

fn is_refused_with(stop: Int, scene: Scene) -> Bool {
  var scenes = sample_scenes()
  scenes[stop] = scene
  Road.if_fair(scenes, sample_errands) is none
}

fn is_refused_beside(errand: Errand) -> Bool {
  Road.if_fair(sample_scenes(), sample_errands + [errand]) is none
}

fn timed(told_at: Int, due_at: Int) -> Errand {
  chance = Span { from: due_at - 1, to: due_at + 1 }
  Errand { item: :kite, first: Wish { told_at, cue: :delay(due_at - told_at), chance } }
}

test "a road with no chance, or with a second one, is refused" {
  expect is_refused_with(6, plain_scene)
  expect is_refused_with(14, scene_of(:speckled, :hen, :red, :well))
  expect is_refused_with(14, scene_of(:white, :cat, :red, :well))
  expect not is_refused_with(14, scene_of(:black, :hen, :red, :well))
}

test "no other well may come before the next well" {
  expect is_refused_with(2, scene_of(:white, :pig, :red, :well))
  expect not is_refused_with(0, scene_of(:white, :pig, :red, :well))
}

test "chances may not overlap, or run off the end" {
  errands: List<Errand> = [grab_hen, blow_horn]
  expect Road.if_fair(sample_scenes(), errands + [timed(5, 9)]) is none
  expect Road.if_fair(sample_scenes(), errands + [timed(5, 10)]) is not none
  expect Road.if_fair(sample_scenes(), errands + [timed(5, 14)]) is not none
  expect Road.if_fair(sample_scenes(), errands + [timed(5, 15)]) is none

  // These overlap the chances of a canceled errand and of a changed one.
  expect is_refused_beside(timed(5, 10))
  expect is_refused_beside(timed(5, 13))
}

test "an errand can't be canceled after its chance has begun" {
  expect Road.if_fair(sample_scenes(), [Errand { ..canceled_letter, twist: :canceled(11) }]) is none
}

test "each villager waits at their own stop" {
  road = sample_road()
  expect road.visit_at(0) is none
  expect road.visit_at(1) == Visit { errand: grab_hen, news: :asked }
  expect road.visit_at(7) == Visit { errand: canceled_letter, news: :canceled }
  expect road.visit_at(9) == Visit { errand: changed_apple, news: :changed }
}

test "the decoys on the way to a chance are found" {
  road = sample_road()
  expect sample_errands.map(errand => road.decoy_stops(errand)) == [[4], [5], [], []]
}

test "a changed errand's decoys go by the wording that had been heard by then" {
  var scenes = sample_scenes()
  for stop in [3, 7, 12] { scenes[stop] = scene_of(:white, :goat, :straw, :barn) }
  for stop in [8, 9, 14] { scenes[stop] = scene_of(:black, :cat, :straw, :barn) }
  road = Road.if_fair(scenes, sample_errands) else panic("the road is unfair")
  expect road.decoy_stops(changed_apple) == [7, 9]
}
