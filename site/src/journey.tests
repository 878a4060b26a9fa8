import ./helpers/samples {
  blow_horn, grab_hen, sample_errands, sample_journey, sample_road, walk_to,
}

fn outcomes(journey: Journey) -> List<Outcome> {
  sample_errands.map(errand => journey.outcome(errand))
}

test "the clock stands still while a villager talks" {
  var journey = Journey(sample_road())
  journey.walk(2900)
  journey.walk(500)
  expect journey.elapsed_ms == 3000 and journey.visit?.errand == grab_hen
  journey.walk(500)
  expect journey.elapsed_ms == 3000 and journey.use_item(:net) == :refused
  journey.finish_listening()
  journey.walk(500)
  expect journey.elapsed_ms == 3500 and journey.visit is none
}

test "every villager is heard once, whatever the frame rate" (steps: List<StepMs>) {
  var journey = Journey(sample_road()), heard = List<Int>()
  for step in steps + List.filled(30, stop_ms) {
    journey.walk(step)
    if journey.visit is not none { heard.push(journey.stop()) }
    journey.finish_listening()
  }

  expect journey.is_over() and heard == [1, 2, 3, 4, 7, 9]
}

test "an item that nobody has asked for yet is kept for later" {
  journey = sample_journey([(:horn, 8), (:kite, 9), (:horn, 24)])
  expect journey.stray_count == 2 and journey.outcome(blow_horn) == :done
}

test "an errand has one try" {
  var journey = Journey(sample_road())
  walk_to(edit journey, 13_000)
  expect journey.use_item(:net) == :used
  walk_to(edit journey, 19_000)
  expect journey.use_item(:net) == :refused
  expect journey.outcome(grab_hen) == :mistimed
}

test "an idle hero, a perfect one and a muddled one" {
  expect outcomes(sample_journey([])) == [:missed, :rightly_dropped, :missed, :missed]

  perfect = sample_journey([(:net, 18), (:horn, 21), (:apple, 41)])
  expect outcomes(perfect) == [:done, :rightly_dropped, :done, :done]

  muddled = sample_journey([(:net, 21), (:horn, 27), (:letter, 31), (:apple, 34)])
  expect outcomes(muddled) == [:mistimed, :wrongly_done, :mistimed, :wrongly_done]
}
