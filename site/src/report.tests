import ./helpers/samples { canceled_letter, changed_apple, sample_journey }

fn share(done: Int, asked: Int) -> Recall { Recall { done, asked } }

test "a canceled errand is left out of the comparison, and a changed one is in it" {
  journey = sample_journey([(:net, 19), (:letter, 31), (:apple, 34)])
  expect recalls_of(journey)
    == Recalls { place: share(1, 1), creature: share(0, 1), time: share(0, 1) }
  expect errands_that_ended(journey, :wrongly_done) == [canceled_letter, changed_apple]
}

test "the best way has the largest share, and not the largest count" {
  expect Recalls { place: share(3, 9), creature: share(2, 3), time: share(0, 0) }.best_ways()
    == [:creature]
  expect Recalls { place: share(1, 2), creature: share(0, 2), time: share(2, 4) }.best_ways()
    == [:place, :time]
  expect Recalls {}.best_ways() == []
}
