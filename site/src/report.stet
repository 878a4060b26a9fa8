// The figures at the journey's end.
import json { Json }
import ./cue { Way }
import ./errand { Errand, Outcome }
import ./journey { Journey }

pub fn errands_that_ended(journey: Journey, outcome: Outcome) -> List<Errand> {
  journey.road.errands().filter(errand => journey.outcome(errand) == outcome)
}

// How many live errands of one kind there were, and how many of them were done.
pub data Recall { done: Int = 0, asked: Int = 0 } where 0 <= done <= asked

pub data Recalls {
  place: Recall = Recall {},
  creature: Recall = Recall {},
  time: Recall = Recall {},
}

Recall is Json
Recalls is Json

pub fn Recalls.by(self, way: Way) -> Recall {
  match way {
    :place => @place
    :creature => @creature
    :time => @time
  }
}

pub fn Recalls.plus(self, other: Recalls) -> Recalls {
  claim every way: Way {
    result.by(way).done == @by(way).done + other.by(way).done
      and result.by(way).asked == @by(way).asked + other.by(way).asked
  }

  Recalls {
    place: @place.plus(other.place),
    creature: @creature.plus(other.creature),
    time: @time.plus(other.time),
  }
}

fn Recall.plus(self, other: Recall) -> Recall {
  Recall { done: @done + other.done, asked: @asked + other.asked }
}

pub fn recalls_of(journey: Journey) -> Recalls {
  claim every way: Way { result.by(way) == recall_of(journey, way) }

  Recalls {
    place: recall_of(journey, :place),
    creature: recall_of(journey, :creature),
    time: recall_of(journey, :time),
  }
}

fn recall_of(journey: Journey, way: Way) -> Recall {
  spec errands = journey.road.errands()
  claim result.done == errands.count(
    errand => errand.latest().cue.way() == way and journey.outcome(errand) == :done
  )

  // A canceled errand counts neither for nor against any way of remembering.
  claim result.asked
    == errands.count(errand => errand.latest().cue.way() == way and not errand.is_canceled())

  var done = 0, asked = 0
  for errand in journey.road.errands() {
    if errand.latest().cue.way() != way or errand.is_canceled() { continue }
    asked += 1
    if journey.outcome(errand) == :done { done += 1 }
  }

  Recall { done, asked }
}

// The ways with the largest share of their errands done. There are none if nothing was done.
pub fn Recalls.best_ways(self) -> List<Way> {
  claim every way: Way {
    result.has(way)
      == (@by(way).done > 0 and every other: Way {
        @by(way).done * @by(other).asked >= @by(other).done * @by(way).asked
      })
  }

  Way.all.filter(way => @by(way).done > 0 and not Way.all.any(other => @by(other).beats(@by(way))))
}

fn Recall.beats(self, other: Recall) -> Bool {
  i128(@done) * i128(other.asked) > i128(other.done) * i128(@asked)
}
