// How a villager says when an errand is to be run, and which scenes answer to that.
import ./scene { Creature, Landmark, Place, Scene }

// The three ways of remembering that the journey's end compares.
pub type Way = place | creature | time

// A meeting is "the speckled hen at the next well", and a delay is counted in stops.
pub type Cue = place(Place) | creature(Creature) | meeting(Creature, Landmark) | delay(Int)

// A meeting counts as a place, since it's the landmark that says when.
pub fn Cue.way(self) -> Way {
  match self {
    :place(_) | :meeting(_, _) => :place
    :creature(_) => :creature
    :delay(_) => :time
  }
}

// How many of the details that the villager stated are different in this scene.
pub spec fn wrong_details(cue: Cue, scene: Scene) -> Int {
  (here, met) = (scene.place, scene.creature)
  match cue {
    :place(asked) => differs(asked.roof != here.roof) + differs(asked.landmark != here.landmark)
    :creature(asked) => differs(asked.coat != met.coat) + differs(asked.animal != met.animal)
    :meeting(asked, landmark) => differs(asked.coat != met.coat)
      + differs(asked.animal != met.animal)
      + differs(landmark != here.landmark)
    :delay(_) => 0
  }
}

spec fn differs(is_different: Bool) -> Int {
  if is_different { 1 } else { 0 }
}

pub fn Cue.matches(self, scene: Scene) -> Bool {
  claim result == (self is not :delay(_) and wrong_details(self, scene) == 0)

  match self {
    :place(place) => scene.place == place
    :creature(creature) => scene.creature == creature
    :meeting(creature, landmark) => scene.creature == creature and scene.place.landmark == landmark
    :delay(_) => false
  }
}

// Whether the scene has what would catch the eye of someone who's looking out for this cue.
spec fn has_subject(cue: Cue, scene: Scene) -> Bool {
  match cue {
    :place(asked) => asked.landmark == scene.place.landmark
    :creature(asked) => asked.animal == scene.creature.animal
    :meeting(asked, _) => asked == scene.creature
    :delay(_) => false
  }
}

// A decoy is the right landmark under the wrong roof, the right animal in the wrong coat, or the
// right creature at the wrong landmark.
pub fn Cue.is_decoy(self, scene: Scene) -> Bool {
  claim result == (has_subject(self, scene) and wrong_details(self, scene) == 1)

  (here, met) = (scene.place, scene.creature)
  match self {
    :place(asked) => here.landmark == asked.landmark and here.roof != asked.roof
    :creature(asked) => met.animal == asked.animal and met.coat != asked.coat
    :meeting(asked, landmark) => met == asked and here.landmark != landmark
    :delay(_) => false
  }
}
