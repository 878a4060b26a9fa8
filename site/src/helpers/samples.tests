// Scenes, errands and records that are made by hand, for the tests of several files.
import ../errand { Errand, Item, Span, Wish }
import ../journey { Journey }
import ../record { Record }
import ../road { Road }
import ../route { Length, Route, road_count }
import ../scene { Animal, Coat, Creature, Landmark, Place, Roof, Scene }

pub const speckled_hen = Creature { coat: :speckled, animal: :hen }
pub const black_goat = Creature { coat: :black, animal: :goat }
pub const red_mill = Place { roof: :red, landmark: :mill }

pub fn scene_of(coat: Coat, animal: Animal, roof: Roof, landmark: Landmark) -> Scene {
  Scene { place: Place { roof, landmark }, creature: Creature { coat, animal } }
}

// Nobody in these samples asks for anything in this scene.
pub const plain_scene = scene_of(:white, :pig, :straw, :barn)

pub fn one_stop(stop: Int) -> Span { Span { from: stop, to: stop + 1 } }

pub const grab_hen = Errand {
  item: :net,
  first: Wish { told_at: 1, cue: :meeting(speckled_hen, :well), chance: one_stop(6) },
}

pub const canceled_letter = Errand {
  item: :letter,
  first: Wish { told_at: 2, cue: :place(red_mill), chance: one_stop(10) },
  twist: :canceled(7),
}

pub const blow_horn = Errand {
  item: :horn,
  first: Wish { told_at: 3, cue: :delay(5), chance: Span { from: 7, to: 9 } },
}

pub const changed_apple = Errand {
  item: :apple,
  first: Wish { told_at: 4, cue: :creature(black_goat), chance: one_stop(11) },
  twist: :changed(Wish {
    told_at: 9,
    cue: :creature(Creature { coat: :white, animal: :cat }),
    chance: one_stop(13),
  }),
}

pub const sample_errands: List<Errand> = [grab_hen, canceled_letter, blow_horn, changed_apple]

// Fifteen stops, with decoys for the hen at 4 and the letter at 5.
pub fn sample_scenes() -> List<Scene> {
  var scenes = List.filled(15, plain_scene)
  scenes[4] = scene_of(:speckled, :hen, :red, :tower)
  scenes[5] = scene_of(:white, :pig, :straw, :mill)
  scenes[6] = scene_of(:speckled, :hen, :straw, :well)
  scenes[10] = scene_of(:white, :pig, :red, :mill)
  scenes[11] = scene_of(:black, :goat, :straw, :barn)
  scenes[13] = scene_of(:white, :cat, :straw, :barn)
  scenes
}

pub fn sample_road() -> Road {
  Road.if_fair(sample_scenes(), sample_errands) else panic("the sample road is unfair")
}

// Walks until the clock says `ms`, and hears out every villager on the way.
pub fn walk_to(edit journey: Journey, ms: Int) {
  while journey.elapsed_ms < ms {
    journey.walk(min(700, ms - journey.elapsed_ms))
    journey.finish_listening()
  }
}

// Walks the whole sample road, and uses each item at its second.
pub fn sample_journey(uses: [(Item, Int)]) -> Journey {
  var journey = Journey(sample_road())
  for (item, second) in uses {
    walk_to(edit journey, second * 1000)
    _ = journey.use_item(item)
  }

  walk_to(edit journey, journey.total_ms())
  journey
}

// A record that knows every road of every length, apart from these on Market Lane.
pub fn knowing_all_but(numbers: [Int]) -> Record {
  var record = Record()
  for length in Length.all {
    for number in 1..=road_count {
      if length != :stroll or not numbers.has(number) {
        _ = record.begin_walk(Route { length, number })
      }
    }
  }

  record
}
