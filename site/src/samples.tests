// Scenes and errands that are written by hand, for the tests of several files.
import ./errand { Errand, Span, Wish }
import ./scene { Animal, Coat, Creature, Landmark, Place, Roof, Scene }

pub const speckled_hen = Creature { coat: :speckled, animal: :hen }
pub const black_goat = Creature { coat: :black, animal: :goat }
pub const red_mill = Place { roof: :red, landmark: :mill }

pub fn scene_of(coat: Coat, animal: Animal, roof: Roof, landmark: Landmark) -> Scene {
  Scene { place: Place { roof, landmark }, creature: Creature { coat, animal } }
}

// Nobody in these samples asks for anything in this scene.
pub const plain_scene = scene_of(:white, :pig, :straw, :barn)

pub fn one_stop(stop: Int) -> Span { Span { from: stop, to: stop + 1 } }

pub const grab_hen = Errand {
  item: :net,
  first: Wish { told_at: 1, cue: :meeting(speckled_hen, :well), chance: one_stop(6) },
}

pub const canceled_letter = Errand {
  item: :letter,
  first: Wish { told_at: 2, cue: :place(red_mill), chance: one_stop(10) },
  twist: :canceled(7),
}

pub const blow_horn = Errand {
  item: :horn,
  first: Wish { told_at: 3, cue: :delay(5), chance: Span { from: 7, to: 9 } },
}

pub const changed_apple = Errand {
  item: :apple,
  first: Wish { told_at: 4, cue: :creature(black_goat), chance: one_stop(11) },
  twist: :changed(Wish {
    told_at: 9,
    cue: :creature(Creature { coat: :white, animal: :cat }),
    chance: one_stop(13),
  }),
}
