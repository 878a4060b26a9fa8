// Fills a road with scenes: each errand's chance, decoys on the way to it, and bystanders.
import random { Rng }
import ./cue { Cue }
import ./errand { Errand, Span, Wish }
import ./scene { Animal, Coat, Creature, Landmark, Place, Roof, Scene }

const max_draws = 2000

pub fn paint(errands: [Errand], stops: Int, edit rng: Rng) -> List<Scene>? {
  wishes = errands.flat_map(errand => errand.wishes())
  decoys = try plant_decoys(wishes, edit rng)
  var scenes = List<Scene>()
  for stop in 0..stops {
    scenes.push(try draw_scene(wishes, stop, decoys.get(stop), scenes.last(), edit rng))
  }

  scenes
}

// Chooses a stop for a decoy between each wish and its chance. More turn up by themselves.
fn plant_decoys(wishes: [Wish], edit rng: Rng) -> Map<Int, Cue>? {
  var decoys = Map<Int, Cue>()
  for wish in wishes {
    if wish.cue is :delay(_) { continue }
    free = Span { from: wish.told_at + 1, to: wish.chance.from }.stops()
      .filter(stop => not decoys.has(stop) and not wishes.any(other => other.chance.has(stop)))
    decoys[try rng.choice(free)] = wish.cue
  }

  decoys
}

// Draws scenes at random until one suits the stop.
fn draw_scene(wishes: [Wish], stop: Int, decoy: Cue?, previous: Scene?, edit rng: Rng) -> Scene? {
  for _ in 0..max_draws {
    scene = try random_scene(edit rng)
    if decoy is some(cue) and not cue.is_decoy(scene) { continue }

    // A scene that repeated the last one would look as if the road had stood still.
    if scene == previous { continue }
    if wishes.all(wish => wish.allows(stop, scene)) { return scene }
  }

  none
}

fn random_scene(edit rng: Rng) -> Scene? {
  Scene {
    place: Place { roof: try rng.choice(Roof.all), landmark: try rng.choice(Landmark.all) },
    creature: Creature { coat: try rng.choice(Coat.all), animal: try rng.choice(Animal.all) },
  }
}
