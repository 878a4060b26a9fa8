// What there is to see beside the road: one place and one creature at every stop.

// The road is a row of stops, and the hero passes each in the same time.
pub const stop_seconds = 3
pub const stop_ms = stop_seconds * 1000

pub type Landmark = well | mill | tower | cottage | barn | shrine
pub type Animal = hen | goat | cat | pig | rabbit | goose
pub type Coat = speckled | black | white

// Roofs differ in pattern as well as in color, so nobody has to tell them apart by hue.
pub table Roof | adjective: Str {
  red          | "red-roofed"
  striped      | "stripe-roofed"
  straw        | "straw-roofed"
}

pub data Place { roof: Roof, landmark: Landmark }
pub data Creature { coat: Coat, animal: Animal }
pub data Scene { place: Place, creature: Creature }

pub fn Place.words(self) -> Text { "{@roof.adjective} {@landmark.name}" }
pub fn Creature.words(self) -> Text { "{@coat.name} {@animal.name}" }
pub fn Scene.words(self) -> Text { "a {@creature.words()} at a {@place.words()}" }
