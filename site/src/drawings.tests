// Each drawing is known by a feature that no other has. The features were checked by eye.
import markup
import ./art/landscape { Roadside }
import ./art/portraits { CuePortrait, ScenePortrait }
import ./samples { scene_of }
import ./scene { Animal, Coat, Landmark, Roof }

const features = [
  ("well", "M-15-102h30l-4 26"),           // Its bucket.
  ("mill", "M0-42v-72h22v72z"),            // A sail.
  ("tower", "M-40-122l-14-14v-26"),        // Its parapet.
  ("cottage", "M38-140v-48h24v48z"),       // Its chimney.
  ("barn", "M-48 0v-74h96v74z"),           // Its wide doors.
  ("shrine", "M-26-68q10-10 9-30"),        // Its bell.
  ("hen", "M-42-90q-8-16 5-15"),           // Its comb.
  ("goat", "M-42-104q2-28 30-24"),         // Its horn.
  ("cat", "M-38-72l-20-3"),                // A whisker.
  ("pig", "M52-52q18 2 14-12"),            // Its curly tail.
  ("rabbit", "M-34-74q-18-46-2-52"),       // An ear.
  ("goose", "M-46-114a15 15 0 0 1 30 0"),  // Its long neck.
]

fn drawn(picture: Html) -> Text {
  features
    .filter(feature => picture.text().contains(feature.1))
    .map(feature => "{feature.0}")
    .join(" ")
}

test "every scene and request is drawn with the landmark and the animal that it names" {
  (landmark, animal) = (each(Landmark.all), each(Animal.all))
  scene = scene_of(each(Coat.all), animal, each(Roof.all), landmark)
  both = "{landmark.name} {animal.name}"
  for is_on_left in [false, true] { expect drawn(Roadside.html(scene, is_on_left)) == both }
  expect drawn(ScenePortrait.html(scene)) == both
  expect drawn(CuePortrait.html(:meeting(scene.creature, landmark))) == both
  expect drawn(CuePortrait.html(:place(scene.place))) == landmark.name
  expect drawn(CuePortrait.html(:creature(scene.creature))) == animal.name
}
