// Each drawing is known by a feature that no other has. The features were checked by eye.
import markup
import ./art/landscape { Roadside }
import ./art/patterns { Patterns }
import ./art/portraits { CuePortrait, ItemPortrait, ScenePortrait }
import ./errand { Item }
import ./helpers/samples { scene_of }
import ./scene { Animal, Coat, Landmark, Roof }

const features = [
  ("well", "M-15-102h30l-4 26"),           // Its bucket.
  ("mill", "M0-42v-72h22v72z"),            // A sail.
  ("tower", "M-40-122l-14-14v-26"),        // Its parapet.
  ("cottage", "M38-140v-48h24v48z"),       // Its chimney.
  ("barn", "M-48 0v-74h96v74z"),           // Its wide doors.
  ("shrine", "M-26-68q10-10 9-30"),        // Its bell.
  ("hen", "M-42-90q-8-16 5-15"),           // Its comb.
  ("goat", "M-42-104q2-28 30-24"),         // Its horn.
  ("cat", "M-38-72l-20-3"),                // A whisker.
  ("pig", "M52-52q18 2 14-12"),            // Its curly tail.
  ("rabbit", "M-34-74q-18-46-2-52"),       // An ear.
  ("goose", "M-46-114a15 15 0 0 1 30 0"),  // Its long neck.
]

fn drawn(picture: Html) -> Text {
  features
    .filter(feature => picture.text().contains(feature.1))
    .map(feature => "{feature.0}")
    .join(" ")
}

test "every scene and request is drawn with the landmark and the animal that it names" {
  (landmark, animal) = (each(Landmark.all), each(Animal.all))
  scene = scene_of(each(Coat.all), animal, each(Roof.all), landmark)
  both = "{landmark.name} {animal.name}"
  for is_on_left in [false, true] { expect drawn(Roadside.html(scene, is_on_left)) == both }
  expect drawn(ScenePortrait.html(scene)) == both
  expect drawn(CuePortrait.html(:meeting(scene.creature, landmark))) == both
  expect drawn(CuePortrait.html(:place(scene.place))) == landmark.name
  expect drawn(CuePortrait.html(:creature(scene.creature))) == animal.name
}

test "every scene has a roof and a coat, of the kinds that it names" {
  (coat, roof) = (each(Coat.all), each(Roof.all))
  scene = scene_of(coat, each(Animal.all), roof, each(Landmark.all))
  for picture in [Roadside.html(scene, false).text(), ScenePortrait.html(scene).text()] {
    expect Coat.all.filter(kind => picture.contains("coat-{kind.name}")) == [coat]
    expect Roof.all.filter(kind => picture.contains("roof-{kind.name}")) == [roof]
    expect picture.contains(`class="coat"`) and picture.contains(`class="roof"`)
  }
}

const style_sheet: [u8] = embed "../style.css"

// A test can't read a painted color, so this follows each class to its fill in the source.
test "each kind of roof and coat is filled with its own color" {
  expect style_sheet.contains(".coat-black .coat \{ fill: #38343f;")
  expect style_sheet.contains(".coat-white .coat \{ fill: #fffefa;")
  (class, part, color) = each(
    ("coat-speckled", ".coat", "#e9ae66"),
    ("roof-red", ".ink .roof", "#d8432f"),
    ("roof-striped", ".ink .roof", "#2d68c4"),
    ("roof-straw", ".ink .roof", "#f5cd54"),
  )
  expect style_sheet.contains(".{class} {part} \{ fill: url(#{class});")
  patterns = Patterns.html().text()
  expect patterns.split_text("<pattern")
    .list()
    .any(pattern => pattern.contains("id=\"{class}\"") and pattern.contains(color))
}

table feature_of(item: Item) -> Str {
  :apple   => "M0-12q0-16 16-15"       // Its leaf.
  :brush   => "M-15 4l-1 18M-5 4v18"   // Its bristles.
  :coin    => "M-11 9l-2-17l8 7l5-11"  // Its crown.
  :egg     => "M-18 4l9-7l9 8l9-8"     // Its zigzag.
  :flowers => "M0 28v-36M0 28l-15-28"  // Their stems.
  :horn    => "M-27-6q16 18 32-18"     // Its curve.
  :kite    => "M-10 16q-2 14-18 10"    // Its string.
  :letter  => "M-26-17l26 21l26-21"    // Its flap.
  :net     => "M0-25v32M9-28v38"       // Its mesh.
  :quill   => "M-14 14q-2-38 40-42"    // Its feather.
  :ribbon  => "M0-6q-28-28-27 0"       // Its bow.
  :tonic   => "M-6-28h12v10h-12z"      // Its cork.
}

test "every item is drawn as itself" {
  item = each(Item.all)
  picture = ItemPortrait.html(item).text()
  expect Item.all.filter(other => picture.contains(feature_of(other))) == [item]
}
