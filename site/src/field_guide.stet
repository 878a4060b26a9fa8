// Names everything that stands beside the road, so that no errand is lost to a drawing.
import ./art/portraits { CreaturePortrait, PlacePortrait }
import ./scene { Animal, Coat, Creature, Landmark, Place, Roof }

pub view FieldGuide() {
  <ul class="field-guide" aria-label="Places and creatures">
    for i, landmark in Landmark.all key i {
      place = Place { landmark, roof: Roof.all[i % Roof.all.size] }
      <li><PlacePortrait place={place}/>{place.words()}</li>
    }
    for i, animal in Animal.all key i {
      creature = Creature { animal, coat: Coat.all[i % Coat.all.size] }
      <li><CreaturePortrait creature={creature}/>{creature.words()}</li>
    }
  </ul>
}
