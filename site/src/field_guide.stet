// Names everything that stands beside the road, so that no errand is lost to a drawing.
import ./art/portraits { CreaturePortrait, ItemPortrait, PlacePortrait, VillagerPortrait }
import ./errand { Item }
import ./scene { Animal, Coat, Creature, Landmark, Place, Roof }
import ./villagers { owner_of }

pub view FieldGuide() {
  <ul class="field-guide" aria-label="Places and creatures">
    for i, landmark in Landmark.all key i {
      place = Place { landmark, roof: Roof.all[i % Roof.all.size] }
      <li><PlacePortrait place={place}/>{place.words()}</li>
    }
    for i, animal in Animal.all key i {
      creature = Creature { animal, coat: Coat.all[i % Coat.all.size] }
      <li><CreaturePortrait creature={creature}/>{creature.words()}</li>
    }
  </ul>
}

pub view Village() {
  <ul class="village" aria-label="Villagers">
    for item in Item.all {
      <li>
        <VillagerPortrait owner={item}/>
        <span class="belonging"><ItemPortrait item={item}/></span>
        {owner_of(item).name}
      </li>
    }
  </ul>
}
