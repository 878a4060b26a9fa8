// Small pictures that stand by themselves, outside the landscape.
import ../scene { Creature, Place }
import ./creatures { CreatureArt }
import ./places { PlaceArt }

pub view PlacePortrait(place: Place) {
  <svg viewBox="-135 -252 270 270" aria-hidden="true"><PlaceArt place={place}/></svg>
}

pub view CreaturePortrait(creature: Creature) {
  <svg viewBox="-76 -138 152 152" aria-hidden="true"><CreatureArt creature={creature}/></svg>
}
