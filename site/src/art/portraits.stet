// Small pictures that stand by themselves, outside the landscape.
import ../cue { Cue }
import ../errand { Item }
import ../scene { Creature, Place, Scene }
import ./creatures { CreatureArt }
import ./faces { FaceArt }
import ./items { ItemArt, SatchelArt }
import ./places { LandmarkArt, PlaceArt }
import ./watch { WatchArt }

const place_box = "-135 -252 270 270"

pub view PlacePortrait(place: Place) {
  <svg viewBox={place_box} aria-hidden="true"><PlaceArt place={place}/></svg>
}

pub view CreaturePortrait(creature: Creature) {
  <svg viewBox="-76 -138 152 152" aria-hidden="true"><CreatureArt creature={creature}/></svg>
}

pub view ScenePortrait(scene: Scene) {
  <svg class="snapshot" viewBox="-185 -262 320 320" role="img" aria-label={scene.words()}>
    <PlaceArt place={scene.place}/>
    <g transform="translate(-100 42)"><CreatureArt creature={scene.creature}/></g>
  </svg>
}

pub view ItemPortrait(item: Item) {
  <svg viewBox="-32 -32 64 64" aria-hidden="true"><ItemArt item={item}/></svg>
}

pub view SatchelPortrait() {
  <svg viewBox="-32 -32 64 64" aria-hidden="true"><SatchelArt/></svg>
}

pub view VillagerPortrait(owner: Item) {
  <svg class="face" viewBox="-60 -60 120 120" aria-hidden="true"><FaceArt owner={owner}/></svg>
}

pub view WatchPortrait(ms: Int = 7000) {
  <svg viewBox="-32 -32 64 64" aria-hidden="true"><WatchArt ms={ms}/></svg>
}

pub view CuePortrait(cue: Cue) {
  match cue {
    :place(place) => <PlacePortrait place={place}/>
    :creature(creature) => <CreaturePortrait creature={creature}/>
    :meeting(creature, landmark) => {
      <CreaturePortrait creature={creature}/>
      <svg viewBox={place_box} aria-hidden="true"><LandmarkArt landmark={landmark}/></svg>
    }
    :delay(_) => <WatchPortrait/>
  }
}
