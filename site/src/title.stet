// The first screen.
import ./art/hero { Hero }
import ./art/landscape { Landscape, Passing, Roadside }
import ./field_guide { FieldGuide, Village }
import ./scene { Creature, Place, Scene }

const hen_at_well = Scene {
  place: Place { roof: :red, landmark: :well },
  creature: Creature { coat: :speckled, animal: :hen },
}

pub view Title() {
  <header class="cover">
    <Landscape walked_ms={0} progress={0.1}>
      <Passing part={0.85}><Roadside scene={hen_at_well} is_on_left={false}/></Passing>
      <g transform="translate(0 570) scale(1.2)"><Hero walked_ms={0}/></g>
    </Landscape>
    <h1>"While You’re Out, Hero"</h1>
  </header>
  <div class="sheet">
    <section>
      <h2>"Beside the road"</h2>
      <p>"Any place can have any roof, and any creature any coat. Look-alikes don’t count."</p>
      <FieldGuide/>
    </section>
    <section>
      <h2>"The village"</h2>
      <p>"You carry something for each of them, whether or not they ask."</p>
      <Village/>
    </section>
  </div>
}
