// The first screen.
import router
import ./art/faces { FaceArt }
import ./art/hero { Hero }
import ./art/landscape { Landscape, Passing, Roadside }
import ./challenge
import ./field_guide { FieldGuide, Village }
import ./game
import ./how_to { HowTo }
import ./past_journeys { PastJourneys, SaveFailure }
import ./renown { rank_of }
import ./route { Length, Route }
import ./saved_record
import ./scene { Creature, Place, Scene, stop_ms }
import ./words

const hen_at_well = Scene {
  place: Place { roof: :red, landmark: :well },
  creature: Creature { coat: :speckled, animal: :hen },
}

pub view Title() {
  <header class="cover">
    <Landscape walked_ms={0} progress={0.1}>
      <Passing part={0.85}><Roadside scene={hen_at_well} is_on_left={false}/></Passing>
      <Plea/>
      <g transform="translate(0 555) scale(1.2)"><Hero walked_ms={0}/></g>
    </Landscape>
    <hgroup>
      <h1>"While You’re Out, Hero"</h1>
      <p>"Everyone has one small errand for you. There is no quest log."</p>
    </hgroup>
  </header>
  <div class="sheet">
    <Roads/>
    <SaveFailure/>
    <HowTo/>
    <PastJourneys fewest={1}/>
    <section>
      <h2>"Beside the road"</h2>
      <p>"Any place can have any roof, and any creature any coat. Look-alikes don’t count."</p>
      <FieldGuide/>
    </section>
    <section>
      <h2>"The village"</h2>
      <p>"You carry something for each of them, whether or not they ask."</p>
      <Village/>
    </section>
  </div>
}

view Plea() {
  <g class="ink" transform="translate(-215 470)">
    <ellipse class="shade" cy="88" rx="56" ry="10"/>
    <path d="M-44 60l-8 26q52 12 104 0l-8-26z" fill="#5d4a6b"/>
    <FaceArt owner={:net}/>
    <path
      d="M-108-180h236q16 0 16 16v72q0 16-16 16h-96l-22 22l-2-22h-116q-16 0-16-16v-72q0-16 16-16z"
      fill="#fffcf3"
    />
    <text x="10" y="-136">"Grab my speckled hen"</text>
    <text x="10" y="-106">"at the next well, dear?"</text>
  </g>
}

view Roads() {
  live shared = Route.from_code(router.query("road") else "")
  live to_beat = challenge.read_beat(router.query("beat") else "")

  <section class="roads" aria-label="Choose a road">
    if @shared is some(route) {
      <button class="primary shared" on.click={game.set_out(route, friends_renown: @to_beat)}>
        <strong>"Walk the road you were sent"</strong>
        <small>"{route.title()} · {summary(route.length)}"</small>
        if saved_record.known.has(route) {
          <span class="mark">"Practice"</span>
        } else if @to_beat is some(to_beat) {
          <span class="mark">"{to_beat} renown to beat"</span>
        }
      </button>
    }
    for length in Length.all {
      <button
        class.primary={length == :stroll and @shared is none}
        on.click={game.set_out_on_new_road(length)}
      >
        <strong>"Walk {length.title}"</strong>
        <small>{summary(length)}</small>
        if saved_record.bests.get(length) is some(best) {
          <span class="mark">"Best: {best}, {rank_of(best, length).title}"</span>
        }
      </button>
    }
  </section>
}

fn summary(length: Length) -> Text {
  "{length.errand_count()} errands, {words.clock_time(length.stops * stop_ms)} on the road"
}
