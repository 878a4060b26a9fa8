// The countryside, as it looks from behind the hero. The middle 700 by 600 always shows, and the
// sky and the ground run on past that to fill a window of any shape.
import math { pi }
import ../scene { Scene }
import ./creatures { CreatureArt }
import ./places { PlaceArt }

const horizon = 230.0

// How long a tree takes to come from the horizon and pass the hero.
const passing_ms = 9000
const tree_count = 14
const tuft_count = 18

// `progress` goes from 0 in the morning to 1 at the castle gate.
pub view Landscape(walked_ms: Int, progress: F64, children: view()) {
  <svg class="landscape" viewBox="-350 0 700 600">
    <g class="world">
      <g aria-hidden="true">
        <Sky progress={progress}/>
        <Hills/>
        <g transform="translate(0 {horizon + 2.0}) scale({0.4 + 0.6 * progress})"><Castle/></g>
        <Ground/>
        <g class="verge"><Verge walked_ms={walked_ms}/></g>
      </g>
      children()
    </g>
  </svg>
}

view Sky(progress: F64) {
  arc = pi * (0.22 + 0.74 * progress)

  <defs>
    <linearGradient id="day" gradientUnits="userSpaceOnUse" x2="0" y1="-120" y2={horizon}>
      <stop stop-color="#6fb9e8"/><stop offset="1" stop-color="#e2f4f4"/>
    </linearGradient>
    <linearGradient id="dusk" gradientUnits="userSpaceOnUse" x2="0" y1="-120" y2={horizon}>
      <stop stop-color="#b9a8e0"/><stop offset="1" stop-color="#ffc785"/>
    </linearGradient>
    <linearGradient id="grass" gradientUnits="userSpaceOnUse" x2="0" y2="470">
      <stop stop-color="#c5df92"/><stop offset="1" stop-color="#86bd5c"/>
    </linearGradient>
  </defs>
  <path d="M-3000-2000h6000v2240h-6000z" fill="url(#day)"/>
  <path d="M-3000-2000h6000v2240h-6000z" fill="url(#dusk)" opacity={progress * progress}/>
  <g transform="translate({-330.0 * arc.cos()} {190.0 - 150.0 * arc.sin()})" fill="#fff3b8">
    <circle r="48" opacity="0.35"/>
    <circle r="30"/>
  </g>
  for i, (x, y) in [(-640, 80), (-400, 40), (-130, -110), (190, 70), (260, -190), (500, 110)]
      key i {
    <path
      transform="translate({F64(x) - 120.0 * progress} {y})"
      d="M0 0a20 20 0 0 1 14-34a30 30 0 0 1 56-8a22 22 0 0 1 32 16a14 14 0 0 1 4 26z"
      fill="#ffffff"
      opacity="0.85"
    />
  }
}

view Hills() {
  for i in -2..2 {
    <g transform="translate({i * 1200} {horizon + 1.0})">
      <path d="M0 0v-24q130-90 290-30q150-80 330-10q160-70 310 0q150-30 270 40v24z" fill="#9cc3b6"/>
      <path d="M0 0q180-70 380-16q200-56 420-6q220-50 400 22z" fill="#8fbb7c"/>
    </g>
  }
}

view Castle() {
  <path d="M-62 0v-64h24v22h20v-50h36v50h20v-22h24v64z" fill="#e9e4f0"/>
  <path d="M-66-64l16-30l16 30zM34-64l16-30l16 30zM-23-92l23-40l23 40z" fill="#8b83b8"/>
  <path d="M-9 0v-16a9 9 0 0 1 18 0v16zM-3-62v-14h6v14z" fill="#6c6496"/>
}

view Ground() {
  <g transform="translate(0 {horizon})">
    <path d="M-3000 0h6000v2000h-6000z" fill="url(#grass)"/>
    <path d="M-6 0h12l820 2000h-1652z" fill="#d3b377"/>
    <path d="M-4 0h8l740 2000h-1488z" fill="#ecd6a0"/>
  </g>
}

// How large a thing looks when it's this far through its passing, and so how far out it's drawn.
fn nearness(walked_ms: Int, index: Int, count: Int) -> F64 {
  part = F64((walked_ms + index * passing_ms / count) % passing_ms) / F64(passing_ms)
  1.0 / (5.0 - 4.7 * part)
}

// Things fade in as they come over the horizon.
fn haze(size: F64) -> F64 { min(1.0, (size - 0.2) * 25.0) }

view Verge(walked_ms: Int) {
  for i in 0..tuft_count {
    size = nearness(walked_ms * 2, i, tuft_count)
    <g transform="translate(0 {horizon}) scale({size})" opacity={haze(size)}>
      <ellipse cx={i * 53 % 130 - 65} cy="240" rx="9" ry="3" fill="#d3b377"/>
      <g transform="translate({side_of(i) * (130 + i * 197 % 520)} 240)">
        <path d="M-7 0l-4-12M0 0v-16M7 0l5-11" stroke="#6ba64b" stroke-width="3" fill="none"/>
        <circle cy="-17" r="4" fill={if i % 3 == 0 { "#fff7d6" } else { "none" }}/>
      </g>
    </g>
  }

  // Trees are drawn from the farthest to the nearest, so each takes the place of the one before.
  spacing_ms = passing_ms / tree_count

  for i in 0..tree_count {
    size = nearness(walked_ms % spacing_ms, i, tree_count)
    tree = tree_count + walked_ms / spacing_ms - i
    <g transform="translate(0 {horizon}) scale({size})" opacity={haze(size)}>
      <Tree x={side_of(tree) * (620 + tree * 379 % 900)}/>
    </g>
  }
}

fn side_of(index: Int) -> Int {
  if index % 2 == 0 { 1 } else { -1 }
}

view Tree(x: Int) {
  <g transform="translate({x} 170)">
    <ellipse rx="60" ry="9" fill="#27401a" opacity="0.15"/>
    <path d="M-10 0l3-80h14l3 80z" fill="#8a6544"/>
    <path d="M-40-60a38 38 0 0 1-14-70a54 54 0 0 1 106-2a38 38 0 0 1-12 72z" fill="#5c9c58"/>
    <path d="M-40-128a42 42 0 0 1 52-42q-38 10-52 42z" fill="#84bb6b"/>
  </g>
}

// Every scene is staged in the same way, so nothing marks out the one that's wanted.
pub view Roadside(scene: Scene, is_on_left: Bool) {
  <g
    class="roadside"
    role="img"
    aria-label={scene.words()}
    transform="scale({if is_on_left { -1 } else { 1 }} 1)"
  >
    <g transform="translate(240 190)"><PlaceArt place={scene.place}/></g>
    <g transform="translate(200 305) scale(1.1)"><CreatureArt creature={scene.creature}/></g>
  </g>
}

// Brings what's in it nearer as `part` goes from 0 to 1, and fades it in and out at the ends.
pub view Passing(part: F64, children: view()) {
  size = 0.74 + 0.3 * part
  opacity = min(1.0, min(part, 1.0 - part) * 20.0)

  <g transform="translate(0 {horizon}) scale({size})" opacity={opacity}>children()</g>
}
