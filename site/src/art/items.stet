// The things in the satchel. Each is centered on the origin, and fits a square of 64.
import ../errand { Item }

const gold = "#f0bd45"
const green = "#5ba357"
const red = "#d8432f"
const white = "#fffaf0"
const wood = "#b07a4a"

pub view ItemArt(item: Item) {
  <g class="ink thin">
    match item {
      :apple => {
        <path d="M0-12q-24-12-24 12q2 28 24 24q22 4 24-24q0-24-24-12z" fill={red}/>
        <path d="M0-12q0-16 16-15q0 13-16 15l-4-12" fill={green}/>
      }
      :brush => {
        <path d="M-24 2l-2 20h52l-2-20z" fill="#f3dfae"/>
        <path d="M-15 4l-1 18M-5 4v18M5 4v18M15 4l1 18M-14-10q14-22 28 0" fill="none"/>
        <rect x="-28" y="-10" width="56" height="14" rx="7" fill={wood}/>
      }
      :coin => {
        <circle r="24" fill={gold}/>
        <path d="M-11 9l-2-17l8 7l5-11l5 11l8-7l-2 17z" fill="#fbe39a"/>
      }
      :egg => {
        <path d="M0-27q20 4 21 32a21 21 0 0 1-42 0q1-28 21-32z" fill="#bfe6dc"/>
        <path d="M-18 4l9-7l9 8l9-8l9 7" fill="none" stroke="#4f9b8c"/>
      }
      :flowers => {
        <path d="M0 28v-36M0 28l-15-28M0 28l15-28" fill="none" stroke="#3f7d3e"/>
        <Bloom x={-16} y={-2} color="#f08fb0"/>
        <Bloom x={16} y={-2} color="#a58be0"/>
        <Bloom x={0} y={-17} color={white}/>
      }
      :horn => {
        <path d="M-27-6q16 18 32-18l22 24q-34 36-56 0z" fill="#f3dfae"/>
        <ellipse rx="6" ry="17" transform="translate(16 -12) rotate(-42)" fill={wood}/>
        <path d="M-10 0l2 15M-2-7l8 20" fill="none" stroke="#b8661a"/>
      }
      :kite => {
        <path d="M-10 16q-2 14-18 10" fill="none"/>
        <path d="M20-28l6 26l-36 18l4-38z" fill={gold}/>
        <path d="M20-28l-10 16l16 10zM10-12l-20 28l4-38z" fill={red}/>
      }
      :letter => {
        <rect x="-27" y="-18" width="54" height="37" rx="3" fill={white}/>
        <path d="M-26-17l26 21l26-21" fill="none"/>
        <circle cy="4" r="6" fill={red}/>
      }
      :net => {
        <path d="M-26 27l22-24" stroke-width="6" stroke="#96603a"/>
        <circle cx="9" cy="-9" r="19" fill="#e4f1f4"/>
        <path class="fine" d="M0-25v32M9-28v38M18-25v32M-7-18h32M-10-9h38M-7 0h32"/>
      }
      :quill => {
        <path d="M-14 14q-2-38 40-42q0 38-40 42z" fill="#8fc3ec"/>
        <path d="M-25 27l38-42M4 8l-6-8M14-2l-7-6" fill="none"/>
      }
      :ribbon => {
        <path d="M-2-4l-16 30l10-2l4 4l4-24l4 24l4-4l10 2l-16-30z" fill="#d9578b"/>
        <path d="M0-6q-28-28-27 0q0 22 27 0q28-28 27 0q0 22-27 0z" fill="#f08fb0"/>
        <circle cy="-6" r="6" fill="#d9578b"/>
      }
      :tonic => {
        <path d="M-6-28h12v10h-12z" fill={wood}/>
        <path d="M-7-19h14v9a19 19 0 1 1-14 0z" fill="#e4f1f4"/>
        <path d="M-18 3h36a19 19 0 1 1-36 0z" fill="#9b6bd3"/>
      }
    }
  </g>
}

view Bloom(x: Int, y: Int, color: Literal) {
  <g transform="translate({x} {y})" stroke-width="2">
    <path d="M-5-5a5 5 0 1 1 10 0a5 5 0 1 1 0 10a5 5 0 1 1-10 0a5 5 0 1 1 0-10z" fill={color}/>
    <circle r="3" fill={gold}/>
  </g>
}

pub view SatchelArt() {
  <g class="ink">
    <path d="M-18-10q18-36 36 0" fill="none"/>
    <rect x="-27" y="-12" width="54" height="40" rx="10" fill="#cf9552"/>
    <path d="M-27-2q0-10 10-10h34q10 0 10 10q-27 24-54 0z" fill={wood}/>
    <circle cy="10" r="5" fill={gold}/>
  </g>
}
