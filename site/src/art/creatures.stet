// The animals. Each stands on the origin and faces left, and is at most 140 wide and 130 tall.
import ../scene { Creature }

const orange = "#f29a2e"
const pink = "#f4a3a0"

pub view CreatureArt(creature: Creature) {
  <g class="ink coat-{creature.coat.name}">
    <ellipse class="shade" rx="54" ry="9"/>
    match creature.animal {
      :hen => <Hen/>
      :goat => <Goat/>
      :cat => <Cat/>
      :pig => <Pig/>
      :rabbit => <Rabbit/>
      :goose => <Goose/>
    }
  </g>
}

view Eye(x: Int, y: Int) {
  <circle cx={x} cy={y} r="5.5" fill="#ffffff" stroke-width="1.5"/>
  <circle cx={x - 1} cy={y} r="2.8" fill="#241a16" stroke="none"/>
}

view Hen() {
  <path d="M-8-20v20h-11M12-20v20h-11" fill="none" stroke="#b8661a" stroke-width="4"/>
  <path d="M-42-90q-8-16 5-15q3-15 13-4q14-6 9 16z" fill="#e23b2e"/>
  <path d="M-44-70q-9 16 1 17q9-2 6-16z" fill="#e23b2e"/>
  <path d="M-46-84l-15 8l16 6z" fill={orange}/>
  <path
    class="coat"
    d="M-46-80a18 18 0 0 1 36-2q4 22 26 18q12-4 14-26q12-2 14 8q14 0 12 14q8 6 0 16q-8 36-54 36q-50-2-44-50z"
  />
  <path class="coat" d="M-14-50q4 24 28 18q12-4 16-16"/>
  <Eye x={-32} y={-81}/>
}

view Goose() {
  <path d="M0-18v18h-16l12-7M20-18v18h-16l12-7" fill={orange} stroke="#b8661a" stroke-width="4"/>
  <path d="M-44-122l-24 11l24 6z" fill={orange}/>
  <path
    class="coat"
    d="M-46-114a15 15 0 0 1 30 0q0 18-6 38q-2 14 12 12q36-10 54 2l22-8q-2 54-60 54q-52 0-48-48q2-18 7-36q-11-4-11-14z"
  />
  <path class="coat" d="M-8-48q14 24 48 0"/>
  <Eye x={-32} y={-116}/>
}

view Goat() {
  <path class="coat" d="M-22-40v40h11l3-40zM30-40l2 40h11l2-44zM46-66l16-16l-4 24z"/>
  <path class="coat" d="M-44-84l22-10l10 22h44q22 2 22 22t-20 20h-48q-26-2-30-54z"/>
  <path d="M-42-104q2-28 30-24q-18 8-18 26z" fill="#ead9b0"/>
  <path d="M-60-74l2 22l12-22z" fill="#ead9b0"/>
  <path class="coat" d="M-68-80q6-26 28-27q18 2 17 18q-4 16-34 18q-12-1-11-9z"/>
  <path class="coat" d="M-28-100q18-4 24 8q-14 6-26 0"/>
  <Eye x={-46} y={-92}/>
}

view Cat() {
  <path class="coat" d="M24-2q42 0 36-44q-2-14 6-22q-4-10-14-4q-10 10-6 28q2 26-22 26z"/>
  <path class="coat" d="M-32 0q-6-36 6-62h30q34 22 28 62z"/>
  <path class="coat" d="M-44-84l-2-32l20 14q12-3 24 0l20-14l-2 32q4 30-30 30t-30-30z"/>
  <path class="fine" d="M-14-26V0M-38-72l-20-3M-38-66l-18 5M10-72l20-3M10-66l18 5"/>
  <path d="M-19-74h10l-5 6z" fill={pink} stroke-width="1.5"/>
  <Eye x={-26} y={-83}/>
  <Eye x={-2} y={-83}/>
}

view Pig() {
  <path d="M52-52q18 2 14-12q-8-6-8 4t14 4" fill="none"/>
  <path class="coat" d="M-30-24l2 24h14l3-24zM20-24l3 24h14l3-26z"/>
  <ellipse class="coat" cy="-48" rx="56" ry="35"/>
  <path class="coat" d="M-38-72l-2-24q20 2 24 22"/>
  <ellipse cx="-56" cy="-44" rx="12" ry="14" fill={pink}/>
  <path d="M-60-47v5M-53-47v5"/>
  <Eye x={-34} y={-56}/>
}

view Rabbit() {
  <circle class="coat" cx="44" cy="-18" r="12"/>
  <path class="coat" d="M-34-74q-18-46-2-52q14 6 14 50zM-22-74q2-50 20-48q8 12-8 52z"/>
  <path class="coat" d="M-30 0q-6-8 2-12q-6-20 2-36q24-22 50-8q24 18 14 56z"/>
  <path class="coat" d="M22-36q-22 2-16 26q-14 0-12 10h20"/>
  <ellipse class="coat" cx="-28" cy="-60" rx="25" ry="20"/>
  <circle cx="-52" cy="-58" r="4" fill={pink} stroke-width="1.5"/>
  <Eye x={-35} y={-64}/>
}
