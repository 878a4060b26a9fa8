// The landmarks. Each stands on the origin, and is at most 220 wide and 250 tall.
import ../scene { Landmark, Place }

const plaster = "#fbeed3"
const stone = "#c3bcb0"
const timber = "#96603a"
const shadow = "#4a3a36"

pub view PlaceArt(place: Place) {
  <g class="roof-{place.roof.name}"><LandmarkArt landmark={place.landmark}/></g>
}

// By itself, a landmark has a blank roof, for a request that doesn't say which.
pub view LandmarkArt(landmark: Landmark) {
  <g class="ink">
    <ellipse class="shade" rx="112" ry="16"/>
    match landmark {
      :well => <Well/>
      :mill => <Mill/>
      :tower => <Tower/>
      :cottage => <Cottage/>
      :barn => <Barn/>
      :shrine => <Shrine/>
    }
  </g>
}

view Well() {
  <path d="M-58-60v-95h12v95zM46-60v-95h12v95zM-46-132h92v10h-92z" fill={timber}/>
  <path d="M58-127h16v20h14M0-122v20" fill="none"/>
  <ellipse cy="-62" rx="68" ry="13" fill="#35607a"/>
  <path d="M-15-102h30l-4 26h-22z" fill="#c58a4c"/>
  <path d="M-68-62q68 26 136 0v56q-68 24-136 0z" fill={stone}/>
  <path class="fine" d="M-68-36q68 26 136 0M-34-52v25M22-50v26M-8-23V5M44-28V1M-48-29V0"/>
  <path class="roof" d="M-92-148l42-62h100l42 62z"/>
}

view Mill() {
  <path d="M-62 0l20-140h84l20 140z" fill={plaster}/>
  <path d="M-16 0v-30a16 16 0 0 1 32 0v30z" fill={timber}/>
  <path class="roof" d="M-68-136q4-76 68-92q64 16 68 92z"/>
  <g transform="translate(0 -128)">
    <g class="sails">
      for quarter in 0..4 {
        <g transform="rotate({45 + quarter * 90})">
          <path d="M0-42v-72h22v72z" fill="#fffaf0"/>
          <path class="fine" d="M0-60h22M0-78h22M0-96h22"/>
          <path d="M0 0v-116" stroke-width="5"/>
        </g>
      }
    </g>
    <circle r="8" fill={timber}/>
  </g>
}

view Tower() {
  <path d="M-44 0l4-130h80l4 130z" fill={stone}/>
  <path d="M-40-122l-14-14v-26h108v26l-14 14z" fill="#d6d0c4"/>
  <path class="fine" d="M-40-100h20M16-70h24M-42-56h16M22-108h16M-30-152v10M0-152v10M30-152v10"/>
  <path d="M-17 0v-30a17 17 0 0 1 34 0v30z" fill={timber}/>
  <path d="M-7-76v-20a7 7 0 0 1 14 0v20z" fill={shadow}/>
  <path class="roof" d="M-70-160q50-34 70-88q20 54 70 88z"/>
}

view Cottage() {
  <path d="M38-140v-48h24v48z" fill={stone}/>
  <path d="M50-198q-12-10 0-20t2-22" fill="none" stroke="#ffffff" stroke-width="8" opacity="0.8"/>
  <path d="M-82 0v-88h164v88z" fill={plaster}/>
  <path d="M-17 0v-46a17 17 0 0 1 34 0v46z" fill="#4f8f68"/>
  <path d="M-66-62h32v30h-32zM34-62h32v30h-32z" fill="#bfe4f2"/>
  <path class="fine" d="M-50-62v30M-66-47h32M50-62v30M34-47h32"/>
  <path class="roof" d="M-104-80l36-84h136l36 84z"/>
}

view Barn() {
  <path d="M-90 0v-98l40-42h100l40 42v98z" fill="#b07a4a"/>
  <path class="fine" d="M-70-90V0M70-90V0"/>
  <path d="M-48 0v-74h96v74z" fill="#7c4c2c"/>
  <path d="M-44-4v-66h88v66zl44-66v66l-44-66M0-4l44-66M44-4l-44-66" fill="none" stroke={plaster}/>
  <path class="roof" d="M-108-82l24-72l84-40l84 40l24 72h-34l-22-28l-52-20l-52 20l-22 28z"/>
  <circle cy="-100" r="12" fill={shadow}/>
}

view Shrine() {
  <path d="M-80 0v-14h14v-14h132v14h14v14z" fill={stone}/>
  <path d="M-56-28v-108h16v108zM40-28v-108h16v108z" fill={plaster}/>
  <path d="M0-134v16" fill="none"/>
  <circle cy="-66" r="7" fill={shadow}/>
  <path d="M-26-68q10-10 9-30a17 20 0 0 1 34 0q-1 20 9 30z" fill="#e0a63c"/>
  <path class="roof" d="M-102-152q76-4 102-64q26 60 102 64q-10 24-36 24h-132q-26 0-36-24z"/>
  <circle cy="-222" r="8" fill="#e0a63c"/>
}
