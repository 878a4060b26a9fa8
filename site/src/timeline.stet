// One errand's life, drawn along the length of the road.
import ./errand { Errand, Wish }
import ./journey { Journey }
import ./scene { stop_ms }
import ./words { clock_time }

pub view Timeline(journey: Journey, errand: Errand) {
  stops = journey.road.scenes.size

  <svg class="timeline" aria-hidden="true">
    <line class="road" x2="100%" y1="16" y2="16"/>
    if errand.twist_at() is some(stop) {
      <Carried from={errand.first.told_at} to={stop} stops={stops}/>
      <Chance wish={errand.first} stops={stops} is_dead={true}/>
      <svg x={along(stop, stops)} y="16"><Twist/></svg>
    }
    if not errand.is_canceled() {
      wish = errand.latest()
      <Carried from={wish.told_at} to={wish.chance.from} stops={stops}/>
      <Chance wish={wish} stops={stops} is_dead={false}/>
    }
    for stop in journey.road.decoy_stops(errand) {
      <svg x={along(2 * stop + 1, 2 * stops)} y="16"><Decoy/></svg>
    }
    if journey.used_at_ms.get(errand.item) is some(ms) {
      <svg class="used" x={along(ms, journey.total_ms())} y="16"><Pin/></svg>
    }
    <text y="38">"0:00"</text>
    <text x="100%" y="38" text-anchor="end">{clock_time(stops * stop_ms)}</text>
  </svg>
}

fn along(part: Int, whole: Int) -> Text { "{(100.0 * F64(part) / F64(whole)).to_fixed(1)}%" }

view Carried(from: Int, to: Int, stops: Int) {
  <line class="carried" x1={along(from, stops)} x2={along(to, stops)} y1="16" y2="16"/>
}

view Chance(wish: Wish, stops: Int, is_dead: Bool) {
  <rect
    class={if is_dead { "dead-chance" } else { "chance" }}
    x={along(wish.chance.from, stops)}
    width={along(wish.chance.to - wish.chance.from, stops)}
    y="8"
    height="16"
    rx="3"
  />
}

view Twist() { <path class="twist" d="M-5-8l10 16M5-8l-10 16"/> }
view Decoy() { <circle class="decoy" r="4"/> }
view Pin() { <path class="pin" d="M0 0l-7-15h14z"/> }

pub view Legend() {
  <ul class="legend">
    <Key label="on your mind"><line class="carried" x1="-9" x2="9"/></Key>
    <Key label="a look-alike"><Decoy/></Key>
    <Key label="its chance"><rect class="chance" x="-8" y="-8" width="16" height="16" rx="3"/></Key>
    <Key label="canceled or changed"><Twist/></Key>
    <Key label="its old chance">
      <rect class="dead-chance" x="-8" y="-8" width="16" height="16" rx="3"/>
    </Key>
    <Key label="you did it"><g transform="translate(0 7)"><Pin/></g></Key>
  </ul>
}

view Key(label: Str, children: view()) {
  <li><svg viewBox="-12 -12 24 24" aria-hidden="true">children()</svg>{label}</li>
}
