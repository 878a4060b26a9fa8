// A pocket watch whose hand goes round once a minute. It fits a square of 64 around the origin.
pub view WatchArt(ms: Int) {
  <g class="ink thin" transform="translate(0 4)">
    <circle cy="-29" r="5" fill="none"/>
    <circle r="25" fill="#f0bd45"/>
    <circle r="19" fill="#fffaf0" stroke-width="1.5"/>
    <path class="fine" d="M0-18v3M18 0h-3M0 18v-3M-18 0h3"/>
    <path d="M0 3v-17" stroke="#b8402a" transform="rotate({ms / 1000 * 6})"/>
  </g>
}
