.highway {
  position: fixed;
  inset: 0;
  display: grid;
  grid-template: minmax(0, 1fr) auto / minmax(0, 1fr);
  -webkit-user-select: none;
  user-select: none;
  touch-action: manipulation;
  font-size: var(--overlay-size);
}

/* If the browser took a finger to scroll or zoom with, it would take every other finger too. */
.highway > :global(:not(dialog)) { touch-action: none; }

.highway > :global(.landscape) { grid-area: 1 / 1; }

.tally { position: absolute; top: 0.75em; left: 0.75em; display: flex; gap: 0.5em; margin: 0; }

.tally div {
  min-width: 4.5em;
  padding: 0.2em 0.6em;
  border: 3px solid var(--ink);
  border-radius: 14px;
  background: var(--paper);
  text-align: center;
  transition: background 0.3s;
}

.tally .hot { background: #f9b949; }
dt { color: var(--ink); font-size: 0.8em; }
dd { margin: 0; font-size: 1.5em; font-weight: bold; line-height: 1.1; }

.corner { position: absolute; top: 0.75em; right: 0.75em; display: flex; gap: 0.5em; }
.corner :global(button) { width: 2.75em; padding: 0; }

.caption rect { fill: var(--ink); }
.caption.scolding rect { fill: var(--red); }
.caption text { fill: var(--paper); font-size: 18px; font-weight: bold; text-anchor: middle; }
.caption path { stroke: var(--red); stroke-width: 6; stroke-linecap: round; }

.signpost { animation: spring-up 0.16s ease-out; }
.to-left { --way: -1; }
.to-right { --way: 1; }
.sorted { animation: fly-off 0.3s ease-in forwards; }
.shaken { animation: shake 0.45s; }
.gone { animation: fade 0.4s forwards; }

.flourish { animation: flourish 1.1s ease-out forwards; }

@keyframes flourish {
  from { translate: -16px -40px; scale: 0.3; }
  30%, 70% { translate: -80px -110px; scale: 1.4; opacity: 1; }
  to { translate: -80px -140px; scale: 1.4; opacity: 0; }
}

@keyframes fade { to { opacity: 0; } }
@keyframes shake { 20%, 60% { rotate: -7deg; } 40%, 80% { rotate: 7deg; } }

@keyframes fly-off {
  to { translate: calc(var(--way) * 110px) -30px; rotate: calc(var(--way) * 25deg); opacity: 0; }
}

/* A tall window has room to bring the sign down the road, clear of the scenery. */
@media (max-aspect-ratio: 2 / 3) {
  .highway :global(.world) { transform: translateY(-150px); }
  .foreground { transform: translateY(170px) scale(1.2); }
}

.highway :global(.sails) { animation: turn 9s linear infinite; }

@keyframes turn { to { rotate: 360deg; } }

@media (prefers-reduced-motion: reduce) {
  .highway :global(.verge), .flourish { display: none; }
  .highway :global(.bobbing) { transform: none; }
  .highway :global(.sails), .signpost { animation: none; }
  .sorted, .gone { opacity: 0.3; }
}
