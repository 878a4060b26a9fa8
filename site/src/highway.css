.highway {
  position: fixed;
  inset: 0;
  display: grid;
  grid-template: minmax(0, 1fr) auto / minmax(0, 1fr);
  -webkit-user-select: none;
  user-select: none;
  touch-action: manipulation;
  font-size: var(--overlay-size);
}

/* If the browser took a finger to scroll or zoom with, it would take every other finger too. */
.highway > :global(:not(dialog)) { touch-action: none; }

.highway > :global(.landscape) { grid-area: 1 / 1; }

.deed {
  grid-area: 1 / 1;
  place-self: end center;
  display: flex;
  align-items: end;
  gap: 0.4em;
  margin: 0.5em;
}

.take-back { flex: none; margin-bottom: 4px; padding: 0 0.75em; font-size: 0.95em; }

.narration {
  margin: 0;
  padding: 0.3em 0.9em;
  border-radius: 14px;
  background: var(--ink);
  color: var(--paper);
  text-align: center;
}

.narration:empty { padding: 0; }

.tally { position: absolute; top: 0.75em; left: 0.75em; display: flex; gap: 0.5em; margin: 0; }

.tally div {
  min-width: 4.5em;
  padding: 0.2em 0.6em;
  border: 3px solid var(--ink);
  border-radius: 14px;
  background: var(--paper);
  text-align: center;
  transition: background 0.3s;
}

.tally .hot { background: #f9b949; }
dt { color: var(--ink); font-size: 0.8em; }
dd { margin: 0; font-size: 1.5em; font-weight: bold; line-height: 1.1; }

.corner { position: absolute; top: 0.75em; right: 0.75em; display: flex; gap: 0.5em; }
.corner :global(button) { width: 2.75em; padding: 0; }

.watch {
  grid-area: 1 / 1;
  place-self: start center;
  display: flex;
  align-items: center;
  gap: 0.5em;
  margin: max(0.75em, 9vh) 0 0;
  padding: 0.2em 1.1em 0.2em 0.5em;
  border: 3px solid var(--ink);
  border-radius: 3em;
  background: var(--paper);
  font-weight: bold;
  font-variant-numeric: tabular-nums lining-nums;
  animation: spring-up 0.12s ease-out;
}

.watch span { font-size: 2.2em; }
.watch :global(svg) { width: 3.5em; }

.caption rect { fill: var(--ink); }
.caption.scolding rect { fill: #b8402a; }
.caption text { fill: var(--paper); font-size: 18px; font-weight: bold; text-anchor: middle; }
.caption path { stroke: #b8402a; stroke-width: 6; stroke-linecap: round; }

.signpost { animation: spring-up 0.16s ease-out; }
.to-left { --way: -1; }
.to-right { --way: 1; }
.sorted { animation: fly-off 0.3s ease-in forwards; }
.shaken { animation: shake 0.45s; }
.gone { animation: fade 0.4s forwards; }

.flourish { animation: flourish 1.1s ease-out forwards; }

@keyframes flourish {
  from { translate: -16px -40px; scale: 0.3; }
  30%, 70% { translate: -80px -110px; scale: 1.4; opacity: 1; }
  to { translate: -80px -140px; scale: 1.4; opacity: 0; }
}

@keyframes spring-up { from { scale: 0.8 0.2; } }
@keyframes fade { to { opacity: 0; } }
@keyframes shake { 20%, 60% { rotate: -7deg; } 40%, 80% { rotate: 7deg; } }

@keyframes fly-off {
  to { translate: calc(var(--way) * 110px) -30px; rotate: calc(var(--way) * 25deg); opacity: 0; }
}

/* A tall window has room to bring the sign down the road, clear of the scenery. */
@media (max-aspect-ratio: 2 / 3) {
  .highway :global(.world) { transform: translateY(-150px); }
  .watch { margin-top: 4.75em; }
  .foreground { transform: translateY(170px) scale(1.2); }
}

/* A narrow window has no room for the watch between Streak and Mute. */
@media (max-width: 520px) and (min-height: 441px) {
  .watch { margin-top: 4.75em; }
}

/* A phone has little sky, and the watch mustn't hang over the sign or a roof. */
@media (max-width: 360px), (max-height: 440px), (max-width: 520px) and (min-aspect-ratio: 2 / 3) {
  .watch span { font-size: 1.4em; }
  .watch :global(svg) { width: 2em; }
}

/* The line and its button stay below the sign and the creature, where a phone has little room. */
@media (max-width: 740px) {
  .deed:has(button) .narration { padding-inline: 0.7em; font-size: 0.85em; line-height: 1.2; }
  .take-back { width: 6.1em; padding: 0 0.35em; font-size: 0.85em; line-height: 1.15; }
}

/* A low window has the button out at the side, past the creature and the last screen's buttons. */
@media (max-height: 640px) {
  .deed:has(button) { width: min(48em, 100% - 1em); }
  .narration { flex: 1; }
}

@media (max-height: 440px) {
  .watch { margin-top: 0.5em; }
  .deed { margin: 0.2em; }
  .deed:has(button) { margin-bottom: 0.1em; }
  .take-back { min-height: min(2.75 * var(--overlay-size), 13vh); }
  .narration { padding-block: 0; }
}

.highway :global(.sails) { animation: turn 9s linear infinite; }

@keyframes turn { to { rotate: 360deg; } }

@media (prefers-reduced-motion: reduce) {
  .highway :global(.verge), .flourish { display: none; }
  .highway :global(.bobbing) { transform: none; }
  .highway :global(.sails), .signpost, .watch { animation: none; }
  .sorted, .gone { opacity: 0.3; }
}
