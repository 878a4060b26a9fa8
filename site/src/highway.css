.highway {
  position: fixed;
  inset: 0;
  display: grid;
  grid-template: minmax(0, 1fr) auto / minmax(0, 1fr);
  -webkit-user-select: none;
  user-select: none;
  touch-action: manipulation;
}

/* If the browser took a finger to scroll or zoom with, it would take every other finger too. */
.highway > :global(:not(dialog)) { touch-action: none; }

.highway > :global(.landscape) { grid-area: 1 / 1; }

.deed {
  grid-area: 1 / 1;
  place-self: end center;
  display: flex;
  align-items: end;
  gap: 0.4rem;
  margin: 0.5rem;
}

.deed button { flex: none; margin-bottom: 4px; padding: 0 0.7rem; font-size: 0.95rem; }

.narration {
  margin: 0;
  padding: 0.3rem 0.9rem;
  border-radius: 14px;
  background: var(--ink);
  color: var(--paper);
  text-align: center;
}

.narration:empty { padding: 0; }

.tally { position: absolute; top: 0.75rem; left: 0.75rem; display: flex; gap: 0.5rem; margin: 0; }

.tally div {
  min-width: 4.5rem;
  padding: 0.2rem 0.6rem;
  border: 3px solid var(--ink);
  border-radius: 14px;
  background: var(--paper);
  text-align: center;
  transition: background 0.3s;
}

.tally .hot { background: #f9b949; }
dt { color: var(--ink); font-size: 0.8rem; }
dd { margin: 0; font-size: 1.5rem; font-weight: bold; line-height: 1.1; }

.corner { position: absolute; top: 0.75rem; right: 0.75rem; display: flex; gap: 0.5rem; }
.corner :global(button) { width: 2.9rem; padding: 0; }

.watch {
  grid-area: 1 / 1;
  place-self: start center;
  display: flex;
  align-items: center;
  gap: 0.5rem;
  margin: max(0.75rem, 9vh) 0 0;
  padding: 0.2rem 1.1rem 0.2rem 0.5rem;
  border: 3px solid var(--ink);
  border-radius: 3rem;
  background: var(--paper);
  font-size: 2.2rem;
  font-weight: bold;
  font-variant-numeric: tabular-nums lining-nums;
  animation: spring-up 0.12s ease-out;
}

.watch :global(svg) { width: 3.5rem; }

.caption rect { fill: var(--ink); }
.caption.scolding rect { fill: #b8402a; }
.caption text { fill: var(--paper); font-size: 18px; font-weight: bold; text-anchor: middle; }
.caption path { stroke: #b8402a; stroke-width: 6; stroke-linecap: round; }

.signpost { animation: spring-up 0.16s ease-out; }
.to-left { --way: -1; }
.to-right { --way: 1; }
.sorted { animation: fly-off 0.3s ease-in forwards; }
.shaken { animation: shake 0.45s; }
.gone { animation: fade 0.4s forwards; }

.flourish { animation: flourish 1.1s ease-out forwards; }

@keyframes flourish {
  from { translate: -16px -40px; scale: 0.3; }
  30%, 70% { translate: -80px -110px; scale: 1.4; opacity: 1; }
  to { translate: -80px -140px; scale: 1.4; opacity: 0; }
}

@keyframes spring-up { from { scale: 0.8 0.2; } }
@keyframes fade { to { opacity: 0; } }
@keyframes shake { 20%, 60% { rotate: -7deg; } 40%, 80% { rotate: 7deg; } }

@keyframes fly-off {
  to { translate: calc(var(--way) * 110px) -30px; rotate: calc(var(--way) * 25deg); opacity: 0; }
}

/* A tall window has room to bring the sign down the road, clear of the scenery. */
@media (max-aspect-ratio: 2 / 3) {
  .highway :global(.world) { transform: translateY(-150px); }
  .watch { margin-top: 4.75rem; }
  .foreground { transform: translateY(170px) scale(1.2); }
}

/* A phone has little sky, and the watch mustn't hang over the sign or a roof. */
@media (max-width: 360px), (max-height: 440px) {
  .watch { font-size: 1.4rem; }
  .watch :global(svg) { width: 2rem; }
}

/* The line and its button stay below the sign and the creature, where a phone has little room. */
@media (max-width: 740px) {
  .deed:has(button) .narration { padding-inline: 0.6rem; font-size: 0.85rem; line-height: 1.2; }
  .deed button { width: 5.2rem; padding: 0 0.3rem; font-size: 0.85rem; line-height: 1.15; white-space: normal; }
}

/* A low window has the button out at the side, past the creature and the last screen's buttons. */
@media (max-height: 640px) {
  .deed:has(button) { width: min(48rem, 100% - 1rem); }
  .narration { flex: 1; }
}

@media (max-height: 440px) {
  .watch { margin-top: 0.5rem; }
  .deed { margin: 0.2rem; }
  .deed:has(button) { margin-bottom: 0.1rem; }
  .deed button { min-height: min(2.75rem, 13vh); }
  .narration { padding-block: 0; }
}

.highway :global(.sails) { animation: turn 9s linear infinite; }

@keyframes turn { to { rotate: 360deg; } }

@media (prefers-reduced-motion: reduce) {
  .highway :global(.verge), .flourish { display: none; }
  .highway :global(.bobbing) { transform: none; }
  .highway :global(.sails), .signpost, .watch { animation: none; }
  .sorted, .gone { opacity: 0.3; }
}
