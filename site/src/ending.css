/* It stops short of where the road's buttons were. */
.arrival {
  position: relative;
  height: clamp(11em, 100svh - var(--controls-room), 24em);
  border-bottom: 3px solid var(--ink);
  font-size: var(--overlay-size);
}

.arrival :global(.world) { transform: translateY(95px); }
hgroup { position: absolute; inset: 0.75em 1em auto; text-align: center; }
hgroup p { margin: 0; color: var(--ink); font-style: italic; }
h1 { margin: 0; outline: none; font-size: clamp(1.5em, 4.5vw, 2.6em); line-height: 1.1; }

hgroup .renown {
  width: fit-content;
  margin: 0.25em auto 0;
  padding: 0 0.75em;
  border-radius: 2em;
  background: var(--paper);
  font-size: clamp(1.15em, 2.6vw, 1.5em);
  font-style: normal;
  font-weight: bold;
}

.choices {
  position: absolute;
  inset: auto 0.5em 1em;
  display: flex;
  flex-wrap: wrap;
  justify-content: center;
  gap: 0.75em;
}

.standing { margin: -0.5rem 0 -1.5rem; font-size: 1.25rem; font-weight: bold; text-align: center; }
.standing p { margin: 0; }
.this-journey { display: grid; gap: 0.9rem; }
.figures { margin: 0; color: var(--faded-ink); text-align: center; }

.outcomes { display: flex; flex-wrap: wrap; gap: 0.5rem; margin: 0; }

.outcomes div {
  display: flex;
  flex: 1 1 6.5rem;
  flex-direction: column-reverse;
  justify-content: start;
  padding: 0.5rem;
  border-radius: 14px;
  background: var(--tone);
  color: var(--light-paper);
  text-align: center;
}

.outcomes .nil { background: var(--dark-paper); color: var(--faded-ink); }
dt { color: inherit; font-size: 1rem; }
dd { margin: 0; font-size: 1.9rem; font-weight: bold; line-height: 1.1; }

.dead > p { margin-bottom: 0; }
.dead ul { display: grid; gap: 0.75rem; margin: 0; padding: 0; list-style: none; }
.dead li { display: grid; grid-template-columns: 3.5rem 1fr; align-items: center; gap: 0.75rem; }
.dead li p { margin: 0; font-style: italic; }
.dead strong { color: var(--wrongly-done); font-size: 1.1rem; }

@media (max-width: 640px) {
  .choices button { padding-inline: 0.65em; font-size: 0.9em; }
}

/* A narrow window has no room beside “Take it back”, so the buttons stay above where that was too. */
@media (max-width: 540px) {
  .arrival { height: clamp(11em, 100svh - var(--offer-room), 24em); }
}

/* A phone that's held sideways has room for one line of verdict above the renown. */
@media (max-height: 440px) {
  h1 { font-size: clamp(1.1em, 3.5vw, 1.8em); }
}
