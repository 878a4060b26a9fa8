@import "stet/look";

/* The build works out a palette from this, so it can't be var(--red). Keep the two the same. */
@palette { color: #b8402a; gray: warm }

:root {
  --background: var(--paper);
  --foreground: var(--ink);
  --ink: #3a2a22;
  --faded-ink: #6f5a4a;
  --light-paper: #fffcf3;
  --paper: #fdf5e1;
  --dark-paper: #f3e4c2;
  --meadow: #cfe5a4;
  --red: #b8402a;
  --done: #3a7d44;
  --wrongly-done: var(--red);
  --font-sans: "Iowan Old Style", "Palatino Linotype", Palatino, Georgia, "DejaVu Serif", serif;
  --font-heading: var(--font-sans);
  --font-size: 1rem;
  --radius: 12px;

  /* A landscape doesn't grow with the browser's text, so what's laid over one is measured in ems of
     this size, which grows only where the window has room. */
  --overlay-size: min(1rem, max(16px, 2.5vmin));

  /* How far up from the window's bottom the road's buttons may reach, and "Take it back" above
     them, in those ems. The last screen has its buttons higher, so that a late tap misses them. */
  --controls-room: 7em;
  --offer-room: 10em;
}

body, main { background: var(--paper); color: var(--ink); }

/* Every drawing shares this pen. A roof or a coat takes its fill from the drawing that it's in. */
.ink { stroke: var(--ink); stroke-width: 3; stroke-linejoin: round; stroke-linecap: round; }
.ink.thin { stroke-width: 2.5; }
.ink .fine { fill: none; stroke-width: 2; opacity: 0.55; }
.ink .shade { fill: #27401a; stroke: none; opacity: 0.2; }
.ink .roof { fill: #e9ecdf; stroke-dasharray: 6 8; }
[class^="roof-"] .ink .roof { stroke-dasharray: none; }
.roof-red .ink .roof { fill: url(#roof-red); }
.roof-striped .ink .roof { fill: url(#roof-striped); }
.roof-straw .ink .roof { fill: url(#roof-straw); }
.coat-speckled .coat { fill: url(#coat-speckled); }
.coat-black .coat { fill: #38343f; stroke: #141118; }
.coat-white .coat { fill: #fffefa; }

/* A browser ignores the patterns of an svg that has `display: none`. */
.patterns { position: absolute; width: 0; height: 0; }

.landscape { display: block; width: 100%; height: 100%; }

.sheet {
  display: grid;
  grid-template-columns: minmax(0, 1fr);
  gap: 2.5rem;
  max-width: 62rem;
  margin: 0 auto;
  padding: 1.5rem 1rem 4rem;
}

.sheet h2 { margin: 0 0 0.5rem; font-size: 1.45rem; }
.sheet h2 + p { margin: 0 0 1rem; color: var(--faded-ink); }

.face { display: block; border: 3px solid var(--ink); border-radius: 50%; background: #d9edf2; }

button {
  height: auto;
  min-height: 2.75rem;
  padding: 0.5rem 1.1rem;
  border: 3px solid var(--ink);
  border-radius: 14px;
  background: var(--light-paper);
  box-shadow: 0 4px 0 var(--ink);
  color: var(--ink);
  font-size: 1.05rem;
  font-weight: bold;
  white-space: normal;
  cursor: pointer;
}

/* These are on the road, or over the last screen's landscape. */
:where(.corner, .deed, .controls, .choices) button {
  min-height: calc(2.75 * var(--overlay-size));
  padding: 0.48em 1.05em;
  font-size: 1.05em;
}

button:hover { background: #fff0c4; }
button:active { translate: 0 3px; box-shadow: 0 1px 0 var(--ink); }
button:focus-visible { outline: 3px solid #2d68c4; outline-offset: 3px; }
button.primary { background: var(--red); color: #fffaf0; }
button.primary:hover { background: #a13522; }

button.quiet {
  margin-top: 0.5rem;
  padding: 0;
  border: 0;
  background: none;
  box-shadow: none;
  color: var(--faded-ink);
  font-size: 0.9rem;
  font-weight: normal;
  text-decoration: underline;
}

dialog.parchment {
  display: grid;
  grid-template-columns: minmax(0, 1fr);
  gap: 0.9rem;
  max-width: none;
  padding: 1.1rem min(1.25rem, 5.2vw) 1.4rem;
  border: 3px solid var(--ink);
  border-radius: 20px;
  background: var(--paper);
  color: var(--ink);
  font-size: 1rem;
}

dialog.pause { width: min(24rem, 100vw - 1.5rem); }
dialog.parchment > * { margin: 0; }
dialog.parchment::backdrop { background: #3a2a2233; backdrop-filter: none; }

@media (max-height: 640px) {
  dialog.parchment {
    gap: 0.5rem;
    max-height: calc(100dvh - 0.5rem);
    padding: 0.6rem min(0.8rem, 4vw) 0.9rem;
  }
}

kbd.shortcut kbd, kbd:not(.shortcut) {
  padding: 0.05em 0.4em;
  border: 1.5px solid var(--faded-ink);
  border-radius: 5px;
  background: var(--light-paper);
  color: var(--ink);
  font: bold 0.75rem/1.4 system-ui, sans-serif;
}

/* A sign and the watch both come up this way. */
@keyframes spring-up { from { scale: 0.8 0.2; } }

.snapshot { display: block; border-radius: 14px; background: var(--meadow); }

.ended-done { --tone: var(--done); }
.ended-missed { --tone: #6b6670; }
.ended-mistimed { --tone: #a5620a; }
.ended-rightly_dropped { --tone: #2d68a8; }
.ended-wrongly_done { --tone: var(--wrongly-done); }
