@import "stet/look";

@palette { color: #b8402a; gray: warm }

:root {
  --background: var(--paper);
  --foreground: var(--ink);
  --ink: #3a2a22;
  --faded-ink: #6f5a4a;
  --paper: #fdf5e1;
  --dark-paper: #f3e4c2;
  --meadow: #cfe5a4;
  --font-sans: "Iowan Old Style", "Palatino Linotype", Palatino, Georgia, "DejaVu Serif", serif;
  --font-heading: var(--font-sans);
  --font-size: 1rem;
  --radius: 12px;
}

body, main { background: var(--paper); color: var(--ink); }

/* Every drawing shares this pen. A roof or a coat takes its fill from the drawing that it's in. */
.ink { stroke: var(--ink); stroke-width: 3; stroke-linejoin: round; stroke-linecap: round; }
.ink .fine { fill: none; stroke-width: 2; opacity: 0.55; }
.ink .shade { fill: #27401a; stroke: none; opacity: 0.2; }
.roof-red .roof { fill: url(#roof-red); }
.roof-striped .roof { fill: url(#roof-striped); }
.roof-straw .roof { fill: url(#roof-straw); }
.coat-speckled .coat { fill: url(#coat-speckled); }
.coat-black .coat { fill: #38343f; stroke: #141118; }
.coat-white .coat { fill: #fffefa; }

/* A browser ignores the patterns of an svg that has `display: none`. */
.patterns { position: absolute; width: 0; height: 0; }

.landscape { display: block; width: 100%; height: 100%; }

.sheet {
  display: grid;
  gap: 2.5rem;
  max-width: 62rem;
  margin: 0 auto;
  padding: 1.5rem 1rem 4rem;
}

.sheet h2 { margin: 0 0 0.5rem; font-size: 1.45rem; }
.sheet h2 + p { margin: 0 0 1rem; color: var(--faded-ink); }

.face { display: block; border: 3px solid var(--ink); border-radius: 50%; background: #d9edf2; }
