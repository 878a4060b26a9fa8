.cover {
  position: relative;
  height: clamp(22rem, 56svh, 36rem);
  border-bottom: 3px solid var(--ink);
}

.cover :global(.world) { transform: translateY(20px); }
hgroup { position: absolute; inset: 1rem 1rem auto; text-align: center; }
hgroup p { margin: 0.25rem 0 0; color: var(--ink); font-size: 1.1rem; font-style: italic; }

h1 {
  margin: 0;
  font-size: clamp(1.8rem, 6vw, 3.6rem);
  line-height: 1.05;
  text-shadow: 0 3px 0 #fff9;
}

text { fill: var(--ink); stroke: none; font-size: 21px; font-style: italic; text-anchor: middle; }

.roads { display: grid; grid-template-columns: repeat(3, 1fr); gap: 1rem; }
.roads button { flex-direction: column; gap: 0.1rem; padding: 0.8rem; }
.roads strong { font-size: 1.2rem; }
.roads small { color: inherit; font-weight: normal; }
.mark { font-size: 0.95rem; }
.shared { grid-column: 1 / -1; }

@media (max-width: 640px) {
  .cover { height: 26rem; }
  .roads { grid-template-columns: 1fr; }
}
