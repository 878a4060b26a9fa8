svg { overflow: visible; }
.timeline { display: block; width: 100%; height: 40px; }
text { fill: var(--faded-ink); font-size: 11px; }

.road { stroke: var(--dark-paper); stroke-width: 6; stroke-linecap: round; }
.carried { stroke: #d9a441; stroke-width: 6; stroke-linecap: round; }
.chance { fill: #7fc47a; stroke: var(--done); stroke-width: 2; }

.dead-chance {
  fill: var(--light-paper);
  stroke: var(--wrongly-done);
  stroke-width: 2;
  stroke-dasharray: 3 2;
}

.twist { stroke: var(--wrongly-done); stroke-width: 3; stroke-linecap: round; }
.decoy { fill: var(--light-paper); stroke: var(--ink); stroke-width: 1.5; }
.pin { fill: var(--ink); stroke: var(--light-paper); stroke-width: 1; }

.legend {
  display: flex;
  flex-wrap: wrap;
  gap: 0.2rem 1.1rem;
  margin: 0 0 0.75rem;
  padding: 0;
  color: var(--faded-ink);
  font-size: 0.9rem;
  list-style: none;
}

.legend li { display: flex; align-items: center; gap: 0.3rem; }
.legend svg { width: 24px; }
