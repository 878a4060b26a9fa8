.logbook {
  display: grid;
  grid-template-columns: repeat(auto-fill, minmax(min(24rem, 100%), 1fr));
  gap: 0.9rem;
  margin: 0;
  padding: 0;
  list-style: none;
}

li {
  display: grid;
  grid-template: auto 1fr auto / minmax(0, 1fr) 88px;
  align-items: start;
  gap: 0.6rem 0.75rem;
  padding: 0.8rem min(1rem, 5vw) 0.5rem;
  border: 3px solid var(--dark-paper);
  border-radius: 16px;
  background: var(--light-paper);
}

header, li > :global(.timeline) { grid-column: 1 / -1; }
header { display: flex; flex-wrap: wrap; align-items: center; gap: 0.6rem; }
header :global(.face) { width: 2.75rem; flex: none; border-width: 2px; }
.owner { flex: 1 1 min-content; color: var(--faded-ink); }

.outcome {
  margin-left: auto;
  padding: 0.1rem 0.7rem;
  border-radius: 1rem;
  background: var(--tone);
  color: var(--light-paper);
  font-size: 0.9rem;
  font-weight: bold;
  white-space: nowrap;
}

h3 { display: grid; margin: 0; font-size: 1.05rem; line-height: 1.3; overflow-wrap: anywhere; }
del { color: var(--faded-ink); font-weight: normal; }
p { margin: 0.35rem 0 0; font-size: 0.95rem; line-height: 1.35; }
.remark { color: var(--faded-ink); font-style: italic; }
.keepsake { display: grid; padding: 0.8rem; border-radius: 14px; background: var(--meadow); }
figure { margin: 0; }

figcaption {
  margin-top: 0.2rem;
  color: var(--faded-ink);
  font-size: 0.8rem;
  line-height: 1.15;
  text-align: center;
}
