.how-to {
  display: grid;
  grid-template-columns: repeat(auto-fit, minmax(min(17rem, 100%), 1fr));
  gap: 1rem 1.25rem;
  margin: 0;
  padding: 0;
  list-style: none;
}

li { display: grid; grid-template: auto 1fr / 64px 1fr; gap: 0 0.75rem; }
.signs li { grid-template-columns: 120px 1fr; }
.picture { grid-row: span 2; }
.picture :global(svg) { display: block; }
.signs .picture svg { border-radius: 14px; background: var(--meadow); }
h3 { margin: 0; font-size: 1.1rem; }
li p { margin: 0.15rem 0 0; font-size: 0.95rem; line-height: 1.4; }

.prices { columns: 17rem; margin: 0; padding: 0; list-style: none; }
.prices li { grid-template: auto / 3rem 1fr; padding: 0.1rem 0; break-inside: avoid; }
.prices strong { color: var(--done); text-align: right; }
.prices .loss { color: var(--wrongly-done); }
.prices + p { margin: 1rem 0 0; }
