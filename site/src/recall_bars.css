ul {
  display: grid;
  grid-template-columns: repeat(auto-fit, minmax(min(16rem, 100%), 1fr));
  gap: 0.75rem;
  margin: 0;
  padding: 0;
  list-style: none;
}

li {
  display: grid;
  grid-template-columns: 64px minmax(0, 1fr) auto;
  align-items: center;
  gap: 0 0.75rem;
  padding: 0.7rem 1rem 0.7rem 0.7rem;
  border: 3px solid var(--dark-paper);
  border-radius: 16px;
  background: var(--light-paper);
  font-size: min(1.1rem, 5.5vw);
}

.best { border-color: var(--ink); background: #fff0c4; }
.emblem { grid-row: span 2; }
.emblem :global(svg) { display: block; }
.bar { grid-column: span 2; width: 100%; height: 1rem; border-radius: 1rem; background: #e6d5ae; }
.bar rect { fill: var(--done); }
