.satchel { width: min(31rem, 100vw - 1rem); }

header { display: flex; flex-wrap: nowrap; justify-content: start; align-items: center; gap: 0.9rem; }
header :global(svg) { width: min(7rem, 25vw); flex: none; }
h2, p { margin: 0; }
h2 { font-size: 1.3rem; }
.here { color: var(--faded-ink); line-height: 1.3; }

.items {
  display: grid;
  grid-template-columns: repeat(4, minmax(0, 1fr));
  gap: 0.7rem min(0.5rem, 2.5vw);
  padding: 0.7rem min(0.6rem, 3vw) 0.9rem;
  border-radius: 16px;
  outline: 2px dashed #f3dfae;
  outline-offset: -5px;
  background: #a9743f;
}

.items button { flex-direction: column; gap: 0; padding: 0.3rem 0; font-size: min(0.8rem, 3.3vw); }
.items button:disabled { opacity: 0.35; box-shadow: none; cursor: default; }
.items :global(svg) { width: 3.1rem; max-width: 100%; height: auto; }
.items u { color: var(--red); }

@media (max-height: 560px) {
  .satchel { width: min(42rem, 100vw - 1rem); }
  header :global(svg) { width: 3.5rem; }
  .items { grid-template-columns: repeat(auto-fit, minmax(max(4rem, 14%), 1fr)); }
  .items :global(svg) { width: 2rem; }
}
