ul {
  display: grid;
  grid-template-columns: repeat(6, 1fr);
  gap: 1rem 0.75rem;
  margin: 0;
  padding: 0;
  list-style: none;
  font-size: 0.9rem;
  line-height: 1.2;
  text-align: center;
}

.field-guide :global(svg) {
  display: block;
  width: 100%;
  margin-bottom: 0.35rem;
  padding: 0.4rem;
  border-radius: 14px;
  background: var(--meadow);
}

.village li { position: relative; }
.village :global(.face) { width: 70%; margin: 0 auto 0.35rem; }
.belonging { position: absolute; top: 42%; right: 4%; width: 32%; }

@media (max-width: 640px) {
  ul { grid-template-columns: repeat(3, minmax(0, 1fr)); overflow-wrap: break-word; }
}
