.visitor { width: min(30rem, 100vw - 1.5rem); }

header {
  display: flex;
  flex-wrap: wrap;
  justify-content: start;
  align-items: center;
  gap: 0.25rem min(0.9rem, 4.5vw);
}

header :global(.face) { width: min(5.5rem, 18vw); flex: none; }
h2 { flex: 1 1 min-content; margin: 0; font-size: min(1.35rem, 5vw); }

.stamp {
  margin-left: auto;
  padding: 0.1rem 0.5rem;
  border: 3px solid;
  border-radius: 6px;
  color: var(--red);
  font-size: min(1rem, 5vw);
  font-weight: bold;
  white-space: nowrap;
  rotate: -8deg;
}

p { margin: 0; }
.chatter { color: var(--faded-ink); font-style: italic; }
.hint { color: var(--faded-ink); font-size: 0.9rem; text-align: center; }
.point { margin-top: 0.5rem; font-size: 1.3rem; font-weight: bold; line-height: 1.3; }

.rebus {
  display: flex;
  align-items: center;
  justify-content: center;
  gap: 0.75rem;
  padding: 0.6rem;
  border-radius: 14px;
  background: var(--meadow);
  font-size: 1.75rem;
}

.rebus :global(svg) { display: block; width: min(6.5rem, 17svh, 19vw); }
.item { position: relative; }
.item :global(svg) { width: min(4.5rem, 14svh, 15vw); }

.crossed::after {
  content: "";
  position: absolute;
  inset: 46% -15%;
  border-radius: 4px;
  background: var(--red);
  outline: 2px solid var(--paper);
  rotate: -40deg;
}

@media (max-height: 480px) {
  .visitor { width: min(42rem, 100vw - 1.5rem); }
  header :global(.face) { width: 2.75rem; }
  .point { margin-top: 0; font-size: 1.1rem; }
  .rebus { padding: 0.1rem; }
}
