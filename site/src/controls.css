.controls {
  display: flex;
  justify-content: center;
  gap: 0.75rem;
  padding: 0.7rem 0.75rem max(1rem, env(safe-area-inset-bottom));
  border-top: 3px solid var(--ink);
  background: var(--dark-paper);
}

button { flex: 0 1 13rem; min-width: 0; padding: 0.4rem 0.5rem; }
button :global(svg) { width: 2rem; height: 2rem; flex: none; }
.turn { background: #f5cd54; }
.turn:hover { background: #f9db7a; }

@media (hover: none), (max-width: 860px) {
  .key { display: none; }
}

/* On a phone, each thumb gets a large button of its own. */
@media (max-width: 640px) {
  .controls { gap: 0.5rem; }
  button { flex: 1; flex-direction: column; gap: 0; min-height: 5rem; font-size: min(0.85rem, 3.5vw); }
  .turn { flex: 1.35; }
}
