/* In every window, this bar has to fit in --controls-room, which ending.css keeps clear. If it
   grows, raise that and --offer-room in style.css. layout.tests checks both. */
.controls {
  display: flex;
  justify-content: center;
  gap: 0.75em;
  padding: 0.7em 0.75em max(1em, env(safe-area-inset-bottom));
  border-top: 3px solid var(--ink);
  background: var(--dark-paper);
}

.control { flex: 0 1 12.4em; min-width: 0; padding: 0.38em 0.48em; }
.control :global(svg) { width: calc(2 * var(--overlay-size)); height: auto; flex: none; }
.turn { background: #f5cd54; }
.turn:hover { background: #f9db7a; }

@media (hover: none), (max-width: 860px) {
  .key { display: none; }
}

/* On a phone, each thumb gets a large button of its own. */
@media (max-width: 640px) {
  .controls { gap: 0.5em; }

  .control {
    flex: 1;
    flex-direction: column;
    gap: 0;
    min-height: calc(5 * var(--overlay-size));
    font-size: min(0.85em, 3.5vw);
  }

  .turn { flex: 1.35; }
}
