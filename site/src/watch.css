.watch {
  grid-area: 1 / 1;
  place-self: start center;
  display: flex;
  align-items: center;
  gap: 0.5em;
  margin: max(0.75em, 9vh) 0 0;
  padding: 0.2em 1.1em 0.2em 0.5em;
  border: 3px solid var(--ink);
  border-radius: 3em;
  background: var(--paper);
  font-weight: bold;
  font-variant-numeric: tabular-nums lining-nums;
  animation: spring-up 0.12s ease-out;
}

span { font-size: 2.2em; }
.watch :global(svg) { width: 3.5em; }

/* Its size. A phone has little sky, and the watch mustn't hang over the sign or a roof. */
@media (max-width: 360px), (max-height: 440px), (max-width: 520px) and (min-aspect-ratio: 2 / 3) {
  span { font-size: 1.4em; }
  .watch :global(svg) { width: 2em; }
}

/* Its place. No window matches both of these queries. In a very low one, it's at the top. */
@media (max-height: 440px) {
  .watch { margin-top: 0.5em; }
}

/* In any other that's narrow or tall, it's below Streak and Mute, and not between them. */
@media
  (min-height: 441px) and (max-width: 520px),
  (min-height: 441px) and (max-aspect-ratio: 2 / 3) {
  .watch { margin-top: 4.75em; }
}

@media (prefers-reduced-motion: reduce) {
  .watch { animation: none; }
}
