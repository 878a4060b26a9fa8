/* In a narrow window, the button has to fit in --offer-room, which ending.css keeps clear. */
.deed {
  grid-area: 1 / 1;
  place-self: end center;
  display: flex;
  align-items: end;
  gap: 0.4em;
  margin: 0.5em;
}

.narration {
  margin: 0;
  padding: 0.3em 0.9em;
  border-radius: 14px;
  background: var(--ink);
  color: var(--paper);
  text-align: center;
}

.narration:empty { padding: 0; }
.take-back { flex: none; margin-bottom: 4px; padding: 0 0.75em; font-size: 0.95em; }

/* The three queries below keep the line and its button clear of the sign and the creature. They add
   up, and their order doesn't matter, since no two of them set the same property of an element. */

/* The size of the words. A narrow window has them smaller while the button is there. */
@media (max-width: 740px) {
  .deed:has(.take-back) .narration { padding-inline: 0.7em; font-size: 0.85em; line-height: 1.2; }
  .take-back { width: 6.1em; padding: 0 0.35em; font-size: 0.85em; line-height: 1.15; }
}

/* The row's width. A low window has the button out at the side, past the creature and the last
   screen's buttons. */
@media (max-height: 640px) {
  .deed:has(.take-back) { width: min(48em, 100% - 1em); }
  .narration { flex: 1; }
}

/* The row's height. A very low window has it flat against the road's buttons. */
@media (max-height: 440px) {
  .deed { margin: 0.2em; }
  .deed:has(.take-back) { margin-bottom: 0.1em; }
  .narration { padding-block: 0; }
  .take-back { min-height: min(2.75 * var(--overlay-size), 13vh); }
}
