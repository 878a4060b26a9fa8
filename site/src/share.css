.share { text-align: center; }
p { margin: 0.75rem 0 0; color: var(--faded-ink); overflow-wrap: anywhere; }
