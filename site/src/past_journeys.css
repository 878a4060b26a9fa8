[role="alert"] { margin: 0; color: var(--wrongly-done); text-align: center; }
