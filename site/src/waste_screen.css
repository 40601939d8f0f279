.charts { display: grid; grid-template-columns: minmax(0, 1fr); gap: 2rem }
section { display: grid; grid-template-columns: minmax(0, 1fr); gap: 0.6rem; margin: 0; padding: 0; border: 0 }
section > :global(*) { margin-block: 0 }

.bar-and-count { display: flex; align-items: center; gap: 0.6rem; min-width: 10rem }
.bar-and-count > b { min-width: 2rem; text-align: end }
.track { flex: 1 }
.bar { display: block; height: 0.8rem; border-radius: 0.2rem; background: var(--bad) }

/* On a phone each row is a card, and its bar gets a line to itself. */
@media (max-width: 47.99rem) { :global(td.bar-cell) { flex: 1 0 100% } }
@media (min-width: 48rem) { :global(td.bar-cell) { width: 40% } }
