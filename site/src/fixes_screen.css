.open-cause { display: grid; grid-template-columns: minmax(0, 3fr) minmax(0, 2fr); gap: 1.5rem; padding: 1.1rem }
.open-cause > .stack { --gap: 0.75rem }
.open-cause h2 { font-size: 1.15rem }
.customer { display: grid; grid-template-columns: minmax(0, 1fr); align-content: start; gap: 0.75rem; padding: 0.9rem; border-radius: var(--radius); background: color-mix(in oklab, var(--muted) 60%, transparent) }
.customer > h3 { margin: 0; font-size: 1rem; overflow-wrap: anywhere }

@media (max-width: 48rem) { .open-cause { grid-template-columns: minmax(0, 1fr); gap: 1rem } }
