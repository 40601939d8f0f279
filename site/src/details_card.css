.details { display: grid; grid-template-columns: minmax(0, 1fr); gap: 0.9rem; overflow-wrap: anywhere }
.facts { display: grid; grid-template-columns: minmax(0, 1fr); gap: 0.6rem; margin: 0 }
.facts > div { display: block }
.facts dt { font-size: 0.8rem; font-weight: 400; color: var(--muted-foreground) }
.facts dd { margin: 0; white-space: pre-line; overflow-wrap: anywhere }
.facts :global(a) { display: inline-flex; align-items: center; gap: 0.35rem }
.correct { justify-self: start }
