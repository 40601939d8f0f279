.carried { display: grid; grid-template-columns: minmax(0, 1fr); gap: 0.9rem; padding: 1rem; overflow-wrap: anywhere }
.carried h2 { font-size: 1.25rem }
.carried p { margin: 0 }
.address { font-size: 1.1rem; font-weight: 600 }
.carried :global(.agreed) { margin-block: 0.3rem }
.directions { white-space: pre-line }

.what-changed { display: grid; gap: 0.5rem; padding: 0.75rem; border-radius: var(--radius); background: color-mix(in oklab, var(--good) 9%, var(--card)) }
.what-changed > h3 { margin: 0; font-size: 0.9rem; color: var(--good) }
