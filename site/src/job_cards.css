.job-card { display: grid; grid-template-columns: minmax(0, 1fr); gap: 0.6rem; padding: 0.75rem }
h3 { font-size: 1rem; overflow-wrap: anywhere }
hgroup > p { margin: 0; font-size: 0.85rem }
.card-heading { display: grid; grid-template-columns: minmax(0, 1fr); gap: 0.4rem; font-size: 0.9rem }

.job-card > :global(button) { width: 100% }
.ride-buttons { display: flex; flex-wrap: wrap }
.ride-buttons > :global(button) { flex: auto; padding-inline: 0.4rem }

.carrier { display: flex; align-items: center; gap: 0.4rem }
.carrier > :global(svg) { flex: none; color: var(--busy) }

.causes { display: grid; gap: 0.5rem; margin: 0; padding: 0.6rem 0 0; border-top: 1px solid var(--border); list-style: none; font-size: 0.9rem }
.causes > li { display: grid; justify-items: start; gap: 0.15rem; margin: 0 }
.causes > li > :global(:is(small, button)) { margin-inline-start: 1.4rem }
.cleared :global(.reason) { font-weight: 400; color: var(--muted-foreground) }

.decision-card { display: grid; grid-template-columns: 2fr 3fr 3fr auto; align-items: start; gap: 1rem 1.5rem; padding: 0.9rem }
.decision-card > .stack { --gap: 0.4rem }

.missed-card { display: flex; flex-wrap: wrap; align-items: start; justify-content: space-between; gap: 1rem 1.5rem; padding: 0.9rem }

@media (max-width: 64rem) { .decision-card { grid-template-columns: minmax(0, 1fr) } }
