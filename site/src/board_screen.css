.decisions, .lane { display: grid; align-content: start; gap: 0.6rem; padding: 0.75rem; border: 0; border-radius: 0.75rem }
.decisions > h2, .lane > h2 { display: flex; align-items: center; gap: 0.5rem; margin: 0; padding-inline: 0.25rem; font-size: 0.95rem }

.decisions { background: color-mix(in oklab, var(--bad) 9%, var(--background)) }
.decisions > h2 { color: var(--bad) }

.lanes { display: grid; grid-template-columns: repeat(5, minmax(0, 1fr)); gap: 0.75rem }
.lane { grid-template-columns: minmax(0, 1fr); margin: 0; background: var(--muted) }
.lane > h2::before { content: ""; width: 0.6rem; height: 0.6rem; border-radius: 50%; background: var(--dot) }
.lane > p { padding: 0.25rem; font-size: 0.9rem }
.count { margin-inline-start: auto; color: var(--muted-foreground) }
.stage-needs_owner { --dot: var(--bad) }
.stage-being_fixed { --dot: var(--danfo) }
.stage-waiting { --dot: var(--muted-foreground) }
.stage-ready { --dot: var(--good) }
.stage-on_the_road { --dot: var(--busy) }

@media (max-width: 75rem) { .lanes { grid-template-columns: repeat(3, minmax(0, 1fr)) } }
@media (max-width: 64rem) { .lanes { grid-template-columns: repeat(2, minmax(0, 1fr)) } }
@media (max-width: 40rem) { .lanes { grid-template-columns: minmax(0, 1fr) } }
