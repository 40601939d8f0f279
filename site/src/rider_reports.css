/* These are pressed at the roadside, with a thumb. */
.report-buttons { display: grid; grid-template-columns: 1fr 1fr; gap: 0.6rem }
.report-buttons > button { min-height: 3rem; padding-inline: 0.5rem; font-weight: 600 }

.reason-choices { display: grid; grid-template-columns: 1fr 1fr; gap: 0.4rem; padding: 0; border: 0 }
.reason-choices > label { display: flex; align-items: center; gap: 0.45rem; width: auto; min-height: 3rem; margin: 0; padding: 0.3rem 0.55rem; border: 1px solid var(--border); border-radius: var(--radius); font-size: 0.875rem; line-height: 1.2 }
.reason-choices > label:has(:checked) { border-color: var(--danfo); background: color-mix(in oklab, var(--danfo) 18%, transparent) }
.reason-choices span { flex: 1 }
.reason-choices :global(:is(svg, input)) { flex: none }
.reason-choices > :global(.field-error) { grid-column: 1 / -1 }
