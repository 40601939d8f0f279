.timeline { display: grid; grid-template-columns: minmax(0, 1fr); gap: 0; margin: 0; padding: 0; list-style: none }
.timeline > li { --dot: var(--muted-foreground); position: relative; display: grid; grid-template-columns: minmax(0, 1fr); gap: 0.6rem; margin: 0 0 0 0.4rem; padding: 0 0 1.75rem 1.4rem; border-inline-start: 2px solid var(--border) }
.timeline > li:last-child { border-color: transparent }
.timeline > li::before { content: ""; position: absolute; inset: 0 auto auto calc(-0.7rem - 1px); width: 1.4rem; height: 1.4rem; border: 0.3rem solid var(--background); border-radius: 50%; background: var(--dot) }
.timeline > li.failed { --dot: var(--bad) }
.timeline > li.riding { --dot: var(--busy) }
.timeline > li.delivered { --dot: var(--good) }

.event-heading { display: flex; flex-wrap: wrap; align-items: baseline; gap: 0 0.75rem }
.event-heading > h2 { margin: 0; font-size: 1.05rem }
.ended-ride { margin: 0; overflow-wrap: anywhere }
.changes { display: grid; grid-template-columns: minmax(0, 1fr); gap: 0.4rem; margin: 0 }
.changes > div { display: block }
.changes dt { font-size: 0.8rem; font-weight: 400; color: var(--muted-foreground) }
.changes dd { margin: 0; color: var(--muted-foreground); white-space: pre-wrap; overflow-wrap: anywhere }
.changes :is(del, ins) { color: var(--foreground); background: none; text-decoration: none }
.changes ins { font-weight: 600 }
.cause { display: grid; grid-template-columns: minmax(0, 1fr); gap: 0.6rem; padding: 0.9rem }
.owners { margin: 0; padding: 0; list-style: none; overflow-wrap: anywhere }
.owners > li { margin: 0 }
