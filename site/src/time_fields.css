.time-fields { display: grid; grid-template-columns: repeat(auto-fit, minmax(min(13rem, 100%), 1fr)); gap: 0.6rem 1rem; min-width: 0; margin: 0; padding: 0; border: 0 }
.time-fields > legend { margin-bottom: 0.3rem; padding: 0; font-size: 0.85rem; font-weight: 400; color: var(--muted-foreground) }
.time-change { display: grid; grid-template-columns: minmax(0, 1fr); gap: 0.4rem }
.time-change > button { justify-self: start }
