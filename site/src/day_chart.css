.wasted { --fill: var(--bad); --on-fill: var(--background) }
.delivered { --fill: light-dark(#cfc9bf, #57534e); --on-fill: var(--foreground) }

.legend { display: flex; gap: 1rem; font-size: 0.85rem }
.key::before { content: ""; display: inline-block; width: 0.7rem; height: 0.7rem; margin-inline-end: 0.35rem; border-radius: 0.15rem; background: var(--fill) }

.days { display: flex; gap: 1px; height: 11rem; border-bottom: 1px solid var(--border) }
.day { display: flex; flex: 1; flex-direction: column; justify-content: end; min-width: 0 }
.day > div { display: grid; place-content: center; background: var(--fill); color: var(--on-fill); font-size: 0.8rem; font-weight: 600 }
.day > div:first-child { border-radius: 0.2rem 0.2rem 0 0 }
.dates { display: flex; justify-content: space-between }
.labeled { gap: 3% }
.dates.labeled > small { flex: 1; text-align: center; white-space: nowrap }
.days:not(.labeled) span { display: none }
