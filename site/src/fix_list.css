.fix-list { display: grid; grid-template-columns: minmax(0, 1fr); gap: 0; margin-block: 0; padding: 0; list-style: none }
.fix-list > li { display: grid; gap: 0.25rem; margin: 0; padding-block: 0.75rem }
.fix-list > li + li { border-top: 1px solid var(--border) }
.row { justify-content: space-between }
p { margin: 0; overflow-wrap: anywhere }
