.tally { border: none; background: none; font-size: 0.9rem }
.tally :global(table) { background: none }
.tally :global(:is(th, td)) { min-width: 0; padding: 0.35rem 0.3rem; border-color: #ffffff1c; background: none }

.size { display: inline-flex; align-items: center; gap: 0.4rem; vertical-align: top; white-space: nowrap }
.swatch { width: 1rem; height: 1rem }

.count { color: var(--muted-foreground) }
.sorted { color: var(--pass); font-weight: 700 }
.astray { color: var(--leak); font-weight: 700 }
