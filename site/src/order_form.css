.order-form { width: min(27rem, 100% - 1.5rem) }

.lot, .hoops { display: grid; align-items: end; gap: 0.25rem 0.6rem }
.lot { grid-template-columns: auto 1fr 1fr }
.hoops { grid-auto-flow: column; grid-auto-columns: 1fr }
label, input, select { min-width: 0 }
.swatch { width: 1.75rem; height: 1.75rem; margin-bottom: 0.3rem }

/* A refusal is put after its field, and goes under the whole row. */
.lot :global(.field-error) { grid-area: 2 / 2 / auto / -1; margin: 0 }
