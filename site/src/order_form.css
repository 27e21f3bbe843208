.order-form { width: min(27rem, 100% - 1.5rem) }

.pair { display: flex; align-items: start; gap: 0.6rem }
.pair label { flex: 1; min-width: 0 }
.pair :is(input, select) { width: 100%; min-width: 0 }
.swatch { flex: none; width: 1.75rem; height: 1.75rem; margin-top: 1.9rem }
