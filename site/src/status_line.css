.status-line { text-align: center; min-height: 3rem }
p { margin: 0; font-size: 1.1rem; font-weight: 500 }
small { color: var(--muted-foreground) }
.problem { color: var(--leak) }
.sound { color: var(--pass) }
