.status-line {
  display: flex;
  flex-wrap: wrap;
  align-items: center;
  justify-content: center;
  gap: 0.25rem 1rem;
  min-height: 3.25rem;
  text-align: center;
}

p { margin: 0; font-size: 1.1rem; font-weight: 500 }
small { font-size: 0.9rem; color: var(--muted-foreground) }
.problem { color: var(--leak) }
.sound { color: var(--pass) }
.farewell { font: italic 1.1rem var(--font-heading); color: var(--gold) }
button { background: var(--gold); color: #2b1d05; font-weight: 600 }

.award { font-size: 2rem; line-height: 1; animation: award 0.5s cubic-bezier(0.3, 1.8, 0.5, 1) }

@keyframes award { from { scale: 0.2; opacity: 0 } }
