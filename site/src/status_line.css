.status-line {
  display: flex;
  flex-wrap: wrap;
  align-items: center;
  justify-content: center;
  gap: 0.25rem 1rem;
  min-height: 3.25rem;
  text-align: center;
}

p { margin: 0; font-size: 1.1rem; font-weight: 500 }
small { font-size: 0.9rem; color: var(--muted-foreground) }
.problem { color: var(--leak) }
.sound { color: var(--pass) }
.farewell { font: italic 1.1rem var(--font-heading); color: var(--gold) }
button { background: var(--gold); color: #2b1d05; font-weight: 600 }

.award { font-size: 2rem; line-height: 1; animation: award 0.5s cubic-bezier(0.3, 1.8, 0.5, 1) }

@keyframes award { from { scale: 0.2; opacity: 0 } }

/* On a narrow bench the words get the first row to themselves, so that the tools stay close. */
@container (width < 31rem) {
  .status-line { column-gap: 0.6rem; line-height: 1.25 }
  .status-line > div { order: -1; flex-basis: 100% }
  p, .farewell { font-size: 1rem }
  small { display: block; font-size: 0.85rem }
  .award { font-size: 1.4rem }
}
