.own-orders { margin-top: 1.25rem; padding-top: 0.75rem; border-top: 1px solid #ffffff1c }
.heading { display: flex; align-items: center; justify-content: space-between; gap: 0.5rem }
h3 { margin: 0; font: 600 1.1rem var(--font-heading) }
p { margin: 0.4rem 0 0; font-size: 0.9rem; color: var(--muted-foreground) }

ul { margin: 0.4rem 0 0; padding: 0; list-style: none }
li { margin: 0 }
li button { display: flex; align-items: center; gap: 0.5rem; width: 100%; min-height: 2.25rem; padding: 0.25rem 0.5rem; border-radius: 0.4rem }
li button:hover, li [aria-current="true"] { background: #ffffff14 }
li [aria-current="true"] { box-shadow: inset 3px 0 var(--copper) }
.title { flex: 1; min-width: 0; text-align: start; white-space: normal; overflow-wrap: anywhere }
