.workshop { max-width: 90rem; margin-inline: auto; padding: 0.75rem 1.5rem; background: none }

header, main {
  display: grid;
  grid-template-columns: minmax(14rem, 17rem) minmax(0, 1fr) 17rem;
  column-gap: 1.5rem;
}

header { grid-template-areas: "title orders extras"; align-items: center; margin-bottom: 0.25rem }
header :global(nav) { grid-area: orders; justify-self: center }
h1 { grid-area: title; margin: 0; font-size: 1.6rem; font-weight: 500 }
.extras { grid-area: extras; display: flex; justify-content: end; gap: 0.25rem }
.extras :global(button) { background: none }

main { grid-template-areas: "brief work sorting" "own work sorting"; grid-template-rows: auto 1fr; align-items: start }
main :global(.own-orders) { grid-area: own }
.brief { grid-area: brief; display: grid; gap: 1.5rem; padding-top: 0.75rem }
.sorting { grid-area: sorting; display: grid; grid-template-columns: minmax(0, 1fr); gap: 0.5rem }

/* The hoop takes whatever height the header and the controls leave. */
.work { grid-area: work; container-type: inline-size; --controls: 12.75rem }
.work.stacked { --controls: 15.25rem }
.work :global(.hoop) { max-width: max(100dvh - var(--controls), min(20rem, 100dvh)); margin-inline: auto }

/* On a tablet, the batch goes under the order. */
@media (max-width: 68rem) {
  header { grid-template-columns: auto 1fr auto }
  main { grid-template: "brief work" auto "sorting work" auto "own work" 1fr / 17rem minmax(0, 1fr); row-gap: 1rem }
}

/* The bench is pinned only where all of it fits, since its foot would otherwise stay out of sight. */
@media (max-width: 68rem) and (min-height: 36rem) {
  .work { position: sticky; top: 0.5rem }
}

@media (max-width: 54rem) {
  header { grid-template: "title extras" "orders orders" / 1fr auto }
}

/* On a phone, everything is in one column. */
@media (max-width: 44rem) {
  .workshop { padding: 0.25rem 0.75rem 1.5rem }
  h1 { font-size: 1.35rem }
  main { display: flex; flex-direction: column; align-items: stretch; gap: 0.5rem }
  .brief { display: contents }
  .work { position: static }

  /* The hint's words go under the tools, so that the hoop stays put as they grow. */
  .brief :global(.chalk-note), .sorting, main :global(.own-orders) { order: 1 }
  .sorting { align-self: center; width: 17rem; margin-top: 1rem }
}
