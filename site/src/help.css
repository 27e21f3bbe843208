.help { width: min(36rem, 100% - 2rem) }
h2 { outline: none }

ul { display: grid; gap: 0.4rem; padding: 0; list-style: none }
li { display: flex; align-items: center; gap: 0.6rem; margin: 0 }
li::before { content: ""; flex: none; width: 1.3rem; aspect-ratio: 1; border: 2px solid; border-radius: 50% }
.leak::before { border-style: dashed; color: var(--leak) }
.pass::before { color: var(--pass) }
.block::before { color: var(--block) }
