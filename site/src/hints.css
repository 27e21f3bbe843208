.chalk { stroke: var(--chalk); stroke-width: 1.1; stroke-dasharray: 0.1 2.2; stroke-linecap: round; opacity: 0.7 }
.chalk-note { margin: 0; font: italic 1.1rem/1.35 var(--font-heading); color: var(--chalk) }
.chalk-note:empty { position: absolute }
