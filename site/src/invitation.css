.cloth { fill: var(--cloth) }
text { text-anchor: middle; fill: var(--foreground) }
.lead { font: italic 4.2px var(--font-heading) }
.caption { font-size: 3.4px; fill: var(--muted-foreground) }
