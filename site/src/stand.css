.stand { display: block; width: 100%; max-height: max(100dvh - 16.5rem, 18rem); overflow: visible }

.shadow { fill: #0006; filter: blur(3px) }
.dish { fill: #7d95a3; stroke: #eef3f2; stroke-width: 1.4 }
.well { fill: #667f8f }
.dish-front { fill: #cfdadb; stroke: #eef3f2; stroke-width: 1.2; stroke-linejoin: round }

.mesh circle { fill: #0003 }
.mesh path { stroke: var(--copper); stroke-width: 1.2; vector-effect: non-scaling-stroke }

.band { stroke: #d9b07c; stroke-width: 1; stroke-linejoin: round }
.band.back { fill: var(--wood-dark) }
.band.front { fill: #a87a48 }
.band.chosen { stroke: #fff }

.tray { fill: #56303b; stroke: var(--wood); stroke-width: 1.6; transition: translate 0.35s, opacity 0.35s }
.tray .underside { fill: var(--wood-dark); stroke: var(--wood-dark) }
.tray.pulled { translate: -40px 0; opacity: 0 }
