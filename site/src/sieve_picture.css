.cloth { fill: var(--cloth) }

.leak { --tone: var(--leak) }
.pass { --tone: var(--pass) }
.block { --tone: var(--block) }

.hole { fill: var(--tone); fill-opacity: 0.1 }
.hole.leak { fill-opacity: 0.2 }
.hole.block { fill-opacity: 0.03 }

.gauge { pointer-events: none; animation: appear 0.35s ease-out }
.gauge circle { fill: none; stroke: var(--tone); stroke-width: 0.22; stroke-opacity: 0.6 }
.gauge.leak circle { stroke-width: 0.45; stroke-opacity: 1; stroke-dasharray: 1.6 1.1 }
.gauge.over-beads circle { fill: #2a1416a6 }
.gauge text { fill: var(--tone); text-anchor: middle; dominant-baseline: central }
.gauge.leak text { font-weight: 700 }
.gauge .flag { text-transform: uppercase; letter-spacing: 0.12em }

.rim-edge, .rim, .grain { fill: none }
.rim-edge { stroke: var(--wood-dark); stroke-width: 6.5 }
.rim { stroke: var(--wood); stroke-width: 5.4 }
.grain { stroke: var(--wood-dark); stroke-width: 0.18; stroke-opacity: 0.5; stroke-linecap: round }

.wire path { fill: none; stroke-linecap: round }
.wire .shadow { stroke: #0007; stroke-width: 0.9; translate: 0.3px 0.6px; animation: appear 0.4s }
.wire .copper { stroke: var(--copper); stroke-width: 0.7 }
.wire .shine { stroke: #ffe3c4; stroke-width: 0.18 }
.wire .copper, .wire .shine { stroke-dasharray: 1; animation: stretch 0.16s ease-out }

@keyframes appear { from { opacity: 0 } }
@keyframes stretch { from { stroke-dashoffset: 1 } }
