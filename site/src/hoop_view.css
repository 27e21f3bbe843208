.hoop { display: block; width: 100%; user-select: none; -webkit-tap-highlight-color: transparent }

.hoop.filled { background: radial-gradient(closest-side, #ffce5c66 88%, transparent) }

/* A finger on the hoop drags the wire, and not the page. */
.hoop { touch-action: pinch-zoom }

.hoop:has(.aimed) { cursor: pointer }

.notch { outline: none }
.notch .reach { fill: transparent }
.notch .cut { fill: var(--cloth) }
.notch .tail { stroke: none; stroke-width: 0.9; stroke-linecap: round }
.notch .halo { fill: none; stroke: none; stroke-width: 0.5 }
.notch .peg { fill: #f3e2b8; stroke: var(--wood-dark); stroke-width: 0.5 }
.notch text { font-size: 2.8px; fill: var(--muted-foreground); text-anchor: middle; dominant-baseline: central }

.notch.used .tail, .notch.used .peg { stroke: var(--copper) }
.notch.used .peg { stroke-width: 0.9 }
.notch.inviting .halo { stroke: #fff9; animation: beckon 1.1s ease-in-out infinite alternate }
.notch.aimed .halo { stroke: #fff; animation: none }
.notch.loose-end .halo { stroke: #fff; fill: #fff4 }
.notch.loose-end text { fill: var(--foreground); font-weight: 700 }
.notch:focus-visible .halo { stroke: var(--gold); stroke-width: 1; animation: none }

.slack, .proposal { fill: none; stroke-linecap: round; pointer-events: none }
.slack { stroke: var(--copper); stroke-width: 0.4; opacity: 0.6 }

.proposal { --tone: #fff }
.proposal.unwise { --tone: var(--leak) }
.proposal path { stroke: var(--tone); stroke-width: 0.6; stroke-dasharray: 1.5 1.5 }
.proposal rect { fill: var(--tone) }
.proposal text { fill: var(--cloth); font-size: 3px; font-weight: 700; text-anchor: middle; dominant-baseline: central }

@keyframes beckon { from { opacity: 0.1 } }

@media (max-width: 44rem) {
  .notch text { font-size: 3.8px }
}
