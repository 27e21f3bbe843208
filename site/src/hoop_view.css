.hoop { display: block; width: 100%; user-select: none; -webkit-tap-highlight-color: transparent }

.notch { cursor: pointer; outline: none }
.notch .reach { fill: transparent }
.notch .cut { fill: var(--cloth) }
.notch .tail { stroke: none; stroke-width: 0.9; stroke-linecap: round }
.notch .halo { fill: none; stroke: none; stroke-width: 0.5 }
.notch .peg { fill: #f3e2b8; stroke: var(--wood-dark); stroke-width: 0.5 }
.notch text { font-size: 2.8px; fill: var(--muted-foreground); text-anchor: middle; dominant-baseline: central }

.notch.used .tail, .notch.used .peg { stroke: var(--copper) }
.notch.used .peg { stroke-width: 0.9 }
.notch:hover .halo { stroke: #fff }
.notch.loose-end .halo { stroke: #fff; fill: #fff4 }
.notch.loose-end text { fill: var(--foreground); font-weight: 700 }
