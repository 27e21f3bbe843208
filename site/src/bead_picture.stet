// A glass bead, wherever one is drawn.
import ./order { Glass }
import ./vector { Vector }

// The page draws this once, and every bead gets its color from it.
pub view GlassColors() {
  <svg class="glass-colors" aria-hidden="true">
    for glass in Glass.all {
      <radialGradient id="glass-{glass.name}" cx="0.58" cy="0.66" r="0.68" fx="0.66" fy="0.8">
        <stop offset="0" stop-color={glass.light}/>
        <stop offset="0.45" stop-color={glass.body}/>
        <stop offset="1" stop-color={glass.dark}/>
      </radialGradient>
    }
  </svg>
}

// `turn` is how far the bead has rolled, in degrees. That moves its bore, but not its highlight.
pub view GlassBead(glass: Glass, center: Vector, radius: F64, turn: F64 = 20.0, ...g) {
  <g transform="translate({center.svg()}) scale({radius.round_to(2)})" ...>
    <circle r="1" fill={glass.paint}/>
    <g transform="rotate({turn.round()})" fill={glass.dark}>
      <rect x="-0.8" y="-0.1" width="1.4" height="0.2" rx="0.1" opacity="0.25"/>
      <ellipse cx="0.6" rx="0.12" ry="0.17" opacity="0.8"/>
    </g>
    <ellipse class="glint" cy="-0.62" rx="0.34" ry="0.17" transform="rotate(-36)"/>
  </g>
}

// A bead by itself, to go in a line of text. `scale` is how much of its box it fills.
pub view Swatch(glass: Glass, scale: F64 = 1.0, ...svg) {
  <svg viewBox="-10 -10 20 20" aria-hidden="true" ...>
    <GlassBead glass={glass} center={Vector {}} radius={10.0 * scale}/>
  </svg>
}
