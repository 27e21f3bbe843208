// The beads of a shake, as they look from above the sieve that's in hand.
import ./bead_picture { GlassBead }
import ./bench
import ./shaker { Sighting }

// Draws either the beads that are on the sieve, or the ones that have fallen through it.
pub view BeadsFromAbove(are_fallen: Bool) {
  <g class={if are_fallen { "fallen" } else { "held" }}>
    if shaker.shake is not none {
      for bead in shaker.sightings {
        if bead.level >= bench.level and (bead.level > bench.level) == are_fallen {
          <Bead bead={bead}/>
        }
      }
    }
  </g>
}

// A bead looks smaller and dimmer the further it is below the sieve, and fades in as it lands on
// it.
view Bead(bead: Sighting) {
  depth = F64(bead.level - bench.level) - bead.body.height
  scale = 1.0 / (1.0 + 0.4 * depth)
  opacity = if depth < 0.0 { 1.0 + depth } else { 1.0 / (1.0 + 4.0 * depth) }

  <GlassBead
    class="bead"
    glass={bead.glass}
    center={bead.body.position * min(scale, 1.0)}
    radius={bead.body.radius * scale}
    turn={bead.body.turn}
    opacity={opacity.round_to(2)}
  />
}
