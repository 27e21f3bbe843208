// The parts of a sieve as it's seen from above, in millimeters from the middle of the hoop.
import ./geometry { Circle, Wire }
import ./order { Lot }
import ./outline
import ./sieve { Sieve }
import ./vector { Vector, hoop_radius_mm, radius_mm }
import ./wording

// A circle any narrower than this has no room for its label.
const narrowest_labeled = 70

// What a hole does with the two sizes that its sieve has to tell apart.
type Effect = leak | pass | block

fn effect_of(circle: Circle, kept: Lot, dropped: Lot) -> Effect {
  if circle.width >= kept.width {
    :leak
  } else if circle.width >= dropped.width {
    :pass
  } else {
    :block
  }
}

pub view Holes(sieve: Sieve, kept: Lot, dropped: Lot) {
  <clipPath id="inside-rim"><circle r={hoop_radius_mm}/></clipPath>
  <circle class="cloth" r={hoop_radius_mm}/>
  <g clip-path="url(#inside-rim)">
    for hole, circle in sieve.holes key hole {
      corners = outline.corners(sieve.wires, hole).map(corner => corner.svg())
      <polygon class="hole {effect_of(circle, kept, dropped).name}" points={corners.join(" ")}/>
    }
  </g>
}

// Each hole's largest circle, with its width.
pub view Gauges(sieve: Sieve, kept: Lot, dropped: Lot, only_leaks: Bool) {
  for _, circle in sieve.holes key circle {
    effect = effect_of(circle, kept, dropped)
    if only_leaks and effect != :leak { continue }
    radius = radius_mm(circle.width)
    <g
      class="gauge {effect.name}"
      class.over-beads={only_leaks}
      transform="translate({Vector.at(circle.center).svg()})"
    >
      <circle r={radius}/>
      if circle.width >= narrowest_labeled {
        size = (2.2 + radius * 0.14).clamp(2.6, 5.0)
        <text class="width" font-size={size}>{wording.mm(circle.width)}</text>
        if effect == :leak {
          <text class="flag" font-size={size * 0.66} y={size * 1.05}>"leaks"</text>
        }
      }
    </g>
  }
}

pub view Rim() {
  <circle class="rim-edge" r={hoop_radius_mm + 3.2}/>
  <circle class="rim" r={hoop_radius_mm + 3.2}/>
  for i, (inset, dashes) in [
    (1.4, "61 9 23 14"), (2.7, "17 6 88 21"), (4.0, "44 19 12 5"), (5.2, "95 12 30 8"),
  ]
      key i {
    <circle class="grain" r={hoop_radius_mm + inset} stroke-dasharray={dashes}/>
  }
}

pub fn path_of(wire: Wire) -> Text {
  "M {Vector.at(wire.from).svg()} L {Vector.at(wire.to).svg()}"
}

pub view Wires(wires: List<Wire>) {
  for wire in wires key wire {
    <g class="wire">
      <path class="shadow" d={path_of(wire)}/>
      <path class="copper" d={path_of(wire)} pathLength="1"/>
      <path class="shine" d={path_of(wire)} pathLength="1"/>
    </g>
  }
}
