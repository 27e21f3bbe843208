// The whole stack as it's seen from the side: the tray, each sieve and the dish.
import ./bead_picture { GlassBead }
import ./bench
import ./geometry { Wire }
import ./shaker
import ./sieve_picture { path_of }
import ./vector { Vector }

// How much a level is squashed by being seen from the side.
const tilt = 0.32
const level_gap = 52.0

// The tray is at 0, and the levels go down from there.
fn level_y(level: Int) -> F64 { F64(level + 1) * level_gap }

pub view Stand() {
  live dish_level = bench.sieves.size
  live floor = level_y(@dish_level)

  <svg
    class="stand"
    viewBox="-64 -44 128 {@floor + 76.0}"
    role="img"
    aria-label="The stack, from the side"
  >
    <ellipse class="shadow" cy={@floor + 16.0} rx="60" ry="14"/>
    <g transform="translate(0 {@floor})">
      <ellipse class="dish" cy="-7" rx="57" ry={57.0 * tilt}/>
      <ellipse class="well" cy="0" rx="46" ry="12"/>
    </g>
    <Beads level={@dish_level}/>
    <path
      class="dish-front"
      transform="translate(0 {@floor})"
      d="M -57 -7 A 57 18.2 0 0 0 57 -7 C 56 36 -56 36 -57 -7"
    />
    <g transform="translate({shaker.sway.x.round_to(2)} 0)">
      for level, sieve in reverse bench.sieves key level {
        <TiltedSieve level={level} wires={sieve.wires}>
          if level == 0 { <Tray/> }
          <Beads level={level}/>
        </TiltedSieve>
      }
    </g>
  </svg>
}

// What's on the sieve goes between the back of its rim and the front.
view TiltedSieve(level: Int, wires: List<Wire>, children: view()) {
  live place = "translate(0 {level_y(level)})"
  live is_chosen = level == bench.level and bench.sieves.size > 1

  <g transform={@place}>
    <g class="mesh" transform="scale(1 {tilt})">
      <circle r="51"/>
      <path d={wires.map(wire => path_of(wire)).join(" ")}/>
    </g>
    <path class="band back" d="M -52 -6 A 52 16.6 0 0 1 52 -6 v 7 A 52 16.6 0 0 0 -52 1 Z"/>
  </g>
  children()
  <path
    class="band front"
    class.chosen={@is_chosen}
    transform={@place}
    d="M -52 -6 A 52 16.6 0 0 0 52 -6 v 8 A 52 16.6 0 0 1 -52 2 Z"
  />
}

view Tray() {
  <g class="tray" class.pulled={shaker.shake is not none}>
    <ellipse class="underside" cy="2.5" rx="55" ry={55.0 * tilt}/>
    <ellipse rx="55" ry={55.0 * tilt}/>
  </g>
}

// The beads that are on one level, or falling to it, with the nearest drawn last.
view Beads(level: Int) {
  live here = shaker.sightings
    .filter(bead => bead.level == level)
    .sorted_by(bead => bead.body.position.nearest_point().y)

  <g class="beads" data-level={level}>
    for bead in @here {
      body = bead.body
      y = level_y(level) - body.height * level_gap + body.position.y * tilt - body.radius * 0.8
      <GlassBead
        class="bead"
        glass={bead.glass}
        center={Vector { x: body.position.x, y }}
        radius={body.radius}
        turn={body.turn}
      />
    }
  </g>
}
