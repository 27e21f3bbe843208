// How far the grid can be from the truth. A true circle may have any center and any radius, and is
// described here without the code's own formulas. None of this runs.
import ./geometry { Circle, Point, Width, Wire, fits, hoop_radius, sides, steps_per_half_width }
import ./inequalities
import ./order { BeadWidth }
import ./sieve { Sieve }
import ./survey { narrowest_hole }

// Its center and radius are counted in parts of a step, and a step can have any number of parts.
pub spec data TrueCircle { x: Int, y: Int, radius: Int, parts: Int }

// The center's distance from the wire, times the wire's length. The sign says which side it's on.
spec fn lean(wire: Wire, circle: TrueCircle) -> Int {
  (wire.to.x - wire.from.x) * (circle.y - wire.from.y * circle.parts)
    - (wire.to.y - wire.from.y) * (circle.x - wire.from.x * circle.parts)
}

spec fn squared(x: Int, y: Int) -> Int { x * x + y * y }

spec fn truly_clears(wire: Wire, circle: TrueCircle) -> Bool {
  lean(wire, circle) * lean(wire, circle)
    >= circle.radius * circle.radius * squared(wire.to.x - wire.from.x, wire.to.y - wire.from.y)
}

spec fn is_truly_in_hoop(circle: TrueCircle) -> Bool {
  room = hoop_radius * circle.parts - circle.radius
  circle.parts > 0
    and 0 <= circle.radius
    and 0 <= room
    and squared(circle.x, circle.y) <= room * room
}

pub spec fn truly_fits(wires: [Wire], circle: TrueCircle) -> Bool {
  is_truly_in_hoop(circle) and every wire in wires { truly_clears(wire, circle) }
}

// Whether the circle is at least 0.015 mm wider than `width`, which is three quarters of a step on
// its radius. No point is that far from the grid.
pub spec fn is_clearly_wider(circle: TrueCircle, width: Int) -> Bool {
  4 * circle.radius >= (4 * width * steps_per_half_width + 3) * circle.parts
}

pub spec fn hole_of(wires: [Wire], circle: TrueCircle) -> [Bool] {
  wires.map(wire => lean(wire, circle) > 0)
}

// For a circle on the grid, the two descriptions agree exactly.
pub proof fn the_grid_is_true_as_far_as_it_goes(wires: [Wire], circle: Circle) {
  spec radius = circle.width * steps_per_half_width
  spec same = TrueCircle { x: circle.center.x, y: circle.center.y, radius, parts: 1 }
  claim fits(wires, circle) == truly_fits(wires, same)
  claim sides(wires, circle.center) == hole_of(wires, same)
}

// The survey misses less than 0.015 mm of any hole, before it rounds the width down.
pub proof fn the_survey_finds_a_true_circle(sieve: Sieve, circle: TrueCircle, width: Width) {
  require truly_fits(sieve.wires, circle) and is_clearly_wider(circle, width)
  require width >= narrowest_hole
  claim any hole, listed in sieve.holes {
    hole == hole_of(sieve.wires, circle) and listed.width >= width
  }

  spec nearest = Circle { center: nearest_point(circle), width }
  the_nearest_circle_fits(sieve.wires, circle, nearest)
}

// Unless a sieve is called leaky, it has no room for a true circle 0.015 mm wider than the bead.
pub proof fn no_clear_leak_is_missed(
  sieve: Sieve,
  kept: BeadWidth,
  dropped: BeadWidth,
  circle: TrueCircle,
) {
  require truly_fits(sieve.wires, circle) and is_clearly_wider(circle, kept)
  claim sieve.judge(kept, dropped) is :leaks(_)

  the_survey_finds_a_true_circle(sieve, circle, kept)
}

spec fn nearest_point(circle: TrueCircle) -> Point {
  require is_truly_in_hoop(circle)
  claim is_nearest(result, circle)

  inequalities.no_leg_is_longer(circle.x, circle.y, hoop_radius * circle.parts - circle.radius)
  Point { x: nearest_step(circle.x, circle.parts), y: nearest_step(circle.y, circle.parts) }
}

spec fn nearest_step(position: Int, parts: Int) -> Int {
  require parts > 0 and -hoop_radius * parts <= position <= hoop_radius * parts
  claim -hoop_radius <= result <= hoop_radius
  claim -parts <= 2 * (result * parts - position) <= parts

  (2 * position + parts).floor_div(2 * parts)
}

spec fn is_nearest(point: Point, circle: TrueCircle) -> Bool {
  -circle.parts <= 2 * (point.x * circle.parts - circle.x) <= circle.parts
    and -circle.parts <= 2 * (point.y * circle.parts - circle.y) <= circle.parts
}

proof fn the_nearest_circle_fits(wires: [Wire], circle: TrueCircle, nearest: Circle) {
  require truly_fits(wires, circle) and is_clearly_wider(circle, nearest.width)
  require is_nearest(nearest.center, circle)
  claim fits(wires, nearest) and sides(wires, nearest.center) == hole_of(wires, circle)

  the_nearest_circle_is_in_the_hoop(circle, nearest)
  prove every wire in wires {
    wire.clears(nearest) and (wire.offset(nearest.center) > 0) == (lean(wire, circle) > 0)
  } by {
    the_nearest_circle_clears(wire, circle, nearest)
  }
}

// The move to the nearest point is no longer than the radius that's given up for it.
proof fn the_move_is_short(circle: TrueCircle, nearest: Circle) {
  require circle.parts > 0
    and is_clearly_wider(circle, nearest.width)
    and is_nearest(nearest.center, circle)

  spec spare = circle.radius - nearest.radius() * circle.parts
  spec x = nearest.center.x * circle.parts - circle.x
  spec y = nearest.center.y * circle.parts - circle.y
  claim spare >= 0 and x * x + y * y <= spare * spare
}

proof fn the_nearest_circle_is_in_the_hoop(circle: TrueCircle, nearest: Circle) {
  require is_truly_in_hoop(circle) and is_clearly_wider(circle, nearest.width)
  require is_nearest(nearest.center, circle)
  claim nearest.is_in_hoop()

  // The way from the middle to the true center, and on to the nearest point, is short enough.
  the_move_is_short(circle, nearest)
  inequalities.triangle(
    circle.x,
    circle.y,
    hoop_radius * circle.parts - circle.radius,
    nearest.center.x * circle.parts - circle.x,
    nearest.center.y * circle.parts - circle.y,
    circle.radius - nearest.radius() * circle.parts,
  )
}

proof fn the_nearest_circle_clears(wire: Wire, circle: TrueCircle, nearest: Circle) {
  require circle.parts > 0
    and truly_clears(wire, circle)
    and is_clearly_wider(circle, nearest.width)
  require is_nearest(nearest.center, circle)
  claim wire.clears(nearest) and (wire.offset(nearest.center) > 0) == (lean(wire, circle) > 0)

  spec dx = wire.to.x - wire.from.x
  spec dy = wire.to.y - wire.from.y
  spec x = nearest.center.x * circle.parts - circle.x
  spec y = nearest.center.y * circle.parts - circle.y
  spec spare = circle.radius - nearest.radius() * circle.parts

  // The move brings the center nearer to the wire by no more than its own length.
  the_move_is_short(circle, nearest)
  inequalities.no_shadow_is_longer(dx, dy, y, -x, spare)
  prove wire.offset(nearest.center) * circle.parts == lean(wire, circle) + (dx * y - dy * x)
  inequalities.take_away(
    lean(wire, circle),
    circle.radius,
    dx * y - dy * x,
    spare,
    dx * dx + dy * dy,
  )
  inequalities.shrink(
    wire.offset(nearest.center),
    nearest.radius(),
    dx * dx + dy * dy,
    circle.parts,
  )
}
