// What it means for a circle to fit. Everything here is in whole numbers, so no answer depends on
// how a float was rounded.
import ./inequalities

// Positions are counted in steps of a hundredth of a millimeter from the middle of the hoop, with y
// pointing down.
pub const steps_per_mm = 100
pub const hoop_radius = 50 * steps_per_mm

pub type Coordinate = Int where -hoop_radius <= it <= hoop_radius
pub data Point { x: Coordinate, y: Coordinate }

// Widths are counted in tenths of a millimeter. The limit is one more than the hoop's own width, so
// that there's always a next width to try.
pub type Width = Int where 1 <= it <= 1001
pub const steps_per_half_width = steps_per_mm / 10 / 2

pub data Circle { center: Point, width: Width }

// A straight stretch of wire from rim to rim. It has no thickness.
pub data Wire { from: Point, to: Point }

pub fn Circle.radius(self) -> Int { @width * steps_per_half_width }

pub fn Wire.squared_length(self) -> Int {
  (@to.x - @from.x) * (@to.x - @from.x) + (@to.y - @from.y) * (@to.y - @from.y)
}

// How far a point is from the wire, times the wire's length. The sign says which side it's on.
pub fn Wire.offset(self, point: Point) -> Int {
  (@to.x - @from.x) * (point.y - @from.y) - (@to.y - @from.y) * (point.x - @from.x)
}

// A circle that only touches the wire still clears it.
pub fn Wire.clears(self, circle: Circle) -> Bool {
  offset = @offset(circle.center)
  offset * offset >= circle.radius() * circle.radius() * @squared_length()
}

pub fn Circle.is_in_hoop(self) -> Bool {
  room = hoop_radius - @radius()
  room >= 0 and @center.x * @center.x + @center.y * @center.y <= room * room
}

pub fn fits(wires: [Wire], circle: Circle) -> Bool {
  circle.is_in_hoop() and wires.all(wire => wire.clears(circle))
}

// Names the hole that a point is in, by which side of each wire it's on. Every wire runs right
// across the hoop, so two points share a hole just when no wire has them on different sides.
pub fn sides(wires: [Wire], point: Point) -> List<Bool> {
  wires.map(wire => wire.offset(point) > 0)
}

// No part of a wire is inside a circle that clears it. The part in question is `along / parts` of
// the way from one end, and both sides of the claim are scaled by `parts` to stay whole.
pub proof fn no_wire_cuts_a_circle_that_clears_it(
  wire: Wire,
  circle: Circle,
  along: Int,
  parts: Int,
) {
  require wire.clears(circle) and wire.squared_length() > 0

  spec dx = wire.to.x - wire.from.x
  spec dy = wire.to.y - wire.from.y
  spec x = (wire.from.x - circle.center.x) * parts + dx * along
  spec y = (wire.from.y - circle.center.y) * parts + dy * along
  spec reach = circle.radius() * parts
  claim x * x + y * y >= reach * reach

  // Measured square to the wire, every part of it is equally far from the center.
  prove dy * x - dx * y == wire.offset(circle.center) * parts
  inequalities.stretch(wire.offset(circle.center), circle.radius(), wire.squared_length(), parts)
  inequalities.no_shorter_than_its_shadow(x, y, dy, -dx, reach)
}

// No part of a circle that's in the hoop sticks out past the rim.
pub proof fn a_circle_in_the_hoop_stays_inside_the_rim(circle: Circle, point: Point) {
  spec x = point.x - circle.center.x
  spec y = point.y - circle.center.y

  require circle.is_in_hoop() and x * x + y * y <= circle.radius() * circle.radius()

  claim point.x * point.x + point.y * point.y <= hoop_radius * hoop_radius

  inequalities.triangle(
    circle.center.x,
    circle.center.y,
    hoop_radius - circle.radius(),
    x,
    y,
    circle.radius(),
  )
}
