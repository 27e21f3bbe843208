// A patch is a rectangle of places where a circle's center could be. Its questions are answered for
// all of those places at once, which is what lets a survey cover the whole hoop quickly.
import ./geometry { Circle, Coordinate, Point, Width, Wire, fits, hoop_radius, sides }
import ./inequalities

// The edges belong to the patch.
pub data Patch { left: Coordinate, right: Coordinate, top: Coordinate, bottom: Coordinate }
  where left <= right and top <= bottom

pub const whole_hoop = Patch {
  left: -hoop_radius,
  right: hoop_radius,
  top: -hoop_radius,
  bottom: hoop_radius,
}

pub fn Patch.has(self, point: Point) -> Bool {
  @left <= point.x <= @right and @top <= point.y <= @bottom
}

pub fn Patch.middle(self) -> Point {
  Point { x: (@left + @right).floor_div(2), y: (@top + @bottom).floor_div(2) }
}

// This is 0 for a patch that's a single point.
pub fn Patch.span(self) -> Int { (@right - @left) + (@bottom - @top) }

// Cuts across the longer side.
pub fn Patch.halves(self) -> (Patch, Patch) {
  require @span() > 0
  claim result.0.span() < @span() and result.1.span() < @span()
  claim every point: Point {
    if @has(point) { result.0.has(point) or result.1.has(point) }
  }

  middle = @middle()
  if @right - @left > @bottom - @top {
    (Patch { ..self, right: middle.x }, Patch { ..self, left: middle.x + 1 })
  } else {
    (Patch { ..self, bottom: middle.y }, Patch { ..self, top: middle.y + 1 })
  }
}

// The least and the greatest offset from the wire, which are at opposite corners.
fn Patch.offsets(self, wire: Wire) -> (Int, Int) {
  claim if @span() == 0 { result.0 == wire.offset(@middle()) and result.1 == result.0 }
  claim every point: Point {
    if @has(point) { result.0 <= wire.offset(point) <= result.1 }
  }

  (low_x, high_x) = if wire.to.y > wire.from.y { (@right, @left) } else { (@left, @right) }
  (low_y, high_y) = if wire.to.x > wire.from.x { (@top, @bottom) } else { (@bottom, @top) }
  (wire.offset(Point { x: low_x, y: low_y }), wire.offset(Point { x: high_x, y: high_y }))
}

// Whether no wire runs through the patch.
pub fn Patch.is_in_one_hole(self, wires: [Wire]) -> Bool {
  claim if @span() == 0 { result }
  claim every point: Point {
    if result and @has(point) { sides(wires, point) == sides(wires, @middle()) }
  }

  wires.all(wire => {
    (low, high) = @offsets(wire)
    low > 0 or high <= 0
  })
}

fn Patch.is_too_near_wire(self, wire: Wire, width: Width) -> Bool {
  claim if @span() == 0 {
    result == not wire.clears(Circle { center: @middle(), width })
  }

  claim every circle: Circle {
    if result and @has(circle.center) and circle.width >= width { not wire.clears(circle) }
  }

  (low, high) = @offsets(wire)
  farthest = max(-low, high)
  prove if low == high { farthest * farthest == low * low }
  radius = width * geometry.steps_per_half_width
  prove every circle: Circle {
    if @has(circle.center) and circle.width >= width and wire.clears(circle) {
      farthest * farthest >= radius * radius * wire.squared_length()
    }
  } by {
    inequalities.loosen(
      wire.offset(circle.center),
      farthest,
      circle.radius(),
      radius,
      wire.squared_length(),
    )
  }

  farthest * farthest < radius * radius * wire.squared_length()
}

fn Patch.is_too_near_rim(self, width: Width) -> Bool {
  claim every circle: Circle {
    if result and @has(circle.center) and circle.width >= width { not circle.is_in_hoop() }
  }

  innermost = Point { x: max(@left, min(0, @right)), y: max(@top, min(0, @bottom)) }
  not Circle { center: innermost, width }.is_in_hoop()
}

// If this is true, no circle of this width or more fits with its center in the patch. It can be
// false even so, when it takes several wires to rule out the different parts.
pub fn Patch.rules_out(self, wires: [Wire], width: Width) -> Bool {
  claim if @span() == 0 {
    result == not fits(wires, Circle { center: @middle(), width })
  }

  claim every circle: Circle {
    if result and @has(circle.center) and circle.width >= width { not fits(wires, circle) }
  }

  @is_too_near_rim(width) or wires.any(wire => @is_too_near_wire(wire, width))
}
