// Positions and velocities for drawing and for the shake, in millimeters. No rule depends on these.
import ./geometry { Coordinate, Point, Width, steps_per_mm }

pub data Vector { x: F64 = 0.0, y: F64 = 0.0 }
pub Vector is vector

pub const hoop_radius_mm = F64(geometry.hoop_radius) / F64(steps_per_mm)

pub fn radius_mm(width: Width) -> F64 { F64(width) / 20.0 }

pub fn Vector.at(point: Point) -> Vector {
  Vector { x: F64(point.x), y: F64(point.y) } / F64(steps_per_mm)
}

pub fn Vector.toward(radians: F64) -> Vector { Vector { x: radians.cos(), y: radians.sin() } }

pub fn Vector.nearest_point(self) -> Point { Point { x: coordinate(@x), y: coordinate(@y) } }

fn coordinate(mm: F64) -> Coordinate {
  (mm * F64(steps_per_mm)).round().to_int_clamped(-geometry.hoop_radius, geometry.hoop_radius)
}

pub fn Vector.dot(self, other: Vector) -> F64 { @x * other.x + @y * other.y }
pub fn Vector.length(self) -> F64 { (@x * @x + @y * @y).sqrt() }

// A vector of zero has no direction, and stays zero.
pub fn Vector.with_length(self, length: F64) -> Vector {
  if @length() == 0.0 { self } else { self * (length / @length()) }
}

// The vector as SVG's paths and transforms take it.
pub fn Vector.svg(self) -> Text { "{@x.round_to(2)} {@y.round_to(2)}" }
