// The shapes of the holes, which are only used to color them in.
import ./geometry { Wire }
import ./vector { Vector, hoop_radius_mm }

// The corners of a hole, as cut from a square round the hoop. The picture trims off what's outside
// the rim.
pub fn corners(wires: [Wire], sides: [Bool]) -> List<Vector> {
  var shape = [(-1.0, -1.0), (1.0, -1.0), (1.0, 1.0), (-1.0, 1.0)].map(
    ((x, y)) => Vector { x, y } * hoop_radius_mm
  )
  for i, wire in wires {
    (from, to) = (Vector.at(wire.from), Vector.at(wire.to))
    shape = if sides[i] { keep_right_of(shape, from, to) } else { keep_right_of(shape, to, from) }
  }

  shape
}

fn keep_right_of(shape: [Vector], from: Vector, to: Vector) -> List<Vector> {
  var kept = List<Vector>()
  for i, corner in shape {
    next = shape[(i + 1) % shape.size]
    here = cross(to - from, corner - from)
    there = cross(to - from, next - from)
    if here > 0.0 { kept.push(corner) }
    if (here > 0.0) != (there > 0.0) {
      kept.push(corner + (next - corner) * (here / (here - there)))
    }
  }

  kept
}

fn cross(a: Vector, b: Vector) -> F64 { a.x * b.y - a.y * b.x }
