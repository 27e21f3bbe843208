// Wires that several files' tests use.
import ./geometry { Point, Wire }

pub type Degrees = Int where 0 <= it < 360

// The point of the rim that's this far clockwise from the top.
pub fn rim_at(degrees: Int) -> Point {
  angle = F64(degrees).to_radians()
  Point {
    x: (5000.0 * angle.sin()).round().to_int_clamped(-5000, 5000),
    y: (-5000.0 * angle.cos()).round().to_int_clamped(-5000, 5000),
  }
}

// One wire that visits each of these places on the rim.
pub fn wires_through(stops: [Int]) -> List<Wire> {
  var wires = List<Wire>()
  for i in 1..stops.size {
    if stops[i - 1] != stops[i] {
      wires.push(Wire { from: rim_at(stops[i - 1]), to: rim_at(stops[i]) })
    }
  }

  wires
}
