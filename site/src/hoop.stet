// A hoop and the notches round its rim.
import ./geometry { Coordinate, Point, Wire, hoop_radius, steps_per_mm }

// Each notch is given in tenths of a degree clockwise from the top, and is known by its place in
// this list.
pub data Hoop { angles: List<Int> }

pub fn Hoop.notched_at(degrees: [Int], turn_tenths: Int = 0) -> Hoop {
  Hoop { angles: degrees.map(whole => whole * 10 + turn_tenths) }
}

pub fn Hoop.evenly_notched(count: Int) -> Hoop {
  Hoop.notched_at(List.filled_by(count, i => (360 * i + count / 2) / count))
}

pub fn Hoop.has(self, notch: Int) -> Bool {
  claim result == (@angles.get(notch) is not none)

  0 <= notch < @angles.size
}

pub fn Hoop.degrees(self, notch: Int) -> F64 {
  require @has(notch)

  F64(@angles[notch]) / 10.0
}

pub fn Hoop.point(self, notch: Int) -> Point {
  require @has(notch)
  claim never panics

  angle = @degrees(notch).to_radians()
  Point { x: scaled(angle.sin()), y: scaled(-angle.cos()) }
}

fn scaled(fraction: F64) -> Coordinate {
  (fraction * F64(hoop_radius)).round().to_int_clamped(-hoop_radius, hoop_radius)
}

pub fn Hoop.wire(self, from: Int, to: Int) -> Wire {
  require @has(from) and @has(to)
  claim result.from == @point(from) and result.to == @point(to)
  claim never panics

  Wire { from: @point(from), to: @point(to) }
}

// What a stretch takes from the spool, to the nearest millimeter.
pub fn length_mm(wire: Wire) -> Int {
  spec half_mm = steps_per_mm / 2
  spec shortest = max(result * steps_per_mm - half_mm, 0)
  spec longest = result * steps_per_mm + half_mm
  claim shortest * shortest <= wire.squared_length() < longest * longest

  // No two points are this far apart, so adding up lengths can't overflow.
  claim 0 <= result <= 150
  claim never panics

  (wire.squared_length().isqrt() + steps_per_mm / 2) / steps_per_mm
}
