import ./helpers { Degrees, wires_through }
import ./sieve { Sieve }

fn surrounds(shape: [Vector], point: Vector) -> Bool {
  shape.size >= 3
    and shape.size.all_below(
      i => cross(shape[(i + 1) % shape.size] - shape[i], point - shape[i]) > -1e-6
    )
}

test "each hole's outline goes round its own circle and no other" (stops: [Degrees; 6]) {
  sieve = Sieve(wires_through(stops.map(stop => Int(stop))))
  for hole, _ in sieve.holes {
    shape = corners(sieve.wires, hole)
    for other, circle in sieve.holes {
      expect surrounds(shape, Vector.at(circle.center)) == (other == hole)
    }
  }
}
