// Facts of algebra that the proofs about circles rest on. None of this runs.

proof fn scale(small: Int, large: Int, factor: Int) {
  require small <= large and factor >= 0
  claim small * factor <= large * factor
}

proof fn squares_keep_order(a: Int, b: Int) {
  claim if 0 <= a < b { a * a < b * b }
}

pub proof fn stretch(a: Int, b: Int, weight: Int, factor: Int) {
  require a * a >= b * b * weight
  claim (a * factor) * (a * factor) >= (b * factor) * (b * factor) * weight
}

pub proof fn loosen(a: Int, larger_a: Int, b: Int, smaller_b: Int, weight: Int) {
  require a * a >= b * b * weight and weight >= 0
  require -larger_a <= a <= larger_a and 0 <= smaller_b <= b
  claim larger_a * larger_a >= smaller_b * smaller_b * weight
}

proof fn cauchy_schwarz(ax: Int, ay: Int, bx: Int, by: Int) {
  claim (ax * bx + ay * by) * (ax * bx + ay * by) <= (ax * ax + ay * ay) * (bx * bx + by * by)

  // The two sides differ by the square of the cross product.
  spec cross = ax * by - ay * bx
  prove cross * cross >= 0
}

// If (x, y) goes at least `length` in the direction of (dx, dy), then it's at least that long.
pub proof fn no_shorter_than_its_shadow(x: Int, y: Int, dx: Int, dy: Int, length: Int) {
  require dx * dx + dy * dy > 0
  require (dx * x + dy * y) * (dx * x + dy * y) >= length * length * (dx * dx + dy * dy)
  claim x * x + y * y >= length * length

  cauchy_schwarz(dx, dy, x, y)
}

// Two steps, no longer than `a` and `b`, go no further than `a + b`.
pub proof fn triangle(ax: Int, ay: Int, a: Int, bx: Int, by: Int, b: Int) {
  require a >= 0 and ax * ax + ay * ay <= a * a
  require b >= 0 and bx * bx + by * by <= b * b
  claim (ax + bx) * (ax + bx) + (ay + by) * (ay + by) <= (a + b) * (a + b)

  cauchy_schwarz(ax, ay, bx, by)
  scale(ax * ax + ay * ay, a * a, bx * bx + by * by)
  squares_keep_order(a * b, ax * bx + ay * by)
}
