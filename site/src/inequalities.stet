// Facts of algebra that the proofs about circles rest on. None of this runs.

proof fn scale(small: Int, large: Int, factor: Int) {
  require small <= large and factor >= 0
  claim small * factor <= large * factor
}

proof fn squares_keep_order(a: Int, b: Int) {
  claim if 0 <= a < b { a * a < b * b }
}

pub proof fn stretch(a: Int, b: Int, weight: Int, factor: Int) {
  require a * a >= b * b * weight
  claim (a * factor) * (a * factor) >= (b * factor) * (b * factor) * weight
}

pub proof fn loosen(a: Int, larger_a: Int, b: Int, smaller_b: Int, weight: Int) {
  require a * a >= b * b * weight and weight >= 0
  require -larger_a <= a <= larger_a and 0 <= smaller_b <= b
  claim larger_a * larger_a >= smaller_b * smaller_b * weight
}

proof fn cauchy_schwarz(ax: Int, ay: Int, bx: Int, by: Int) {
  claim (ax * bx + ay * by) * (ax * bx + ay * by) <= (ax * ax + ay * ay) * (bx * bx + by * by)

  // The two sides differ by the square of the cross product.
  spec cross = ax * by - ay * bx
  prove cross * cross >= 0
}

// If (x, y) goes at least `length` in the direction of (dx, dy), then it's at least that long.
pub proof fn no_shorter_than_its_shadow(x: Int, y: Int, dx: Int, dy: Int, length: Int) {
  require dx * dx + dy * dy > 0
  require (dx * x + dy * y) * (dx * x + dy * y) >= length * length * (dx * dx + dy * dy)
  claim x * x + y * y >= length * length

  cauchy_schwarz(dx, dy, x, y)
}

// Two steps, no longer than `a` and `b`, go no further than `a + b`.
pub proof fn triangle(ax: Int, ay: Int, a: Int, bx: Int, by: Int, b: Int) {
  require a >= 0 and ax * ax + ay * ay <= a * a
  require b >= 0 and bx * bx + by * by <= b * b
  claim (ax + bx) * (ax + bx) + (ay + by) * (ay + by) <= (a + b) * (a + b)

  cauchy_schwarz(ax, ay, bx, by)
  scale(ax * ax + ay * ay, a * a, bx * bx + by * by)
  squares_keep_order(a * b, ax * bx + ay * by)
}

// A factor that both sides share can be left out.
pub proof fn shrink(a: Int, b: Int, weight: Int, factor: Int) {
  require (a * factor) * (a * factor) >= (b * factor) * (b * factor) * weight and factor > 0
  claim a * a >= b * b * weight
}

pub proof fn no_leg_is_longer(x: Int, y: Int, length: Int) {
  require x * x + y * y <= length * length and length >= 0
  claim -length <= x <= length and -length <= y <= length
}

// If (x, y) is no longer than `length`, it goes no further than that in the direction of (dx, dy).
pub proof fn no_shadow_is_longer(dx: Int, dy: Int, x: Int, y: Int, length: Int) {
  require x * x + y * y <= length * length
  claim (dx * x + dy * y) * (dx * x + dy * y) <= length * length * (dx * dx + dy * dy)

  cauchy_schwarz(dx, dy, x, y)
}

// Measured in units of √weight, `a` is at least `far` from zero and `b` is at most `near`. So their
// sum is at least the difference from zero, and on the same side of it as `a`.
pub proof fn take_away(a: Int, far: Int, b: Int, near: Int, weight: Int) {
  require 0 <= near < far and weight >= 0
  require a * a >= far * far * weight and b * b <= near * near * weight
  require weight > 0 or a == 0
  claim (a + b) * (a + b) >= (far - near) * (far - near) * weight
  claim (a + b > 0) == (a > 0)

  scale(far * far * weight, a * a, near * near)
  squares_keep_order(a.abs() * near, b.abs() * far)
  prove b.abs() * far <= a.abs() * near
  spec sum = (a + b).abs()
  scale(a.abs() - b.abs(), sum, far)
  stretch(a, far, weight, far - near)
  loosen(a * (far - near), sum * far, far * (far - near), far * (far - near), weight)
}
