test "a notch at any angle is less than 0.0075 mm from its exact place" {
  for tenths in -3600..3600 {
    point = Hoop { angles: [tenths] }.point(0)
    from_the_right = (F64(tenths - 900) / 10.0).to_radians()
    (x, y) = (5000.0 * from_the_right.cos(), 5000.0 * from_the_right.sin())
    expect (F64(point.x) - x).hypot(F64(point.y) - y) < 0.75
  }
}

test "even notches are at the nearest whole degrees" {
  expect Hoop.evenly_notched(6).angles == [0, 600, 1200, 1800, 2400, 3000]
  expect Hoop.evenly_notched(7).angles == [0, 510, 1030, 1540, 2060, 2570, 3090]
}

expect Hoop.notched_at([0, 20], turn_tenths: -31).degrees(1) == 16.9
