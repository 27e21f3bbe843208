test "a notch at any angle is less than 0.0075 mm from its exact place" {
  for degrees in 0..360 {
    point = Hoop { angles: [degrees] }.point(0)
    from_the_right = F64(degrees - 90).to_radians()
    (x, y) = (5000.0 * from_the_right.cos(), 5000.0 * from_the_right.sin())
    expect (F64(point.x) - x).hypot(F64(point.y) - y) < 0.75
  }
}

test "even notches are at the nearest whole degrees" {
  expect Hoop.evenly_notched(6).angles == [0, 60, 120, 180, 240, 300]
  expect Hoop.evenly_notched(7).angles == [0, 51, 103, 154, 206, 257, 309]
}
