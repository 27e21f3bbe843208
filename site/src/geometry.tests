const across = Wire { from: Point { x: -5000, y: 0 }, to: Point { x: 5000, y: 0 } }
const slanted = Wire { from: Point { x: -3000, y: -4000 }, to: Point { x: 3000, y: 4000 } }

fn circle(x: Coordinate, y: Coordinate, width: Width) -> Circle {
  Circle { center: Point { x, y }, width }
}

test "an empty hoop takes a circle as wide as itself, and no wider" {
  expect fits([], circle(0, 0, 1000))
  expect not fits([], circle(0, 0, 1001))
  expect not fits([], circle(1, 0, 1000))
}

test "a circle may touch the wire and the rim, but not overlap either" {
  expect fits([across], circle(0, 2500, 500))
  expect not fits([across], circle(0, 2499, 500))
  expect not fits([across], circle(0, 2501, 500))
}

test "the distance to a slanted wire is measured square to it" {
  // This center is 10 mm from the wire.
  expect fits([slanted], circle(800, -600, 200))
  expect not fits([slanted], circle(800, -600, 201))
}

test "a circle has to clear every wire" {
  expect fits([across], circle(1500, 2000, 100))
  expect not fits([across, slanted], circle(1500, 2000, 100))
}

test "points share a hole unless a wire runs between them" {
  wires = [across, slanted]
  expect sides(wires, Point { x: 3000, y: 100 }) == sides(wires, Point { x: 2000, y: 2000 })
  expect sides(wires, Point { x: 3000, y: 100 }) != sides(wires, Point { x: 3000, y: -100 })
}
