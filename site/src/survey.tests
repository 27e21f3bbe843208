import ./helpers { Degrees, wires_through }

fn widths(stops: [Int]) -> List<Int> {
  find_holes(wires_through(stops)).values().map(circle => Int(circle.width)).sorted()
}

test "an empty hoop is one hole, and a wire across the middle halves it" {
  expect widths([]) == [1000]
  expect widths([0, 180]) == [500, 500]
}

test "a triangle takes its incircle, and leaves three holes along the rim" {
  // The sides are 70.71, 70.71 and 100 mm, so the incircle is 70.71 + 70.71 - 100 across.
  expect widths([0, 90, 180, 0]) == [146, 146, 414, 500]

  // Rounding the corners to a hundredth of a millimeter leaves this one just short of 50 mm.
  expect widths([0, 120, 240, 0]) == [250, 250, 250, 499]
}

test "three wires that cross at one point leave no extra hole there" {
  // A sixth of the hoop takes a circle a third as wide as the hoop. Two of the sixths are cut into
  // an equilateral triangle, which takes 50 / √3 mm, and a sliver of 6.7 mm, give or take the
  // rounding.
  expect widths([0, 180, 120, 300, 240, 60]) == [66, 67, 288, 288, 333, 333, 333, 333]
}

test "a strip between parallel wires takes a circle as wide as the strip" {
  expect widths([30, 150, 210, 330]) == [67, 250, 250, 500]
}

// How wide a circle round this point could be, in tenths of a millimeter. It's worked out in
// floats, from the nearest point of each wire, so it shares nothing with the survey.
fn room_at(wires: [Wire], x: F64, y: F64) -> F64 {
  var nearest = 5000.0 - x.hypot(y)
  for wire in wires {
    (from_x, from_y) = (F64(wire.from.x), F64(wire.from.y))
    (dx, dy) = (F64(wire.to.x) - from_x, F64(wire.to.y) - from_y)
    along = (((x - from_x) * dx + (y - from_y) * dy) / (dx * dx + dy * dy)).clamp(0.0, 1.0)
    nearest = min(nearest, (from_x + along * dx - x).hypot(from_y + along * dy - y))
  }

  nearest / 5.0
}

test "the survey agrees with a ruler laid all over the hoop" (stops: [Degrees; 7]) {
  set_time_limit(120s)
  wires = wires_through(stops.map(stop => Int(stop)))
  holes = find_holes(wires)
  for _, circle in holes {
    room = room_at(wires, F64(circle.center.x), F64(circle.center.y))
    expect F64(circle.width) - 0.001 <= room < F64(circle.width) + 1.001
  }

  for x in -4900..=4900 by 350 {
    for y in -4900..=4900 by 350 {
      width = holes.get(sides(wires, Point { x, y }))?.width else narrowest_hole - 1
      expect room_at(wires, F64(x), F64(y)) < F64(width) + 1.001
    }
  }
}

test "the quick search finds room for the widest hole's circle, and no more" (stops: [Degrees; 7]) {
  set_time_limit(120s)
  wires = wires_through(stops.map(stop => Int(stop)))
  widest = find_holes(wires).values().map(circle => circle.width).max() else panic("no holes")
  expect finds_room(wires, widest)
  expect not finds_room(wires, widest + 1)
}
