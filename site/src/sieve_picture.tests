import ./geometry { Point }

test "a hole that's exactly a bead's width is drawn as letting it through" {
  kept = Lot { glass: :amber, width: 340, count: 1 }
  dropped = Lot { glass: :cobalt, width: 140, count: 1 }
  circles = [139, 140, 339, 340].map(width => Circle { center: Point { x: 0, y: 0 }, width })
  expect circles.map(circle => effect_of(circle, kept, dropped)) == [:block, :pass, :pass, :leak]
}
