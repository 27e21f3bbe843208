import ./design
import ./geometry { fits }
import ./helpers { draft_of, stack_of }
import ./order { Order }
import ./order_book { orders }

fn shake_of(order: Order, weaves: [List<Int>], seed: Int) -> Shake {
  Shake(stack_of(order, weaves), seed)
}

fn finished(order: Order, weaves: [List<Int>], seed: Int) -> Shake {
  var shake = shake_of(order, weaves, seed)
  shake.finish()
  shake
}

test "sound sieves leave every bead at its own level, in good time" {
  set_time_limit(120s)
  order = orders[each(0..orders.size)]
  for seed in 0..4 {
    shake = finished(order, order.best_weaves, seed)
    expect shake.batch.beads.all(bead => bead.level == bead.lot)
    expect shake.bodies.all(body => not body.is_falling())
    expect shake.seconds < 12.0
  }
}

// The top sieve's one way through is 22.004 mm wide, and its amber beads are 22.
test "beads find a hole that's only a hair wider than they are" {
  weaves = [[3, 6, 10, 2, 7, 0, 8, 2, 0].list(), orders[8].best_weaves[1]]
  expect finished(orders[8], weaves, each(0..4)).batch.beads.all(bead => bead.level == bead.lot)
}

type OrderNumber = Size where it < 10

// Each hoop starts from its best weave, and the extra stretches tighten it as far as the spool
// lasts.
test "whatever the weave, a shake ends with no bead above a hole that it belongs below" (
  number: OrderNumber,
  unpicked: u8,
  extra: [u8; 3],
  seed: Int,
) {
  set_time_limit(120s)
  order = orders[number]
  weaves = List.filled_by(order.hoops.size, level => {
    best = order.best_weaves[level]
    best[..best.size - unpicked % 3] + extra.map(choice => choice % order.hoops[level].angles.size)
  })

  batch = finished(order, weaves, seed).batch
  above = batch.beads.filter(bead => bead.level < bead.lot)
  expect above.all(bead => batch.sieves[bead.level].openings(order.lots[bead.lot].width).is_empty())
}

// These are the most beads, the widest and the closest in size that an own order can have. Each
// weave leaves few ways through.
const crowds: List<(List<(Int, Int)>, List<Int>, List<List<Int>>)> = [
  ([(3, 40), (18, 8)], [8], [[0, 3, 7, 4]]),
  ([(1, 32), (5, 31)], [8], [[3, 6, 2, 7]]),
  ([(1, 26), (8, 25)], [6], [[0, 2, 4, 0, 3, 1, 4]]),
  ([(8, 26), (1, 24)], [6], [[0, 2, 4, 0, 3, 1, 4]]),
  ([(1, 26), (1, 24), (20, 14)], [6, 9], [[0, 2, 4, 0, 3, 1, 4], [6, 7, 3, 8, 5, 3, 0, 5, 2, 1]]),
  ([(20, 11), (20, 10), (20, 8)], [12, 12], [[0, 6], [0, 6]]),
]

test "a shake of the most crowded own orders gets every smaller bead through" {
  set_time_limit(120s)
  (sizes, hoops, weaves) = crowds[each(0..crowds.size)]
  order = design.order_of(design.approve(draft_of("Crowd", sizes, hoops, 3000)))
  for seed in 0..4 {
    shake = finished(order, weaves, seed)
    expect shake.batch.beads.all(bead => bead.level >= bead.lot) and shake.seconds < 20.0
  }
}

test "a bead is only ever seen falling where it fits, and never outside the rim" {
  order = orders[each(4, 6)]
  var shake = shake_of(order, order.best_weaves, 1)
  while not shake.is_over() {
    shake.advance(0.03)
    for i, body in shake.bodies {
      expect body.position.length() + body.radius < 50.01
      level = shake.batch.beads[i].level
      if body.is_falling() and level > 0 {
        circle = Circle { center: body.position.nearest_point(), width: shake.width(i) }
        expect fits(shake.batch.sieves[level - 1].wires, circle)
      }
    }
  }
}

test "everything falls through an empty hoop" {
  batch = finished(orders[0], [], 1).batch
  expect batch.tally(0) == [0, 3] and batch.tally(1) == [0, 9]
}

test "a shake ends even if nothing can fall" {
  // The widest of these holes is 19.9 mm, and the smaller beads are 25 mm.
  shake = finished(Order { ..orders[4], spool_mm: 999 }, orders[5].best_weaves, 1)
  expect shake.batch.tally(1) == [4, 0] and shake.seconds < 5.0
}

test "a shake ends the same way at any frame rate" {
  var slow = shake_of(orders[0], [[0, 3, 1, 4]], 5)
  while not slow.is_over() { slow.advance(0.047) }
  expect slow.bodies == finished(orders[0], [[0, 3, 1, 4]], 5).bodies
}

test "no beads overlap in the tray" {
  bodies = body.in_tray(orders[each(0..orders.size)].lots)
  for i, a in bodies {
    for b in bodies[..i] {
      expect (a.position - b.position).length() > a.radius + b.radius - 0.2
    }
  }
}
