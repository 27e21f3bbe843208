// Wires, orders and stacks that several files' tests use.
import json
import ./design { Beads, Design, Draft }
import ./drawer { Drawer, Drawers }
import ./geometry { Point, Wire }
import ./hoop { Hoop }
import ./job { Job }
import ./order { Lot, Order }
import ./shelf { OwnOrder, Shelf }
import ./sieve { Sieve }
import ./stack { Stack }

pub type Degrees = Int where 0 <= it < 360

// The point of the rim that's this far clockwise from the top.
pub fn rim_at(degrees: Int) -> Point {
  angle = F64(degrees).to_radians()
  Point {
    x: (5000.0 * angle.sin()).round().to_int_clamped(-5000, 5000),
    y: (-5000.0 * angle.cos()).round().to_int_clamped(-5000, 5000),
  }
}

// One wire that visits each of these places on the rim.
pub fn wires_through(stops: [Int]) -> List<Wire> {
  var wires = List<Wire>()
  for i in 1..stops.size {
    if stops[i - 1] != stops[i] {
      wires.push(Wire { from: rim_at(stops[i - 1]), to: rim_at(stops[i]) })
    }
  }

  wires
}

// An order for three sizes, on two hoops whose six notches are 50, 87 or 100 mm apart.
pub fn sample_order(spool_mm: Size = 2000) -> Order {
  Order {
    id: "sample",
    title: "Sample",
    note: "",
    lots: [
      Lot { glass: :amber, width: 400, count: 2 },
      Lot { glass: :jade, width: 260, count: 3 },
      Lot { glass: :rose, width: 100, count: 7 },
    ],
    hoops: [Hoop.evenly_notched(6), Hoop.evenly_notched(6)],
    spool_mm,
    best_weaves: [[0, 2, 4, 0, 3], [3, 5, 1, 3, 0, 2, 5]],
  }
}

pub fn stack_of(order: Order, weaves: [List<Int>]) -> Stack {
  job = Job.restore(order, weaves)
  Stack(job, job.strands.map(strand => Sieve(strand.wires())))
}

// Each size is given as its count and its width.
pub fn draft_of(title: Str, sizes: [(Int, Int)], hoops: [Int], spool_mm: Int) -> Draft {
  Draft { title, beads: sizes.map(((count, mm)) => Beads { count, mm }), hoops, spool_mm }
}

pub fn buttons(title: Str = "Buttons") -> Design { draft_of(title, [(3, 36), (9, 12)], [8], 400) }

pub fn three_sizes() -> Design {
  draft_of("Three", [(2, 32), (4, 23), (12, 10)], [8, 9], 1000)
}

// Twenty orders like Buttons, whose titles are "1" to "20".
pub fn full_shelf() -> Shelf {
  var shelf = Shelf()
  for number in 1..=20 { shelf.add(buttons("{number}")) }
  shelf
}

pub fn orders_on(shelf: Shelf) -> List<OwnOrder> {
  shelf.designs().filter_map(design => shelf.own_order(design))
}

// These orders as they're saved, if each was written with the spool that it has now.
pub fn drawers_of(shelf: Shelf) -> Drawers {
  var drawers = Drawers()
  for place, order in orders_on(shelf) {
    drawers[json.encode(order.design)] = Drawer { place, order }
  }

  drawers
}

// The text that the earlier version saved these orders as.
pub fn old_text_of(shelf: Shelf) -> Text {
  `{"cards":` + json.encode(shelf.designs().map(design => (design, shelf.card(design)))) + `}`
}
