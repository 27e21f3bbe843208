// The workshop's orders, from the easiest to the hardest. The best weaves were found by a computer
// search, and a shorter one may exist.
import ./hoop { Hoop }
import ./order { Glass, Lot, Order }

// With some notches and beads, a hole can be too close to a bead's width for the grid to tell
// whether it passes, and close_calls.tests fails. Turning the whole hoop moves the grid under it
// without changing the holes, which is why three of these are turned.
const worn_hoop = Hoop.notched_at([0, 28, 75, 104, 150, 196, 222, 270, 322], turn_tenths: -60)
const paired_hoop = Hoop.notched_at([0, 22, 72, 94, 144, 166, 216, 238, 288, 310])

const gapped_hoop =
  Hoop.notched_at([32, 62, 92, 122, 150, 180, 210, 238, 268, 298, 328], turn_tenths: 10)

const hand_cut_hoop =
  Hoop.notched_at([0, 20, 58, 84, 126, 148, 180, 218, 240, 282, 304, 338], turn_tenths: -31)

fn beads(count: Size, glass: Glass, mm: Int) -> Lot { Lot { glass, width: mm * 10, count } }

pub const orders: List<Order> = [
  Order {
    id: "curtain",
    title: "The baker's curtain",
    note: "The amber is for the shop door, and someone has tipped the blue ones in with it.",
    lots: [beads(3, :amber, 34), beads(9, :cobalt, 14)],
    hoops: [Hoop.evenly_notched(6)],
    spool_mm: 480,
    best_weaves: [[0, 2, 4, 0, 3]],
  },
  Order {
    id: "floats",
    title: "Floats for the ferry",
    note: "There's hardly any wire left on this spool. Must the wires cross at all?",
    lots: [beads(3, :jade, 33), beads(9, :pearl, 15)],
    hoops: [Hoop.evenly_notched(8)],
    spool_mm: 400,
    best_weaves: [[3, 6, 2, 7]],
  },
  Order {
    id: "abacus",
    title: "The school abacus",
    note: "With nine notches, no wire runs through the middle. Watch what's left open there.",
    lots: [beads(4, :cobalt, 28), beads(12, :amber, 13)],
    hoops: [Hoop.evenly_notched(9)],
    spool_mm: 600,
    best_weaves: [[7, 4, 1, 8, 4, 0]],
  },
  Order {
    id: "bridle",
    title: "A bridle for the fair",
    note: "Seven notches don't go far. You'll have to come back to some of them.",
    lots: [beads(5, :violet, 26), beads(13, :aqua, 12)],
    hoops: [Hoop.evenly_notched(7)],
    spool_mm: 700,
    best_weaves: [[3, 5, 0, 3, 1, 5, 2]],
  },
  Order {
    id: "twins",
    title: "Necklaces for the twins",
    note: "These are nearly the same size. String it too tightly, and nothing will fall at all.",
    lots: [beads(4, :amber, 27), beads(4, :aqua, 25)],
    hoops: [paired_hoop],
    spool_mm: 640,
    best_weaves: [[4, 8, 3, 6, 9, 2]],
  },
  Order {
    id: "chandelier",
    title: "The theater's chandelier",
    note: "The beads are finer, and the holes along the rim are the ones that get forgotten.",
    lots: [beads(8, :pearl, 20), beads(20, :violet, 9)],
    hoops: [paired_hoop],
    spool_mm: 1020,
    best_weaves: [[7, 0, 3, 6, 1, 4, 8, 0, 5, 6]],
  },
  Order {
    id: "loom",
    title: "Three sizes for the loom",
    note: "Three sizes take two sieves, one above the other. They share a single spool.",
    lots: [beads(2, :amber, 32), beads(4, :jade, 23), beads(12, :pearl, 10)],
    hoops: [Hoop.evenly_notched(8), Hoop.evenly_notched(9)],
    spool_mm: 1280,
    best_weaves: [[7, 4, 0, 3], [6, 7, 3, 8, 5, 3, 0, 5, 2, 1]],
  },
  Order {
    id: "veil",
    title: "A wedding veil",
    note: "Whatever you save on the top sieve, you'll be glad of on the one below.",
    lots: [beads(3, :pearl, 26), beads(7, :rose, 18), beads(16, :aqua, 8)],
    hoops: [Hoop.evenly_notched(12), Hoop.evenly_notched(9)],
    spool_mm: 1600,
    best_weaves: [[6, 2, 1, 7, 8, 0], [5, 1, 8, 6, 2, 5, 8, 2, 4, 8, 3]],
  },
  Order {
    id: "wreck",
    title: "Salvage from the wreck",
    note: "Both hoops are battered, and the top one has to tell 25 mm from 22.",
    lots: [beads(3, :aqua, 25), beads(4, :amber, 22), beads(13, :violet, 10)],
    hoops: [gapped_hoop, worn_hoop],
    spool_mm: 1450,
    best_weaves: [[10, 1, 2, 9, 3, 4, 8], [2, 6, 8, 2, 7, 1, 6, 5, 3]],
  },
  Order {
    id: "window",
    title: "The rose window",
    note: "This is the finest work that the shop has ever taken on. Take your time.",
    lots: [beads(6, :cobalt, 20), beads(10, :rose, 14), beads(18, :amber, 8)],
    hoops: [hand_cut_hoop, Hoop.evenly_notched(12)],
    spool_mm: 2550,
    best_weaves: [
      [10, 6, 5, 0, 6, 11, 8, 4, 1],
      [5, 2, 0, 9, 6, 1, 5, 0, 7, 11, 8, 6, 3, 0, 6, 11],
    ],
  },
]
