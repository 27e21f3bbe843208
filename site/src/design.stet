// What a player chooses in writing an order of their own, and the limits on it.
import json { Json }
import unicode
import ./hoop { Hoop }
import ./order { Glass, Lot, Order }

pub const longest_title = 40
pub const narrowest_mm = 8
pub const widest_mm = 40
pub const most_beads = 20
pub const most_bulk = 6000
pub const notch_counts: List<Int> = [6, 8, 9, 10, 12]
pub const shortest_spool_mm = 200
pub const longest_spool_mm = 3000

// The glass for each size, from the largest down.
pub const glasses: List<Glass> = [:amber, :cobalt, :pearl]

pub data Beads { count: Int, mm: Int }
pub Beads is Json

// An order as it was typed or sent, which may break any limit. `hoops` has each one's number of
// notches.
pub data Draft { title: Text, beads: List<Beads>, hoops: List<Int>, spool_mm: Int }
pub Draft is Json

// A draft that's within the limits. Equal designs are one order.
pub type Design = Draft where flaw_in(it) is none

pub type Flaw =
  | title
  | shape
  | width(lot: Size)
  | not_smaller(lot: Size)
  | count(lot: Size)
  | too_bulky(bulk: Int)
  | notches
  | too_close(lot: Size, mm: Int, notches: Int, nearest_mm: List<Int>)
  | spool

// These hoops allow a hole that the bead truly fits, with too little to spare for the grid to find.
// close_calls.tests shows that each of these pairs is misjudged, and that no other is.
pub table can_judge(notches: Int, mm: Int) -> Bool {
  8             | 19       => false
  10            | 13 or 20 => false
  9 or 10 or 12 | 25       => false
  _             | _        => true
}

// The notches of a hoop that has to keep or drop this lot, and couldn't judge it at this width.
fn misjudging_hoop(hoops: [Int], lot: Size, mm: Int) -> Int? {
  for level, notches in hoops {
    if lot - 1 <= level <= lot and not can_judge(notches, mm) { return notches }
  }

  none
}

// The one or two widths nearest to `wanted_mm` that all of this lot's hoops can judge.
fn nearest_widths(hoops: [Int], lot: Size, wanted_mm: Int) -> List<Int> {
  for gap in 1..=widest_mm - narrowest_mm {
    widths =
      [wanted_mm - gap, wanted_mm + gap].filter(mm => misjudging_hoop(hoops, lot, mm) is none)
    if not widths.is_empty() { return widths }
  }

  []
}

// The limits as the owner gave them.
spec fn is_allowed(draft: Draft) -> Bool {
  1 <= draft.title.char_count() <= 40
    and 2 <= draft.beads.size <= 3
    and (every beads in draft.beads { 8 <= beads.mm <= 40 and 1 <= beads.count <= 20 })
    and (every lot in 1..draft.beads.size { draft.beads[lot].mm < draft.beads[lot - 1].mm })
    and draft.beads.sum(beads => beads.count * beads.mm * beads.mm) <= 6000
    and draft.hoops.size == draft.beads.size - 1
    and (every notches in draft.hoops { notches is 6 | 8 | 9 | 10 | 12 })
    and (every level, notches in draft.hoops {
      can_judge(notches, draft.beads[level].mm) and can_judge(notches, draft.beads[level + 1].mm)
    })
    and 200 <= draft.spool_mm <= 3000
}

fn flaw_in(draft: Draft) -> Flaw? {
  claim (result is none) == is_allowed(draft)

  if not (1 <= draft.title.char_count() <= longest_title) { return :title }
  if not (1 <= draft.hoops.size <= 2) or draft.beads.size != draft.hoops.size + 1 { return :shape }
  for lot, beads in draft.beads {
    if not (narrowest_mm <= beads.mm <= widest_mm) { return :width(lot) }
    if lot > 0 and beads.mm >= draft.beads[lot - 1].mm { return :not_smaller(lot) }
    if not (1 <= beads.count <= most_beads) { return :count(lot) }
  }

  bulk = draft.beads.sum(beads => beads.count * beads.mm * beads.mm)
  if bulk > most_bulk { return :too_bulky(bulk) }
  if not draft.hoops.all(notches => notch_counts.has(notches)) { return :notches }
  for lot, beads in draft.beads {
    notches = misjudging_hoop(draft.hoops, lot, beads.mm) else continue
    return :too_close(lot, beads.mm, notches, nearest_widths(draft.hoops, lot, beads.mm))
  }

  if not (shortest_spool_mm <= draft.spool_mm <= longest_spool_mm) { return :spool }
  none
}

// The form and a link both make their order here, so they refuse the same ones.
pub fn approve(draft: Draft) -> Design {
  spec tidy = Draft { ..draft, title: unicode.trim(draft.title) }
  claim succeeds == is_allowed(tidy)
  claim if succeeds { result == tidy }

  trimmed = Draft { ..draft, title: unicode.trim(draft.title) }
  if flaw_in(trimmed) is some(flaw) { fail flaw }
  trimmed
}

// The same order on another spool, or none if that's outside the limits.
pub fn with_spool(design: Design, spool_mm: Int) -> Design? {
  claim (result is none) == not (200 <= spool_mm <= 3000)
  claim if result is some(changed) { changed == Draft { ..design, spool_mm } }

  Design.of(Draft { ..design, spool_mm })
}

// An own order's id is its design, so it's the same in every tab and is never one of the ten's. It
// changes when the spool does.
pub fn id_of(design: Design) -> Text { json.encode(design) }

pub fn order_of(design: Design, best_weaves: [List<Int>] = []) -> Order {
  require best_weaves.is_empty() or best_weaves.size == design.hoops.size
  claim result.spool_mm == design.spool_mm and result.best_weaves == best_weaves
  claim result.hoops == design.hoops.map(notches => Hoop.evenly_notched(notches))
  claim result.lots.size == design.beads.size
  claim every lot, beads in design.beads {
    result.lots[lot].width == beads.mm * 10 and result.lots[lot].count == beads.count
  }

  Order {
    id: id_of(design),
    title: design.title,
    note: "One of your own orders.",
    lots: List.filled_by(design.beads.size, lot => Lot {
      glass: glasses[lot],
      width: design.beads[lot].mm * 10,
      count: design.beads[lot].count,
    }),
    hoops: design.hoops.map(notches => Hoop.evenly_notched(notches)),
    spool_mm: design.spool_mm,
    best_weaves,
    design,
  }
}
