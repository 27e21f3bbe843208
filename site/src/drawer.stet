// Each own order is saved in a drawer, under a key that it keeps when its spool changes. So any
// change is one write, and no other order is in it.
import json { Json }
import ./design { Design, id_of }
import ./shelf { OwnOrder, Shelf }

// The list goes by `place`. A drawer with no order is free.
pub data Drawer { place: Size = 0, order: OwnOrder? = none }
pub Drawer is Json { is_saved = true }

pub type Drawers = Map<Text, Drawer>

// Orders that were added at the same moment have the same place, and every tab has to agree.
fn keys_as_listed(drawers: Drawers) -> List<Text> {
  drawers.keys().sorted_by(key => (drawers[key].place, key[..]))
}

fn design_in(drawers: Drawers, key: Str) -> Design? { drawers.get(key)?.order?.design }

pub fn shelf_of(drawers: Drawers) -> Shelf {
  Shelf.of(keys_as_listed(drawers).filter_map(key => drawers[key].order))
}

// The key of this order's drawer, or else of a free one.
pub fn key_for(drawers: Drawers, design: Design) -> Text {
  // Saving one order never overwrites another.
  claim design_in(drawers, result) is none or design_in(drawers, result) == design

  for key in keys_as_listed(drawers) {
    if design_in(drawers, key) == design { return key }
  }

  // A new key is the order's id, so tabs that add the same order at once choose the same key, and
  // tabs that add different orders don't. That key is taken if an order was written with this
  // design, and has had its spool changed since.
  var free_key = id_of(design)
  while design_in(drawers, free_key) is not none { free_key.add("+") }
  free_key
}

// An order keeps its place in the list, and one that's put in a free drawer goes last.
pub fn place_for(drawers: Drawers, key: Str) -> Size {
  if design_in(drawers, key) is not none { return drawers[key].place }
  drawers.map((_, drawer) => drawer.place).max().map(last => last + 1) else 0
}
