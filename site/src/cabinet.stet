// How own orders are saved: each in a drawer of its own, which it keeps when its spool changes. So
// any change is one write, and no other order is in it.
import json { Json }
import ./design { Design }
import ./shelf { OwnOrder, Shelf }

// The list goes by `place`. A drawer with no order is free.
pub data Drawer { place: Size = 0, order: OwnOrder? = none }
pub Drawer is Json { is_saved = true }

// The drawers are under their keys, in the order of the list.
pub data Cabinet { drawers: Map<Text, Drawer> }

pub fn Cabinet.new(drawers: Map<Text, Drawer>) -> Cabinet {
  // Orders that were added at the same moment have the same place, and every tab has to agree.
  keys = drawers.keys().sorted_by(key => (drawers[key].place, key[..]))
  Cabinet { drawers: Map.of(keys, key => (key, drawers[key])) }
}

pub fn Cabinet.shelf(self) -> Shelf {
  Shelf.of(@drawers.values().filter_map(drawer => drawer.order))
}

fn Cabinet.design_in(self, key: Str) -> Design? { @drawers.get(key)?.order?.design }

// The key of this order's drawer, or else of a free one. Tabs that add the same order at once
// choose the same key, and tabs that add different orders don't.
pub fn Cabinet.key_for(self, design: Design) -> Text {
  // Saving one order never overwrites another.
  claim @design_in(result) is none or @design_in(result) == design

  for key, _ in @drawers {
    if @design_in(key) == design { return key }
  }

  var free_key = json.encode(design)
  while @design_in(free_key) is not none { free_key.add("+") }
  free_key
}

// What this order's drawer has to hold, once a change to that order has left the shelf as `after`.
pub fn Cabinet.drawer_for(self, design: Design, after: Shelf) -> Drawer {
  before = @shelf()
  place = if before.has(design) {
    @drawers[@key_for(design)].place
  } else {
    @drawers.values().last().map(drawer => drawer.place + 1) else 0
  }

  Drawer {
    place,
    // An order whose spool has changed is the one that wasn't there before.
    order: after.own_orders()
      .first_where(own => own.design == design or not before.has(own.design)),
  }
}
