// The work that's saved in the browser. Each order has a key of its own, so tabs that change
// different orders at the same moment can't undo each other's work.
//
//     logbook/ID     One of the ten's wire and record, as an Entry.
//     shelf/KEY      One own order, as a Drawer.
//     last_opened    The id of the order to start with.
//
// The rules are on a Logbook for the ten and a Shelf for own orders, which are made from those
// keys. A change is tried on a copy of one of them, and then just that order is written back. No
// other file has to know which of the two an order is in.
import ./design { Design }
import ./drawer { Drawer, key_for, place_for, shelf_of }
import ./folder { folder }
import ./logbook { Entry, Logbook }
import ./old_saves { old_saves }
import ./order { Order }
import ./other_tabs
import ./shelf { OwnOrder, Shelf }
import ./stack { Stack }

live earlier = old_saves(on.outside_change: other_tabs.hear_save())
live logbook_folder = folder("logbook", Entry {}, on.outside_change: other_tabs.hear_save())
live shelf_folder = folder("shelf", Drawer {}, on.outside_change: other_tabs.hear_save())

live logbook = Logbook(@earlier.with_entries(@logbook_folder.all))
live drawers = @earlier.with_drawers(@shelf_folder.all)
live shelf = shelf_of(@drawers)

pub live own_orders = @shelf.orders()

// The order that was last opened in this tab, or else in any.
pub fn last_opened() -> Text {
  Storage.get(:session, "last_opened")
    else Storage.get(:local, "last_opened")
    else @earlier.last_opened
}

pub fn set_last_opened(id: Str) {
  catch_up()
  is_kept = Storage.set(:session, "last_opened", id) and Storage.set(:local, "last_opened", id)
  if not is_kept { folder.report_failed_save() }
}

pub fn entry_of(order: Order) -> Entry {
  design = order.design else return @logbook.entry(order.id)
  @shelf.entry(design)
}

// This saves nothing if another tab has changed the wire since this one last heard.
pub fn save_weaves(order: Order, weaves: [List<Int>]) {
  seen = entry_of(order).weaves
  if order.design is some(design) {
    change_shelf(design, it => it.save_weaves(design, weaves, seen))
  } else {
    change_logbook(order.id, it => it.save_weaves(order.id, weaves, seen))
  }
}

// Returns the wire that the order's best weave took until now, if it had one.
pub fn deliver(stack: Stack) -> Int? {
  order = stack.job.order
  design = order.design else {
    change_logbook(order.id, it => it.deliver(stack))
    return order.best_weave_mm()
  }

  change_shelf(design, it => {
    previous_mm = it.best_weave_mm(design)
    it.deliver(design, stack.job.weaves())
    previous_mm
  })
}

pub fn add(design: Design) { change_shelf(design, it => it.add(design)) }
pub fn delete(design: Design) { change_shelf(design, it => it.delete(design)) }

pub fn receive(design: Design, weaves: [List<Int>]) {
  change_shelf(design, it => it.receive(design, weaves))
}

// Returns the order's new design, which goes in the drawer that the old one had.
pub fn change_spool(design: Design, spool_mm: Int) -> Design {
  catch_up()
  var after = copy @shelf
  changed = after.change_spool(design, spool_mm)
  write_drawer(design, after.own_order(changed))
  changed
}

fn change_logbook(id: Str, change: fn(edit Logbook)) {
  catch_up()
  var after = copy @logbook
  change(edit after)
  if after.entry(id) != @logbook.entry(id) { @logbook_folder.set(id, after.entry(id)) }
}

// This is for a change that leaves the design as it is. If it fails, nothing is saved.
fn change_shelf<R: Owned, E>(design: Design, change: fn(edit Shelf) -> R fails E) -> R fails E {
  catch_up()
  var after = copy @shelf
  result = change(edit after)
  write_drawer(design, after.own_order(design))
  result
}

// Puts `order` in this design's drawer, or empties that if it's none.
fn write_drawer(design: Design, order: OwnOrder?) {
  if order == @shelf.own_order(design) { return }
  key = key_for(@drawers, design)
  contents = Drawer { place: place_for(@drawers, key), order }

  // An empty drawer is only kept to hide an order that the earlier version saved.
  is_needed = order is not none or @earlier.has_drawer(key)
  @shelf_folder.set(key, if is_needed { contents } else { none })
}

// A tab that slept hasn't heard of other tabs' saves. Hearing one may put another order in hand.
fn catch_up() {
  @earlier.read_again()
  @logbook_folder.read_again()
  @shelf_folder.read_again()
}
