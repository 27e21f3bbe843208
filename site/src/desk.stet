// The commands on whole orders: opening any of them, and writing, changing or deleting one's own.
import ./bench
import ./design { Design, id_of }
import ./moves
import ./order_book { orders }
import ./saves

pub fn open_order(id: Str) {
  if id != bench.sitting.order_id { take_up(id) }
  saves.set_last_opened(id)
}

// Puts an order on the bench, with nothing to undo.
pub fn take_up(id: Str) {
  bench.start_sitting(id)
  moves.forget_steps()
}

// Opens this order of the player's own, after adding it if it's new.
pub fn write_order(design: Design) {
  saves.add(design)
  open_order(id_of(design))
}

// The same for an order that comes in a link, with a weave that may be better than the player's.
pub fn receive_order(design: Design, weaves: [List<Int>]) {
  saves.receive(design, weaves)
  open_order(id_of(design))
}

// The order in hand gets a new id, but it isn't taken up afresh, so its sieve and its steps stay.
pub fn change_spool(spool_mm: Int) {
  design = bench.order.design else panic("only an own order's spool can be changed")
  if spool_mm == design.spool_mm { return }
  id = id_of(saves.change_spool(design, spool_mm))
  bench.continue_sitting_as(id)
  saves.set_last_opened(id)
}

pub fn delete_order(design: Design) {
  if bench.order.design == design { open_order(orders[0].id) }
  saves.delete(design)
}
