// What another tab's save does to this one's bench. saves.stet calls this as soon as it hears of
// one, which for a tab that slept is in the middle of its own next change.
import ./bench
import ./desk
import ./moves
import ./order_book { orders }

pub fn hear_save() {
  // No order has the id that's in hand once it has been deleted or given another spool.
  is_order_gone = bench.order.id != bench.sitting.order_id
  if is_order_gone { desk.take_up(orders[0].id) }

  // Undo mustn't erase another tab's work, but most of what that tab saves leaves this wire alone.
  if bench.job.weaves() != bench.known_weaves { moves.forget_steps() }
}
