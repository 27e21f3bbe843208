// The stars that a filled order earns for the wire that it saved.
import ./job { Job }
import ./order { Order }

pub const max_stars = 3

// The most wire that earns this many stars. Three need the best weave that's known, one allows the
// whole spool, and two are halfway between.
pub fn limit_mm(order: Order, stars: Int) -> Int {
  best_mm = Job.restore(order, order.best_weaves).used_mm()
  match stars {
    3 => best_mm
    2 => (best_mm + order.spool_mm) / 2
    else => order.spool_mm
  }
}

pub fn stars_for(order: Order, used_mm: Int) -> Int {
  spec best_mm = Job.restore(order, order.best_weaves).used_mm()
  claim 0 <= result <= max_stars
  claim (result == 3) == (used_mm <= best_mm)
  claim (result >= 2) == (used_mm - best_mm <= order.spool_mm - used_mm)

  // The page takes an order with no stars to be unfilled, so any job has to earn one.
  claim (result >= 1) == (used_mm <= order.spool_mm)

  for stars in reverse 1..=max_stars {
    if used_mm <= limit_mm(order, stars) { return stars }
  }

  0
}
