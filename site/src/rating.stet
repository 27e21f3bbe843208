// The stars that a filled order earns for the wire that it saved.
import ./job { Job }
import ./order { Order }

pub const max_stars = 3

// The most wire that earns this many stars. Three need the best weave that's known, one allows the
// whole spool, and two are halfway between.
pub fn limit_mm(order: Order, stars: Int) -> Int {
  best_mm = Job.restore(order, order.best_weaves).used_mm()
  match stars {
    3 => best_mm
    2 => (best_mm + order.spool_mm) / 2
    else => order.spool_mm
  }
}

pub fn stars_for(order: Order, used_mm: Int) -> Int {
  for stars in reverse 1..=max_stars {
    if used_mm <= limit_mm(order, stars) { return stars }
  }

  0
}
