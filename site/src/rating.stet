// The stars that a filled order earns for the wire that it saved.
import ./job { Job }
import ./order { Order }

pub const max_stars = 3

// The most wire that earns two or three stars. Three need the best weave that's known, and two are
// halfway from there to the whole spool.
pub fn limit_mm(order: Order, stars: Int) -> Int {
  require 2 <= stars <= max_stars

  best_weave_mm = order.best_weave_mm()
  if stars == max_stars { best_weave_mm } else { (best_weave_mm + order.spool_mm) / 2 }
}

// `record_mm` is none for an order that hasn't been filled.
pub fn stars_for(order: Order, record_mm: Int?) -> Int {
  spec best_weave_mm = Job.restore(order, order.best_weaves).used_mm()
  claim 0 <= result <= max_stars
  claim (result == 3) == (record_mm is some(mm) and mm <= best_weave_mm)
  claim (result >= 2) == (record_mm is some(mm) and mm - best_weave_mm <= order.spool_mm - mm)

  // An order has a star just when it has been filled, whatever its spool is now.
  claim (result >= 1) == (record_mm is not none)

  used_mm = record_mm else return 0
  for stars in reverse 2..=max_stars {
    if used_mm <= limit_mm(order, stars) { return stars }
  }

  1
}
