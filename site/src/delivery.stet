// Handing in the sieves on the bench, and the stars that an order has earned.
import ./bench
import ./order { Order }
import ./rating
import ./saves
import ./sound

// The wire that the best weave took before the last delivery, which may have replaced it.
pub var previous_best_weave_mm: Int? = none

// An order is filled by its sieves being sound, whatever the beads happened to do.
pub fn hand_in() {
  if not bench.is_sound { return }
  @previous_best_weave_mm = saves.deliver(bench.stack)
  sound.chime()
}

pub fn stars_earned(order: Order) -> Int {
  rating.stars_for(order, saves.entry_of(order).record_mm)
}
