// What the earlier version saved stands for each order until that order is saved in today's way.
// It's never written, since a tab that moved the orders out could overwrite what another tab had
// just done with one.
import storage
import ./drawer { Drawers }
import ./logbook { Entry }
import ./old_format { OldLogbook, OldShelf, overlaid }

pub helper old_saves(on.outside_change) {
  live logbook = storage.slot("logbook", OldLogbook(), on.outside_change: on.outside_change())
  live shelf = storage.slot("shelf", OldShelf(), on.outside_change: on.outside_change())
  live drawers = @shelf.value.drawers()

  pub live last_opened = @logbook.value.last_opened

  // These two add what's old to today's saves, under each key that has none.
  pub fn with_entries(saved: Map<Text, Entry>) -> Map<Text, Entry> {
    overlaid(@logbook.value.entries, saved)
  }

  pub fn with_drawers(saved: Drawers) -> Drawers { overlaid(@drawers, saved) }

  // Whether an old order would come back if this key of today's were removed.
  pub fn has_drawer(key: Str) -> Bool { @drawers.has(key) }

  pub fn read_again() {
    @logbook.read_again()
    @shelf.read_again()
  }
}
