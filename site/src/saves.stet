// The work that's saved in the browser. Each order is saved by itself, so tabs that change
// different orders at the same moment can't undo each other's work.
import ./cabinet { Cabinet, Drawer }
import ./design { Design }
import ./folder { folder }
import ./logbook { Entry, Logbook }
import ./old_saves { old_saves }
import ./shelf { Shelf }

pub helper saved_work(on.outside_change) {
  live earlier = old_saves(on.outside_change: on.outside_change())
  live entries = folder("logbook", Entry {}, on.outside_change: on.outside_change())
  live drawers = folder("shelf", Drawer {}, on.outside_change: on.outside_change())
  live cabinet = Cabinet(@earlier.with_drawers(@drawers.all))

  pub live logbook = Logbook(@earlier.with_entries(@entries.all))
  pub live shelf = @cabinet.shelf()

  // The order that was last opened in this tab, or else in any.
  pub fn last_opened() -> Text {
    Storage.get(:session, "last_opened")
      else Storage.get(:local, "last_opened")
      else @earlier.last_opened
  }

  pub fn open(id: Str) {
    catch_up()
    is_kept = Storage.set(:session, "last_opened", id) and Storage.set(:local, "last_opened", id)
    if not is_kept { folder.report_failed_save() }
  }

  // Changes the newest logbook, and saves this order's entry if that's now different.
  pub fn change_logbook(id: Str, change: fn(edit Logbook)) {
    catch_up()
    var after = copy @logbook
    change(edit after)
    if after.entry(id) != @logbook.entry(id) { @entries.set(id, after.entry(id)) }
  }

  // The same for an own order. If `change` fails, nothing is saved.
  pub fn change_shelf<R: Owned, E>(design: Design, change: fn(edit Shelf) -> R fails E) -> R
      fails E {
    catch_up()
    var after = copy @shelf
    result = change(edit after)
    if after == @shelf { return result }
    (key, drawer) = (@cabinet.key_for(design), @cabinet.drawer_for(design, after))

    // An empty drawer is only needed to hide an order that the old shelf still has.
    is_needed = drawer.order is not none or @earlier.has_drawer(key)
    @drawers.set(key, if is_needed { drawer } else { none })
    result
  }

  // A tab that slept hasn't heard of other tabs' saves.
  fn catch_up() {
    @earlier.read_again()
    @entries.read_again()
    @drawers.read_again()
  }
}
