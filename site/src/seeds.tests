// Saves for the page tests to start from, in today's format. Notches are numbered from 1, as on the
// page.
import json
import test_tabs { BrowserTab, open_blank_tab }
import ./design { Design }
import ./drawer { Drawer }
import ./helpers { drawers_of, orders_on, stack_of }
import ./logbook { Entry, Logbook }
import ./order { Order }
import ./shelf { Shelf }

// A key, and its text or none if it was removed.
pub type Write = (Text, Text?)

// The code and the saves number the notches from 0.
pub fn as_saved(weaves: [List<Int>]) -> List<List<Int>> {
  weaves.map(weave => weave.map(notch => notch - 1))
}

pub fn best_weaves_of(order: Order) -> List<List<Int>> {
  order.best_weaves.map(weave => weave.map(notch => notch + 1))
}

// Opens the page as if this order had been left with these weaves on its hoops.
pub fn open_strung(
  order: Order,
  weaves: [List<Int>],
  wants_less_motion: Bool = false,
) -> BrowserTab {
  tab = open_blank_tab()
  if wants_less_motion { tab.set_reduced_motion(true) }
  tab.set_frame_rate(10)
  tab.store(:local, "logbook/{order.id}", json.encode(Entry { weaves: as_saved(weaves) }))
  tab.store(:local, "last_opened", order.id)
  tab.visit("/")
  tab
}

// Opens the page on order 1, for a player who has these own orders.
pub fn open_with(shelf: Shelf) -> BrowserTab { open_after(writes_of(shelf)) }

// Opens the page in a browser that has had these writes.
pub fn open_after(writes: [Write], browser: Str = "tab") -> BrowserTab {
  tab = open_blank_tab(browser: browser)
  tab.set_frame_rate(10)
  for (key, text) in writes { tab.store(:local, key, text) }
  tab.visit("/")
  tab
}

pub fn writes_of(shelf: Shelf) -> List<Write> {
  drawers_of(shelf).map((key, drawer) => ("shelf/{key}", some(json.encode(drawer))))
}

// Saves this shelf's one order, or its lack of one, as another tab would in the drawer of `first`.
pub fn store_order(tab: BrowserTab, first: Design, shelf: Shelf, is_heard: Bool = true) {
  text = orders_on(shelf).first().map(order => json.encode(Drawer { order }))
  tab.store(:local, drawer_key(first), text, is_heard: is_heard)
}

// Saves these of the ten as another tab would that had filled them with their best weaves.
pub fn store_filled(tab: BrowserTab, orders: [Order]) {
  var logbook = Logbook()
  for order in orders {
    logbook.deliver(stack_of(order, order.best_weaves))
    tab.store(:local, "logbook/{order.id}", json.encode(logbook.entry(order.id)))
  }
}

// Where an order is saved, given the design that it started with.
pub fn drawer_key(first: Design) -> Text { "shelf/{json.encode(first)}" }
