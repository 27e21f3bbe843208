import json
import test_tabs { BrowserTab, css, open_tab, role, wait }
import ./drawer { Drawer }
import ./helpers { buttons, full_shelf, orders_on, three_sizes }
import ./order_book { orders }
import ./playing {
  ask_for_spool, chalk, change_spool, choose_own, complaints, link_to, open_buttons, own_titles,
  pick_up, saves, shake_out, spool, string_through, title_in_hand, wire_count, wire_left,
}
import ./seeds { as_saved, drawer_key, open_strung, open_with, store_order }
import ./shelf { Shelf }

with test_tabs

const first_title = "The baker's curtain"

test "two tabs add to the same wire" {
  (first, second) = (open_tab("/"), open_tab("/"))
  string_through(first, [1, 4])
  wait(1s)
  second.click("Notch 2")
  wait(1s)
  first.click("Notch 5")
  wait(1s)
  expect wire_left(first) == "193 mm" and wire_left(second) == "193 mm"
}

// A tab that's frozen, or in the back/forward cache, doesn't hear of other tabs' saves.
test "a tab that slept doesn't wipe out the sieve that another has strung since" {
  tab = open_strung(orders[6], [[1], []])
  string_through(tab, [5])
  tab.hide()
  tab.store(:local, "logbook/loom", `{"weaves":[[0,4],[0,3,6]]}`, is_heard: false)
  tab.show()
  tab.press_in("Notch 2", each("enter", "ctrl+z", "c"))
  pick_up(tab, 1)
  expect wire_count(tab) == 2 and wire_left(tab) == "1006 mm" and tab.is_disabled("Undo")
  expect tab.is_disabled("Redo")

  // That move only brought the tab up to date, and the next one counts.
  string_through(tab, [1])
  expect wire_count(tab) == 3
}

test "a tab goes to order 1 from whatever it was doing with an order that another deletes" {
  set_time_limit(120s)
  var shelf = Shelf()
  shelf.add(three_sizes())
  tab = open_with(shelf)
  choose_own(tab, 1)
  pick_up(tab, 1)
  string_through(tab, [1, 9])
  tab.click(each("Shake", "Delete", "Other end"))
  store_order(tab, three_sizes(), Shelf())
  wait(1s)
  expect title_in_hand(tab) == first_title and tab.count(css(".notch")) == 6
  expect tab.is_visible("Shake") and tab.is_disabled("Undo") and tab.count(css("dialog")) == 0
}

test "a tab that slept through a deletion doesn't bring the order back, or string order 1" {
  set_time_limit(120s)
  tab = open_with(full_shelf())
  choose_own(tab, 1)
  string_through(tab, [1, 4, 8, 5])
  tab.hide()
  store_order(tab, buttons("1"), Shelf(), is_heard: false)
  before = saves(tab)
  tab.show()
  if each(false, true) { shake_out(tab) } else { string_through(tab, [6]) }
  expect title_in_hand(tab) == first_title
    and wire_left(tab) == "480 mm"
    and tab.is_disabled("Undo")
  expect saves(tab) == before and tab.count(css(".stamp, .award")) == 0
}

test "another tab goes to order 1, even from its own form, and finds the new spool in the list" {
  set_time_limit(120s)
  first = open_buttons()
  string_through(first, [1, 4])
  second = open_tab("/")
  second.click(each("Change spool", "Shake"))
  change_spool(first, 450)
  wait(1s)
  expect title_in_hand(second) == first_title and second.count(role(:dialog)) == 0
  expect second.is_visible("Shake") and title_in_hand(first) == "Buttons"
  choose_own(second, 1)
  expect spool(second) == "358 mm of wire left, out of 450"
}

type Missed = deletion | new_spool | more_wire

fn drawer_of_buttons(tab: BrowserTab) -> Drawer {
  json.decode<Drawer>(tab.stored(:local, drawer_key(buttons())) else return Drawer {})
}

test "a tab that slept changes a spool by what's saved now" {
  set_time_limit(120s)
  (missed, spool_mm) = (each(Missed.all), each(300, 340))
  tab = open_buttons()
  string_through(tab, [1, 3])
  var shelf = Shelf.of([drawer_of_buttons(tab).order else panic("Buttons is saved")])
  match missed {
    :deletion => shelf.delete(buttons())
    :new_spool => _ = shelf.change_spool(buttons(), 500)
    :more_wire => shelf.save_weaves(buttons(), [[0, 2, 3, 7, 4]], seen: [[0, 2]])
  }

  tab.hide()
  store_order(tab, buttons(), shelf, is_heard: false)
  tab.show()
  ask_for_spool(tab, "{spool_mm}")
  if missed != :more_wire {
    expect title_in_hand(tab) == first_title and tab.count(role(:dialog)) == 0
    expect tab.has_text(css("body"), "This order has been changed or deleted in another tab.")
  } else if spool_mm == 300 {
    expect complaints(tab).join(" ").starts_with("The wire that's strung takes 301 mm")
  } else {
    _ = shelf.change_spool(buttons(), 340)
    expect spool(tab) == "39 mm of wire left, out of 340" and tab.count(role(:dialog)) == 0
  }

  expect drawer_of_buttons(tab).order == orders_on(shelf).first() and tab.is_disabled("Undo")
}

test "a tab that slept through a change of spool starts afresh on a link to the changed order" {
  set_time_limit(120s)
  tab = open_tab(link_to(buttons(), [1, 4, 8, 5]))
  for label in ["Hint", "Share"] { tab.click(label) }
  expect chalk(tab) == "The best weave starts 1 → 4…" and tab.count(role(:dialog)) == 1
  var shelf = Shelf()
  shelf.receive(buttons(), as_saved([[1, 4, 8, 5]]))
  longer = shelf.change_spool(buttons(), 500)
  store_order(tab, buttons(), shelf, is_heard: false)
  tab.visit(link_to(longer, [1, 4, 8, 5]))
  expect own_titles(tab) == ["Buttons"] and wire_left(tab) == "500 mm"
  expect chalk(tab) == "" and tab.count(role(:dialog)) == 0
}
