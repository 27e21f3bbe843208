import test_tabs { open_tab, role, wait }
import ./helpers { buttons, full_shelf }
import ./playing {
  choose_order, link_to, own_titles, string_through, title_in_hand, wire_count, wire_left,
}
import ./seeds { drawer_key, open_with, store_order }

with test_tabs

test "a reload keeps the order that its tab opened, and a new tab has the last one opened" {
  first = open_tab("/")
  choose_order(first, 2)
  second = open_tab("/")
  expect title_in_hand(second) == "Floats for the ferry"
  choose_order(second, 3)
  first.reload()
  expect title_in_hand(first) == "Floats for the ferry"
  expect title_in_hand(open_tab("/")) == "The school abacus"
}

test "a damaged save starts afresh with no message, and its text is kept" {
  set_time_limit(120s)
  var shelf = Shelf()
  for title in ["Toggles", "Buttons"] { shelf.add(buttons(title)) }
  tab = open_with(shelf)
  tab.store(:local, "logbook/curtain", "not JSON")
  tab.store(:local, drawer_key(buttons()), "nor this")
  tab.reload()
  expect own_titles(tab) == ["Toggles"] and wire_left(tab) == "480 mm"
  expect tab.count(role(:alert)) == 0
  string_through(tab, [1, 4])
  expect tab.stored(:local, "logbook.unread/curtain") == "not JSON"
}

test "a save that fails says so, and is made with the next one" {
  tab = open_tab("/")
  tab.set_storage_full(true)
  string_through(tab, [1, 4, 2])
  expect tab.count(role(:alert)) == 1
  expect tab.has_text(role(:alert), "Your changes couldn't be saved on this device.")
  tab.store(:local, "logbook/abacus", `{"weaves":[[0]]}`)
  expect wire_count(tab) == 2 and tab.is_enabled("Undo")
  tab.set_storage_full(false)
  choose_order(tab, 2)
  string_through(tab, [1])
  expect tab.count(role(:alert)) == 0
  tab.reload()
  choose_order(tab, 1)
  expect wire_count(tab) == 2
}

test "a player whom two tabs have left with 21 orders is told how many to delete" {
  set_time_limit(120s)
  tab = open_with(full_shelf())
  var extra = Shelf()
  extra.add(buttons())
  store_order(tab, buttons(), extra)
  wait(1s)
  tab.visit(link_to(buttons("Toggles"), [1, 4, 8, 5]))
  expect own_titles(tab).size == 21
  expect tab.is_visible("You have 21 orders of your own, and 20 is the most, so delete 2 first.")
}
