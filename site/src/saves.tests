import test_tabs { BrowserTab, css, open_blank_tab, open_tab, role, wait }
import ./helpers { buttons, full_shelf }
import ./playing {
  choose_order, choose_own, delete_order, drawer_key, link_to, open_with, own_stars, own_titles,
  stamp, store_order, string_through, targets, title_in_hand, wire_count, wire_left,
}

with test_tabs

// The page wrote these three when it kept all the orders in two saves.
const old_logbook = `{"entries":{"curtain":{"weaves":[[0,2,4,0,3]],"best_mm":361}},"last_opened":"{\"title\":\"Buttons\",\"beads\":[{\"count\":3,\"mm\":36},{\"count\":9,\"mm\":12}],\"hoops\":[8],\"spool_mm\":400}"}`
const old_shelf = `{"cards":[[{"title":"Toggles","beads":[{"count":3,"mm":36},{"count":9,"mm":12}],"hoops":[8],"spool_mm":400},{"entry":{"weaves":[]},"best_weaves":[[0,3,7,4]]}],[{"title":"Buttons","beads":[{"count":3,"mm":36},{"count":9,"mm":12}],"hoops":[8],"spool_mm":400},{"entry":{"weaves":[[0,2,3,7,4]],"best_mm":301},"best_weaves":[[0,3,7,4]]}]]}`
const old_link = "/#order=eyJvcmRlciI6eyJ0aXRsZSI6IlN0dWRzIiwiYmVhZHMiOlt7ImNvdW50IjozLCJtbSI6MzZ9LHsiY291bnQiOjksIm1tIjoxMn1dLCJob29wcyI6WzhdLCJzcG9vbF9tbSI6NDAwfSwid2VhdmVzIjpbWzAsMyw3LDRdXX0"

fn open_old_saves() -> BrowserTab {
  tab = open_blank_tab()
  tab.store(:local, "logbook", old_logbook)
  tab.store(:local, "shelf", old_shelf)
  tab.visit("/")
  tab
}

test "what an earlier version saved comes back in its place, and its links open" {
  set_time_limit(120s)
  tab = open_old_saves()
  expect title_in_hand(tab) == "Buttons" and wire_left(tab) == "99 mm"
  tab.visit(old_link)
  choose_own(tab, 1)
  string_through(tab, [1, 5])
  tab.reload()
  expect own_titles(tab) == ["Toggles", "Buttons", "Studs"] and wire_left(tab) == "300 mm"
  choose_own(tab, 2)
  expect stamp(tab) == "Filled with 301 mm" and own_stars(tab) == 2
  expect wire_left(tab) == "99 mm" and targets(tab) == "58 mm left, 116 mm left"
  choose_order(tab, 1)
  tab.click("Unpick")
  tab.reload()
  expect stamp(tab) == "Filled with 361 mm" and wire_left(tab) == "219 mm"
}

test "a deleted order stays deleted, and only an earlier version's leaves a drawer behind" {
  set_time_limit(120s)
  tab = open_old_saves()
  delete_order(tab)
  tab.visit(old_link)
  expect tab.stored(:local, drawer_key(buttons("Studs"))) is not none
  delete_order(tab)
  tab.reload()
  expect own_titles(tab) == ["Toggles"] and tab.stored(:local, drawer_key(buttons("Studs"))) is none
}

test "a reload keeps the order that its tab opened, and a new tab has the last one opened" {
  first = open_tab("/")
  choose_order(first, 2)
  second = open_tab("/")
  expect title_in_hand(second) == "Floats for the ferry"
  choose_order(second, 3)
  first.reload()
  expect title_in_hand(first) == "Floats for the ferry"
  expect title_in_hand(open_tab("/")) == "The school abacus"
}

test "a damaged save starts afresh with no message, and its text is kept" {
  set_time_limit(120s)
  tab = open_old_saves()
  tab.store(:local, "logbook/curtain", "not JSON")
  tab.store(:local, drawer_key(buttons()), "nor this")
  tab.reload()
  expect own_titles(tab) == ["Toggles"] and wire_left(tab) == "480 mm"
  expect tab.count(role(:alert)) == 0
  string_through(tab, [1, 4])
  expect tab.stored(:local, "logbook.unread/curtain") == "not JSON"
}

test "a save that fails says so, and is made with the next one" {
  tab = open_tab("/")
  tab.set_storage_full(true)
  string_through(tab, [1, 4, 2])
  expect tab.count(role(:alert)) == 1
  expect tab.has_text(role(:alert), "Your changes couldn't be saved on this device.")
  tab.store(:local, "logbook/abacus", `{"weaves":[[0]]}`)
  expect wire_count(tab) == 2 and tab.is_enabled("Undo")
  tab.set_storage_full(false)
  choose_order(tab, 2)
  string_through(tab, [1])
  expect tab.count(role(:alert)) == 0
  tab.reload()
  choose_order(tab, 1)
  expect wire_count(tab) == 2
}

test "a player whom two tabs have left with 21 orders is told how many to delete" {
  set_time_limit(120s)
  tab = open_with(full_shelf())
  var extra = Shelf()
  extra.add(buttons())
  store_order(tab, buttons(), extra)
  wait(1s)
  tab.visit(link_to(buttons("Toggles"), [1, 4, 8, 5]))
  expect own_titles(tab).size == 21
  expect tab.is_visible("You have 21 orders of your own, and 20 is the most, so delete 2 first.")
}
