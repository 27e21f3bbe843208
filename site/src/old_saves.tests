import test_tabs { BrowserTab, open_tab, role, wait }
import ./helpers { buttons }
import ./playing {
  change_spool, choose_order, choose_own, delete_order, link_to, own_stars, own_titles, saves,
  spool, stamp, string_through, targets, title_in_hand, wire_count, wire_left,
}
import ./seeds { drawer_key, open_after }

with test_tabs

// The page wrote these three when it kept all the orders in two saves.
const old_logbook = `{"entries":{"curtain":{"weaves":[[0,2,4,0,3]],"best_mm":361}},"last_opened":"{\"title\":\"Buttons\",\"beads\":[{\"count\":3,\"mm\":36},{\"count\":9,\"mm\":12}],\"hoops\":[8],\"spool_mm\":400}"}`
const old_shelf = `{"cards":[[{"title":"Toggles","beads":[{"count":3,"mm":36},{"count":9,"mm":12}],"hoops":[8],"spool_mm":400},{"entry":{"weaves":[]},"best_weaves":[[0,3,7,4]]}],[{"title":"Buttons","beads":[{"count":3,"mm":36},{"count":9,"mm":12}],"hoops":[8],"spool_mm":400},{"entry":{"weaves":[[0,2,3,7,4]],"best_mm":301},"best_weaves":[[0,3,7,4]]}]]}`
const old_link = "/#order=eyJvcmRlciI6eyJ0aXRsZSI6IlN0dWRzIiwiYmVhZHMiOlt7ImNvdW50IjozLCJtbSI6MzZ9LHsiY291bnQiOjksIm1tIjoxMn1dLCJob29wcyI6WzhdLCJzcG9vbF9tbSI6NDAwfSwid2VhdmVzIjpbWzAsMyw3LDRdXX0"

fn open_old_saves() -> BrowserTab { open_after([("logbook", old_logbook), ("shelf", old_shelf)]) }

test "what an earlier version saved comes back in its place, and its links open" {
  set_time_limit(120s)
  tab = open_old_saves()
  expect title_in_hand(tab) == "Buttons" and wire_left(tab) == "99 mm"
  tab.visit(old_link)
  choose_own(tab, 1)
  string_through(tab, [1, 5])
  tab.reload()
  expect own_titles(tab) == ["Toggles", "Buttons", "Studs"] and wire_left(tab) == "300 mm"
  choose_own(tab, 2)
  expect stamp(tab) == "Filled with 301 mm" and own_stars(tab) == 2
  expect wire_left(tab) == "99 mm" and targets(tab) == "58 mm left, 116 mm left"
  choose_order(tab, 1)
  tab.click("Unpick")
  tab.reload()
  expect stamp(tab) == "Filled with 361 mm" and wire_left(tab) == "219 mm"
}

test "a deleted order stays deleted, and only an earlier version's leaves a drawer behind" {
  set_time_limit(120s)
  tab = open_old_saves()
  delete_order(tab)
  tab.visit(old_link)
  expect tab.stored(:local, drawer_key(buttons("Studs"))) is not none
  delete_order(tab)
  tab.reload()
  expect own_titles(tab) == ["Toggles"] and tab.stored(:local, drawer_key(buttons("Studs"))) is none
}

test "a damaged save starts afresh, and doesn't go back to the earlier version's" {
  set_time_limit(120s)
  tab = open_old_saves()
  tab.store(:local, "logbook/curtain", "not JSON")
  tab.store(:local, drawer_key(buttons()), "nor this")
  tab.reload()
  expect own_titles(tab) == ["Toggles"] and wire_left(tab) == "480 mm"
  expect tab.count(role(:alert)) == 0
  string_through(tab, [1, 4])
  expect tab.stored(:local, "logbook.unread/curtain") == "not JSON"
}

test "a damaged old logbook can't break the page or overdraw the spool" {
  tab = open_after([
    ("logbook", `{"entries":{"curtain":{"weaves":[[0,3,1,4,2,5,0,99]]}},"last_opened":"?"}`),
  ])
  expect wire_count(tab) == 5 and wire_left(tab) == "6 mm"
  tab.store(:local, "logbook", "not JSON")
  tab.reload()
  expect wire_count(tab) == 0
}

test "a damaged old shelf costs all its orders, and leaves the ten alone" {
  set_time_limit(120s)
  tab = open_old_saves()
  choose_own(tab, 2)
  tab.store(:local, "shelf", "not JSON")
  tab.reload()
  expect own_titles(tab).is_empty() and wire_left(tab) == "119 mm"
}

test "a tab hears what one that still runs the earlier version saves" {
  set_time_limit(120s)
  tab = open_tab("/")
  tab.store(:local, "logbook", old_logbook)
  tab.store(:local, "shelf", old_shelf)
  wait(1s)
  expect stamp(tab) == "Filled with 361 mm" and own_titles(tab) == ["Toggles", "Buttons"]
}

test "a tab that slept through the earlier version's save doesn't string over it" {
  set_time_limit(120s)
  tab = open_tab("/")
  tab.store(:local, "logbook", old_logbook, is_heard: false)
  string_through(tab, [2])
  expect wire_left(tab) == "119 mm" and tab.stored(:local, "logbook/curtain") is none
}

test "a tab that slept through the earlier version's deletion doesn't bring the order back" {
  set_time_limit(120s)
  tab = open_old_saves()
  tab.store(:local, "shelf", `{"cards":[]}`, is_heard: false)
  before = saves(tab)
  tab.press_in("Notch 1", "backspace")
  expect title_in_hand(tab) == "The baker's curtain" and own_titles(tab).is_empty()
  expect saves(tab) == before
}

test "an old order can get a new spool, come again by a link and be deleted, and its text stays" {
  set_time_limit(120s)
  tab = open_old_saves()
  choose_own(tab, 1)
  change_spool(tab, 500)
  tab.visit(link_to(buttons("Toggles"), [1, 4, 8, 5]))
  expect own_titles(tab) == ["Toggles", "Buttons", "Toggles"]
  choose_own(tab, 1)
  delete_order(tab)
  tab.reload()
  expect own_titles(tab) == ["Buttons", "Toggles"]
  expect tab.stored(:local, drawer_key(buttons("Toggles"))) == `{"place":0}`
  choose_own(tab, 2)
  expect spool(tab) == "400 mm of wire left, out of 400"
  delete_order(tab)
  tab.reload()
  expect own_titles(tab) == ["Buttons"]
  expect tab.stored(:local, "shelf") == old_shelf and tab.stored(:local, "logbook") == old_logbook
}
