import test_tabs { css, open_tab, role, wait }
import ./helpers { buttons, full_shelf }
import ./playing {
  choose_order, choose_own, fill, link_to, own_stars, own_titles, saves, spool, stamp,
  string_through, title_in_hand, wire_count, wire_left, write_order,
}
import ./seeds { Write, drawer_key, open_after, open_with, store_order }

with test_tabs

test "a reload keeps the order that its tab opened, and a new tab has the last one opened" {
  first = open_tab("/")
  choose_order(first, 2)
  second = open_tab("/")
  expect title_in_hand(second) == "Floats for the ferry"
  choose_order(second, 3)
  first.reload()
  expect title_in_hand(first) == "Floats for the ferry"
  expect title_in_hand(open_tab("/")) == "The school abacus"
}

test "a damaged save starts afresh with no message, and its text is kept" {
  set_time_limit(120s)
  var pair = Shelf()
  for title in ["Toggles", "Buttons"] { pair.add(buttons(title)) }
  tab = open_with(pair)
  tab.store(:local, "logbook/curtain", "not JSON")
  tab.store(:local, drawer_key(buttons()), "nor this")
  tab.reload()
  expect own_titles(tab) == ["Toggles"] and wire_left(tab) == "480 mm"
  expect tab.count(role(:alert)) == 0
  string_through(tab, [1, 4])
  expect tab.stored(:local, "logbook.unread/curtain") == "not JSON"
}

test "a save that fails says so, and is made with the next one" {
  tab = open_tab("/")
  tab.set_storage_full(true)
  string_through(tab, [1, 4, 2])
  expect tab.count(role(:alert)) == 1
  expect tab.has_text(role(:alert), "Your changes couldn't be saved on this device.")
  tab.store(:local, "logbook/abacus", `{"weaves":[[0]]}`)
  expect wire_count(tab) == 2 and tab.is_enabled("Undo")
  tab.set_storage_full(false)
  choose_order(tab, 2)
  string_through(tab, [1])
  expect tab.count(role(:alert)) == 0
  tab.reload()
  choose_order(tab, 1)
  expect wire_count(tab) == 2
}

test "a player whom two tabs have left with 21 orders is told how many to delete" {
  set_time_limit(120s)
  tab = open_with(full_shelf())
  var extra = Shelf()
  extra.add(buttons())
  store_order(tab, buttons(), extra)
  wait(1s)
  tab.visit(link_to(buttons("Toggles"), [1, 4, 8, 5]))
  expect own_titles(tab).size == 21
  expect tab.is_visible("You have 21 orders of your own, and 20 is the most, so delete 2 first.")
}

// People keep their saves, so these texts have to go on being written and read.
fn saved_texts() -> List<Write> {
  d400 = `{"title":"Buttons","beads":[{"count":3,"mm":36},{"count":9,"mm":12}],"hoops":[8],"spool_mm":400}`
  d500 = d400.replace("400", "500")
  filled = `{"entry":{"weaves":[[0,2,3,7,4]],"best_mm":301},"best_weaves":[[0,2,3,7,4]]}`
  bare = `{"entry":{"weaves":[]},"best_weaves":[[0,3,7,4]]}`
  [
    ("last_opened", d400),
    ("logbook/curtain", `{"weaves":[[0,2,4,0,3]],"best_mm":361}`),
    ("shelf/{d400}", `{"place":0,"order":{"design":` + d500 + `,"card":` + filled + `}}`),
    ("shelf/{d400}+", `{"place":1,"order":{"design":` + d400 + `,"card":` + bare + `}}`),
  ]
}

test "work is written as it always was" {
  set_time_limit(120s)
  tab = open_tab("/")
  _ = fill(tab, [1, 3, 5, 1, 4])
  write_order(tab, buttons())
  _ = fill(tab, [1, 3, 4, 8, 5])
  playing.change_spool(tab, 500)
  tab.visit(link_to(buttons(), [1, 4, 8, 5]))
  expect saves(tab).sorted_by(save => save.0[..]) == saved_texts()
}

test "work is read as it always was" {
  set_time_limit(120s)
  tab = open_after(saved_texts())
  expect own_titles(tab) == ["Buttons", "Buttons"] and wire_count(tab) == 0 and stamp(tab) == ""
  expect tab.count(css(".own-orders li:nth-child(2) [aria-current=true]")) == 1
  choose_own(tab, 1)
  expect spool(tab) == "199 mm of wire left, out of 500"
  expect stamp(tab) == "Filled with 301 mm" and own_stars(tab) == 3
}
