import test_tabs { css, open_tab, role }
import ./playing { chalk, choose_order, status, string_through, wire_count, wire_left }

with test_tabs

test "each order keeps its own weave, even after a reload" {
  tab = open_tab("/")
  string_through(tab, [1, 4])
  tab.click("Order 2: Floats for the ferry")
  expect wire_count(tab) == 0 and tab.count(css(".notch")) == 8
  string_through(tab, [1, 3, 5])
  tab.reload()
  expect tab.texts(css("h2")) == ["Floats for the ferry"] and wire_left(tab) == "258 mm"
  expect tab.texts(css("nav [aria-current=true] .bead")) == ["2"]
  choose_order(tab, 1)
  expect wire_count(tab) == 1 and wire_left(tab) == "380 mm"
}

test "stacked sieves are strung one at a time from the same spool" {
  tab = open_tab("/")
  choose_order(tab, 7)
  expect tab.texts(css(".ticket li small"))
    == ["Keep on the top sieve", "Keep on the lower sieve", "Drop into the dish"]
  string_through(tab, [8, 5, 1, 4])
  expect status(tab) == "Every hole holds the 32 mm amber, and the jade can fall."
  expect tab.texts(css("[role=tab]:has(.tick)")) == ["Top sieve"]

  tab.click(role(:tab, "Lower sieve"))
  expect wire_count(tab) == 0 and tab.count(css(".notch")) == 9
  string_through(tab, [1, 5])
  expect status(tab) == "2 holes would leak the 23 mm jade."
  expect wire_left(tab) == "{1280 - 284 - 98} mm"

  // The first order has no lower sieve to stay on.
  choose_order(tab, 1)
  expect tab.count(css(".notch")) == 6 and tab.count(role(:tab)) == 0
}

test "a damaged save can't break the page or overdraw the spool" {
  tab = open_tab("/")
  tab.store(:local, "logbook/curtain", `{"weaves":[[0,3,1,4,2,5,0,99]]}`)
  tab.store(:local, "last_opened", "?")
  tab.reload()
  expect wire_count(tab) == 5 and wire_left(tab) == "6 mm"
  tab.store(:local, "logbook/curtain", "not JSON")
  tab.reload()
  expect wire_count(tab) == 0
}

test "the game can still be played when nothing can be saved" {
  tab = open_tab("/")
  tab.set_storage_full(true)
  string_through(tab, [1, 4, 2])
  expect wire_count(tab) == 2
}

test "opening the order in hand changes nothing, and coming back to it starts afresh" {
  set_time_limit(120s)
  tab = open_tab("/")
  tab.set_frame_rate(10)
  choose_order(tab, 7)
  playing.pick_up(tab, 1)
  string_through(tab, [1, 5])
  for label in ["Hint", "Hint", "Shake"] { tab.click(label) }
  choose_order(tab, 7)
  expect tab.texts(css("[aria-selected=true]")) == ["Lower sieve"] and wire_left(tab) == "1182 mm"
  expect tab.is_visible("Skip") and tab.is_enabled("Undo")
  expect chalk(tab) == "The best weave starts 7 → 8 → 4…"

  for number in [1, 7] { choose_order(tab, number) }
  expect tab.texts(css("[aria-selected=true]")) == ["Top sieve"] and wire_left(tab) == "1182 mm"
  expect tab.is_visible("Shake") and tab.is_disabled("Undo") and chalk(tab) == ""
}
