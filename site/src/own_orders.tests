import test_tabs { BrowserTab, becomes_true, css, open_tab, wait }
import ./helpers { buttons, three_sizes }
import ./order_book { orders }
import ./playing {
  chalk, choose_order, choose_own, fill, own_stars, own_titles, shake_out, status, string_through,
  tally_rows, targets, title_in_hand, wire_count, wire_left,
}
import ./seeds { drawer_key, open_with, store_filled }
import ./shelf { Shelf }

with test_tabs

// The player has Three and then Buttons, which is in hand.
fn open_second_of_two() -> BrowserTab {
  var shelf = Shelf()
  for design in [three_sizes(), buttons()] { shelf.add(design) }
  tab = open_with(shelf)
  choose_own(tab, 2)
  tab
}

test "own orders are listed oldest first, and are strung, undone and saved like the ten" {
  set_time_limit(120s)
  tab = open_second_of_two()
  expect own_titles(tab) == ["Three", "Buttons"] and tab.count(css("nav button")) == 10
  expect tab.texts(css("[aria-current=true]:is(button)")) == ["Buttons"]
  expect tab.texts(css(".ticket li b")) == ["3 amber, 36 mm", "9 cobalt, 12 mm"]
  string_through(tab, [1, 5, 7])
  tab.click("Undo")
  tab.reload()
  expect title_in_hand(tab) == "Buttons" and wire_left(tab) == "300 mm"
  choose_own(tab, 1)
  expect wire_left(tab) == "1000 mm" and tab.is_focused(css(".ticket h2"))
}

test "the first fill sets the best weave, which outlasts the wire" {
  set_time_limit(120s)
  tab = open_second_of_two()
  expect wire_left(tab) == "400 mm" and targets(tab) == "" and tab.is_disabled("Hint")
  expect tab.is_disabled("Share")
  string_through(tab, [1, 4, 8])
  expect status(tab) == "1 hole would leak the 36 mm amber."
  shake_out(tab)
  tab.press("h")
  expect targets(tab) == "" and tab.is_disabled("Hint") and tab.count(css(".chalk")) == 0
  expect tab.is_disabled("Share")

  expect fill(tab, [1, 3, 4, 8, 5])
    == "Order filled with 301 mm of wire. That sets the best weave for this order."
  expect tab.count(css(".award .earned")) == 3 and own_stars(tab) == 3
  expect targets(tab) == "50 mm left, 99 mm left" and tally_rows(tab) == ["3 0 3", "0 9 9"]

  tab.click("Clear")
  choose_order(tab, 1)
  tab.reload()
  choose_own(tab, 2)
  for _ in 0..4 { tab.click("Hint") }
  expect chalk(tab) == "The best weave goes 1 → 3 → 4 → 8 → 5."
  expect tab.count(css(".chalk")) == 4
}

test "a tie leaves the best weave, and less wire replaces it and says so" {
  set_time_limit(120s)
  tab = open_second_of_two()
  _ = fill(tab, [1, 3, 4, 8, 5])
  expect fill(tab, [5, 8, 4, 3, 1]).ends_with("301 mm of wire. That matches the best weave known.")
  tab.click("Hint")
  expect chalk(tab) == "The best weave starts 1 → 3…"

  tab.click("Clear")
  string_through(tab, [1, 4, 8, 5])
  tab.click("Shake")
  expect becomes_true(30s, () => not tab.is_visible("Skip"))
  wait(1s)
  expect tab.is_visible("That beats the best weave known!") and tab.is_visible("Filled with 284 mm")
  expect targets(tab) == "58 mm left, 116 mm left" and chalk(tab) == ""
  shake_out(tab)
  expect tab.is_visible("That matches the best weave known.")
}

test "the next order and the closing thanks go by the ten alone" {
  set_time_limit(120s)
  filled_count = each(0, 3, 10)
  tab = open_second_of_two()
  store_filled(tab, orders[..filled_count])
  _ = fill(tab, [1, 4, 8, 5])
  expect tab.is_visible("Every order is filled. Thank you!") == (filled_count == 10)
  if orders.get(filled_count) is some(next) {
    tab.click("Next order")
    expect title_in_hand(tab) == next.title
  }
}

test "two tabs add to an own order's wire, and share its best weave" {
  set_time_limit(120s)
  first = open_second_of_two()
  second = open_tab("/")
  string_through(first, [1, 3, 4])
  wait(1s)
  string_through(second, [8, 5])
  wait(1s)
  expect wire_count(first) == 4 and first.is_disabled("Undo")
  shake_out(first)
  wait(1s)
  expect fill(second, [1, 4, 8, 5]).ends_with("That beats the best weave known!")
  wait(1s)
  expect targets(first) == "58 mm left, 116 mm left" and first.is_visible("Filled with 284 mm")
}

test "a damaged own order leaves the ten alone" {
  tab = open_second_of_two()
  choose_order(tab, 1)
  string_through(tab, [1, 4])
  choose_own(tab, 2)
  tab.store(:local, drawer_key(buttons()), "not JSON")
  tab.reload()
  expect own_titles(tab) == ["Three"] and wire_left(tab) == "380 mm"
}
