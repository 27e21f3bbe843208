import test_tabs { css, open_tab, wait }
import ./helpers { buttons, full_shelf }
import ./playing {
  choose_own, delete_order, fill, own_titles, stamp, targets, title_in_hand, wire_count, wire_left,
  write_order,
}
import ./seeds { open_with }

with test_tabs

const first_title = "The baker's curtain"

test "Delete asks first, and then takes the order from every tab with all that it had" {
  set_time_limit(120s)
  tab = open_with(full_shelf())
  _ = fill(tab, [1, 3, 5, 1, 4])
  expect not tab.is_visible("Delete") and not tab.is_visible("Share")
  choose_own(tab, 7)
  _ = fill(tab, [1, 4, 8, 5])
  expect tab.is_visible("Delete") and tab.is_visible("Share")
  second = open_tab("/")
  tab.click("Delete")
  expect tab.is_visible("Delete “7”?")
  tab.click("Cancel")
  expect title_in_hand(tab) == "7" and title_in_hand(second) == "7"

  delete_order(tab)
  wait(1s)
  expect title_in_hand(tab) == first_title and title_in_hand(second) == first_title
  expect tab.is_focused(css(".ticket h2"))
  tab.reload()
  expect own_titles(tab).size == 19 and not own_titles(tab).has("7")
  expect wire_count(tab) == 4 and tab.count(css("nav .earned")) == 3

  write_order(tab, buttons("7"))
  wait(1s)
  expect wire_left(tab) == "400 mm" and stamp(tab) == "" and targets(tab) == ""
  expect own_titles(tab).last() == "7" and title_in_hand(second) == first_title
}
