import test_tabs { BrowserTab, css, open_tab, role }
import ./design { Draft }
import ./helpers { buttons, draft_of, full_shelf, three_sizes }
import ./playing {
  choose_order, complaints, draw_up, fill, own_titles, status, string_through, tally_rows,
  title_in_hand, wire_count, wire_left, write_order,
}
import ./seeds { open_with }

with test_tabs

fn fields(tab: BrowserTab) -> List<Text> {
  [
    "Title", "Size 1 in mm", "How many of size 1", "Size 2 in mm", "How many of size 2",
    "Sieve's notches", "Spool in mm",
  ].map(label => tab.value(label))
}

test "a written order is in hand, and writing it again just opens it" {
  set_time_limit(120s)
  tab = open_tab("/")
  write_order(tab, Draft { ..buttons(), title: " Buttons " })
  expect title_in_hand(tab) == "Buttons" and wire_left(tab) == "400 mm"
  expect tab.count(role(:dialog)) == 0 and tab.is_focused(css(".ticket h2"))
  string_through(tab, [1, 4])
  choose_order(tab, 1)
  write_order(tab, buttons())
  expect own_titles(tab) == ["Buttons"] and wire_left(tab) == "308 mm"
}

test "the form starts from the order in hand only if that's the player's own" {
  set_time_limit(120s)
  tab = open_tab("/")
  write_order(tab, three_sizes())
  string_through(tab, [1, 4])
  tab.click("New order")
  expect tab.value("Title") == "Three" and tab.value("Size 3 in mm") == "10"
  expect tab.value("Top sieve's notches") == "8" and tab.value("Lower sieve's notches") == "9"
  tab.type("Sizes of bead", "2")
  expect fields(tab) == ["Three", "32", "2", "23", "4", "8", "1000"]
  tab.press_in("Spool in mm", "enter")
  expect own_titles(tab) == ["Three", "Three"] and tab.count(css(".ticket li")) == 2
  expect wire_count(tab) == 0

  choose_order(tab, 1)
  tab.click("New order")
  expect tab.value("Title") == ""
  tab.press("escape")
  expect tab.count(role(:dialog)) == 0 and tab.is_focused("New order")
}

test "each refusal says what to change, keeps what was typed, and makes nothing" {
  set_time_limit(120s)
  tab = open_tab("/")
  draw_up(tab, buttons())
  for (label, text, complaint) in [
    (
      "How many of size 2",
      "15",
      "The batch needs fewer or smaller beads to fit the hoop: count × width × width comes to 6048, and 6000 is the most.",
    ),
    ("Size 1 in mm", "10", "Size 2 must be smaller than size 1."),
    ("Size 2 in mm", "36", "Size 2 must be smaller than size 1."),
    ("Size 2 in mm", "12.5", "Size 2 must be a whole number of millimeters from 8 to 40."),
    ("Size 1 in mm", "", "Size 1 must be a whole number of millimeters from 8 to 40."),
    ("How many of size 1", "three", "There must be 1 to 20 beads of size 1, as a whole number."),
    (
      "Size 1 in mm",
      "19",
      "A hoop of 8 notches has holes that are too close to 19 mm to judge, so use 18 or 20 mm or another hoop.",
    ),
    ("Spool in mm", "199", "The spool must be a whole number of millimeters from 200 to 3000."),
    ("Title", "   ", "The title must have 1 to 40 characters."),
  ] {
    before = tab.value(label)
    tab.type(label, text)
    typed = fields(tab)
    tab.click("Write the order")
    expect complaints(tab) == [complaint] and fields(tab) == typed
    expect playing.saves(tab).is_empty()
    tab.type(label, before)
  }

  tab.type("Size 1 in mm", "12")
  tab.type("Size 2 in mm", "36")
  tab.click("Write the order")
  expect complaints(tab) == ["Size 2 must be smaller than size 1."]
    and tab.is_focused("Size 2 in mm")
  tab.click("Cancel")
  write_order(tab, draft_of("Buttons", [(3, 36), (14, 12)], [8], 400))
  expect tab.texts(css(".ticket li b")) == ["3 amber, 36 mm", "14 cobalt, 12 mm"]
}

test "a 21st order is refused, but one of the 20 can be written again" {
  set_time_limit(120s)
  tab = open_with(full_shelf())
  write_order(tab, buttons())
  expect complaints(tab)
    == ["You have 20 orders of your own, which is the most, so delete one first."]
  expect tab.value("Title") == "Buttons" and own_titles(tab).size == 20
  tab.type("Title", "7")
  tab.click("Write the order")
  expect title_in_hand(tab) == "7" and own_titles(tab).size == 20
}

test "a hole of exactly 25 mm leaks beads of that size, and lets them through when they should fall" {
  set_time_limit(120s)
  tab = open_tab("/")
  write_order(tab, draft_of("Keep", [(3, 25), (9, 12)], [6], 600))
  string_through(tab, [1, 3, 5, 1, 4, 2, 5])
  expect status(tab) == "1 hole would leak the 25 mm amber."
  write_order(tab, draft_of("Drop", [(4, 26), (4, 25)], [6], 600))
  expect fill(tab, [1, 3, 5, 1, 4, 2, 5]).starts_with("Order filled with 548 mm")
  expect tally_rows(tab) == ["4 0 4", "0 4 4"]
}

test "an order can still be written and filled when nothing can be saved" {
  set_time_limit(120s)
  tab = open_tab("/")
  tab.set_storage_full(true)
  write_order(tab, buttons())
  expect fill(tab, [1, 4, 8, 5]).starts_with("Order filled with 284 mm")
  expect title_in_hand(tab) == "Buttons" and not tab.is_disabled("Share")
}
