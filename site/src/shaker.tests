import test_tabs { css, open_blank_tab, open_tab, role, wait }
import ./order_book { orders }
import ./playing { choose_order, pick_up, shake_out, stamp, string_through, tally_rows }
import ./seeds { best_weaves_of, open_strung }

with test_tabs

test "a shake plays out, and the tally and both pictures agree on where the beads went" {
  set_time_limit(120s)
  tab = open_tab("/")
  tab.set_frame_rate(10)
  string_through(tab, [1, 3, 5, 1, 4])
  expect tally_rows(tab) == ["– – 3", "– – 9"]
  tab.click("Shake")
  expect tally_rows(tab) == ["3 0 3", "9 0 9"]
  wait(10s)
  expect tab.is_visible("Shake") and tally_rows(tab) == ["3 0 3", "0 9 9"]
  expect tab.count(css(".hoop .held .bead")) == 3 and tab.count(css(".hoop .fallen .bead")) == 9
  expect tab.count(css(".stand [data-level='0'] .bead")) == 3
  expect tab.count(css(".stand [data-level='1'] .bead")) == 9
}

test "held and fallen add up to the batch all through a leaky shake" {
  set_time_limit(120s)
  tab = open_tab("/")
  tab.set_frame_rate(10)
  choose_order(tab, 7)
  string_through(tab, [1, 5, 2])
  tab.click("Shake")
  for _ in 0..25 {
    wait(200ms)
    rows = tally_rows(tab).map(row => row.words().list().filter_map(word => word.to_int()))
    expect rows.map(row => row[..3].sum()) == [2, 4, 12] and rows.map(row => row[3]) == [2, 4, 12]
    expect tab.count(css(".stand .bead")) == 18
  }
}

test "a stack separates three sizes" {
  set_time_limit(120s)
  tab = open_tab("/")
  choose_order(tab, 7)
  string_through(tab, [8, 5, 1, 4])
  tab.click(role(:tab, "Lower sieve"))
  string_through(tab, [7, 8, 4, 9, 6, 4, 1, 6, 3, 2])
  shake_out(tab)
  expect tab.texts(css(".tally th")) == ["Beads", "Top", "Lower", "Dish", "Batch"]
  expect tally_rows(tab) == ["2 0 0 2", "0 4 0 4", "0 0 12 12"]
  expect tab.count(css(".hoop .held .bead")) == 4 and tab.count(css(".astray")) == 0
  for level, (glass, count) in [("amber", 2), ("jade", 4), ("pearl", 12)] {
    expect tab.count(css(".stand [data-level='{level}'] circle[fill='url(#glass-{glass})']"))
      == count
  }
}

test "changing the wire or the order in mid-shake puts the beads back in the tray" {
  set_time_limit(120s)
  tab = open_tab("/")
  tab.set_frame_rate(10)
  choose_order(tab, 7)
  string_through(tab, [1, 5])
  tab.click("Shake")
  wait(2s)
  if each(true, false) { string_through(tab, [2]) } else { choose_order(tab, 1) }
  wait(1s)
  expect tab.is_visible("Shake") and tab.count(css(".hoop .bead")) == 0
  expect tally_rows(tab).all(row => row.starts_with("– –"))
}

test "someone who asks for less motion gets the outcome at once" {
  tab = open_blank_tab()
  tab.set_reduced_motion(true)
  tab.visit("/")
  tab.click("Shake")
  expect tally_rows(tab) == ["0 3 3", "0 9 9"] and tab.texts(css(".astray")) == ["3"]
}

test "every column of the tally is in view" {
  tab = open_tab("/")
  tab.resize(1280, 800)
  choose_order(tab, 7)
  column = tab.bounding_box(css(".sorting"))
  last = tab.bounding_box(css(".tally th", text: "Batch"))
  expect last.x + last.width <= column.x + column.width + 1.0
}

test "the side view draws each sieve with its own wire" {
  tab = open_tab("/")
  choose_order(tab, 7)
  string_through(tab, [3, 7])
  tab.click(role(:tab, "Lower sieve"))
  string_through(tab, [1, 4])
  expect tab.attribute(css("[transform='translate(0 52)'] .mesh path"), "d") == "M 50 0 L -50 0"
  expect tab.attribute(css("[transform='translate(0 104)'] .mesh path"), "d") == "M 0 -50 L 43.3 25"
}

// The change is to the sieve that's out of sight, and Other end leaves even its length as it was.
test "another tab's change calls a shake off, and the order isn't filled" {
  set_time_limit(120s)
  first = open_strung(orders[6], best_weaves_of(orders[6]))
  second = open_tab("/")
  pick_up(second, 1)
  first.click("Shake")
  wait(1s)
  expect first.is_visible("Skip")
  second.click(each("Unpick", "Other end"))
  wait(1s)
  expect first.is_visible("Shake") and tally_rows(first).all(row => row.starts_with("– –"))
  wait(20s)
  expect stamp(first) == "" and stamp(second) == ""
}
