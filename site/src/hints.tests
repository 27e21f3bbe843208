import test_tabs { css, open_tab }
import ./order_book { orders }
import ./playing { chalk, choose_order, shake_out, string_through, wire_count }
import ./seeds { open_strung }

with test_tabs

test "hints spell out a weave that earns three stars, and use no wire" {
  tab = open_tab("/")
  tab.click("Hint")
  expect chalk(tab) == "The best weave starts 1 → 3…"
  expect tab.attribute(css(".chalk"), "d") == "M 0 -50 L 43.3 25" and wire_count(tab) == 0
  for _ in 0..3 { tab.press("h") }
  expect chalk(tab) == "The best weave goes 1 → 3 → 5 → 1 → 4."
  string_through(tab, [1, 3])
  expect tab.count(css(".chalk")) == 3
  tab.click("Hide")
  expect tab.count(css(".chalk")) == 0

  string_through(tab, [5, 1, 4])
  shake_out(tab)
  expect tab.attribute(css(".award .stars"), "aria-label") == "3 stars"
}

test "a hint for one hoop gives nothing away about the next" {
  tab = open_tab("/")
  choose_order(tab, 10)
  for _ in 0..6 { tab.click("Hint") }
  expect tab.count(css(".chalk")) == 6
  choose_order(tab, 1)
  expect tab.count(css(".chalk")) == 0
}

test "Hint chalks in a stretch after a shake has failed" {
  tab = open_tab("/")
  string_through(tab, [1, 4])
  shake_out(tab)
  tab.click("Hint")
  expect tab.count(css(".chalk")) == 1
}

// This weave has none of the best one's first stretches, so each that's named needs its chalk.
test "the chalk shows each stretch that the hint names, except while the beads are moving" {
  set_time_limit(120s)
  tab = open_strung(orders[0], [[2, 5]])
  var hint_count = 0
  for key in [each("h", "s"), each("h", "s"), each("h", "s", "e"), "h"] {
    tab.press(key)
    if key == "h" { hint_count += 1 }
    expect tab.count(css(".chalk")) == if tab.is_visible("Skip") { 0 } else { hint_count }
  }
}
