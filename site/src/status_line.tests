import test_tabs { BrowserTab, css, open_blank_tab, open_tab, role, wait }
import ./playing {
  bead_places, choose_order, detail, shake_out, stamp, status, string_through, tally_rows,
  wire_left,
}
import ./seeds { store_filled }

with test_tabs

fn stars(tab: BrowserTab, within: Str) -> Text? {
  tab.attribute(css("{within} .stars"), "aria-label")
}

test "a sound sieve fills the order when its shake ends, and earns stars that last" {
  set_time_limit(120s)
  tab = open_tab("/")
  tab.set_frame_rate(10)
  string_through(tab, [1, 4, 3, 6, 5, 2])
  expect detail(tab) == "8 holes, the widest 33.3 mm. Give it a shake."
  tab.click("Shake")
  wait(1s)
  expect stamp(tab) == ""
  wait(9s)
  expect status(tab) == "Order filled with 400 mm of wire."
  expect detail(tab) == "It can be done with 39 mm less." and stars(tab, ".award") == "2 stars"
  tab.click("Next order")
  tab.reload()
  expect tab.texts(css("h2")) == ["Floats for the ferry"] and stars(tab, "nav .filled") == "2 stars"
}

test "the best record stands when the order is filled again with more wire" {
  tab = open_tab("/")
  string_through(tab, [1, 3, 5, 1, 4])
  shake_out(tab)
  expect detail(tab) == "That matches the best weave known."
  string_through(tab, [2])
  shake_out(tab)
  expect stars(tab, ".award") == "1 star" and stars(tab, "nav .filled") == "3 stars"
  expect stamp(tab) == "Filled with 361 mm"
}

test "a lucky shake doesn't fill the order" {
  set_time_limit(120s)
  tab = open_tab("/")
  string_through(tab, [1, 3, 5, 1])
  for _ in 0..40 {
    shake_out(tab)
    if tally_rows(tab)[0] == "3 0 3" { break }
  }

  expect tally_rows(tab) == ["3 0 3", "0 9 9"]
  expect status(tab) == "A lucky shake, but 1 hole in the sieve would still leak."
  expect tab.count(css(".gauge.leak")) == 1 and tab.count(css(".stamp, nav .filled")) == 0

  // Mending the leak isn't enough either, until the new sieve has been shaken.
  string_through(tab, [4])
  expect detail(tab).ends_with("Give it a shake.") and stamp(tab) == ""
}

test "a stack isn't done until both of its sieves are" {
  tab = open_tab("/")
  choose_order(tab, 7)
  string_through(tab, [8, 5, 1, 4])
  expect detail(tab).ends_with("Now see to the lower sieve.")
  shake_out(tab)
  expect status(tab) == "4 jade beads fell through the lower sieve." and stamp(tab) == ""
}

test "a sieve that's too tight holds everything, and doesn't fill the order" {
  tab = open_tab("/")
  choose_order(tab, 5)
  string_through(tab, [8, 7, 4, 9, 6, 5, 10, 3, 1])
  expect status(tab) == "Too tight: no hole lets the 25 mm aqua through."
  shake_out(tab)
  expect status(tab) == "The sieve is too tight for the aqua to fall."
  expect tally_rows(tab) == ["4 0 4", "4 0 4"] and stamp(tab) == ""
}

test "the last order to be filled ends the game" {
  tab = open_tab("/")
  store_filled(tab, orders[1..])
  string_through(tab, [1, 3, 5, 1, 4])
  shake_out(tab)
  expect tab.is_visible("Every order is filled. Thank you!") and not tab.is_visible("Next order")
}

test "the player is told when the wire has run out with a leak still open" {
  tab = open_tab("/")
  string_through(tab, [1, 2, 3, 4, 5, 6, 1, 3])
  expect not detail(tab).contains("unpick")
  string_through(tab, [5])
  expect detail(tab).ends_with("The wire can go no further, so unpick some.")
}

test "a big weave is measured and shaken out" {
  set_time_limit(120s)
  tab = open_tab("/")
  choose_order(tab, 10)
  string_through(tab, [11, 7, 6, 1, 7, 12, 9, 5, 2])
  tab.click(role(:tab, "Lower sieve"))
  string_through(tab, [6, 3, 1, 10, 7, 2, 6, 1, 8, 12, 9, 7, 4, 1, 7, 12])
  expect detail(tab) == "34 holes, the widest 13.8 mm. Give it a shake."
  tab.click("Shake")
  wait(1s)
  tab.click("Skip")
  expect tally_rows(tab) == ["6 0 0 6", "0 10 0 10", "0 0 18 18"]
  expect status(tab) == "Order filled with 1837 mm of wire."
}

const too_short = "The wire is 68 mm too short to reach that notch."
const already_strung = "There's already a wire between those two notches."
const not_filled = "The order isn't filled. A sieve is judged on all its holes."

// How many beads of this lot the tally shows in the dish.
fn in_dish(tab: BrowserTab, lot: Int) -> Int {
  counts = tally_rows(tab)[lot].words().list()
  counts[counts.size - 2].to_int() else panic("nothing has been shaken")
}

fn expect_filled_with_448_mm(tab: BrowserTab) {
  expect status(tab) == "Order filled with 448 mm of wire."
  expect detail(tab) == "It can be done with 87 mm less." and stars(tab, ".award") == "1 star"
  expect tab.is_visible("Next order") and wire_left(tab) == "32 mm"
  expect tally_rows(tab) == ["3 0 3", "0 9 9"]
}

test "a shake takes away a refusal, and gives its result" {
  set_time_limit(120s)
  tab = open_tab("/")
  tab.set_frame_rate(10)
  string_through(tab, [1, 3, 5, 1, 4, 2, 5])
  expect status(tab) == too_short
  tab.click("Shake")
  wait(1s)
  expect status(tab) == "Every hole holds the 34 mm amber, and the cobalt can fall."
  wait(9s)
  expect_filled_with_448_mm(tab)
}

test "a leaky sieve that's shaken after a refusal says why the order isn't filled" {
  tab = open_tab("/")
  string_through(tab, [1, 3, 5, 1, 3])
  expect status(tab) == already_strung
  shake_out(tab)
  expect status(tab) == match in_dish(tab, lot: 0) {
    0 => "A lucky shake, but 1 hole in the sieve would still leak."
    count => "{count.with_noun("amber bead")} fell through the sieve."
  }

  expect detail(tab) == not_filled and wire_left(tab) == "219 mm"
  expect tab.count(css(".stamp, nav .filled")) == 0
}

test "a refusal during a shake or after it says why, until a shake ends" {
  set_time_limit(120s)
  tab = open_tab("/")
  tab.set_frame_rate(10)
  string_through(tab, [1, 3, 5, 1, 4, 2])
  tab.click("Shake")
  wait(1s)
  string_through(tab, [5])
  expect status(tab) == too_short
  places = bead_places(tab)
  wait(1s)
  expect status(tab) == too_short and bead_places(tab) != places
  wait(8s)
  expect_filled_with_448_mm(tab)

  string_through(tab, [5])
  wait(1s)
  expect status(tab) == too_short and tally_rows(tab) == ["3 0 3", "0 9 9"]
  shake_out(tab)
  expect_filled_with_448_mm(tab)
}

test "someone who asks for less motion gets the result in place of a refusal" {
  tab = open_blank_tab()
  tab.set_reduced_motion(true)
  tab.visit("/")
  choose_order(tab, 2)
  string_through(tab, [4, 7, 3, 8, 6, 2])
  expect status(tab) == "The wire is 55 mm too short to reach that notch."
  tab.press("s")
  expect status(tab) == "Order filled with 355 mm of wire."
  expect detail(tab) == "It can be done with 71 mm less." and stars(tab, ".award") == "1 star"
}

test "a stack that's shaken after a refusal on its lower sieve says why the order isn't filled" {
  tab = open_tab("/")
  choose_order(tab, 7)
  string_through(tab, [8, 5, 1, 4])
  tab.click(role(:tab, "Lower sieve"))
  string_through(tab, [1, 4, 7, 1, 4])
  expect status(tab) == already_strung
  shake_out(tab)
  expect status(tab) == match in_dish(tab, lot: 1) {
    0 => "A lucky shake, but 4 holes in the lower sieve would still leak."
    count => "{count.with_noun("jade bead")} fell through the lower sieve."
  }

  expect detail(tab) == not_filled and wire_left(tab) == "735 mm"
}
