import test_tabs { css, open_tab, role }
import ./helpers { buttons }
import ./playing {
  change_spool, choose_order, detail, fill, link_to, open_buttons, own_stars, stamp, status,
  title_in_hand,
}
import ./seeds { open_after }

with test_tabs

test "the stars go by the new spool" {
  set_time_limit(120s)
  tab = open_tab(link_to(buttons(), [1, 4, 8, 5]))
  _ = fill(tab, [1, 3, 6, 2, 7])
  expect own_stars(tab) == 1
  change_spool(tab, 425)
  expect own_stars(tab) == 1
  change_spool(tab, 426)
  expect own_stars(tab) == 2
}

test "a record that's longer than the new spool stays, and keeps one star" {
  set_time_limit(120s)
  tab = open_tab(link_to(buttons(), [1, 4, 8, 5]))
  expect tab.count(css(".own-orders .stars")) == 0
  _ = fill(tab, [1, 3, 6, 2, 7])
  tab.click("Clear")
  for (spool_mm, stars) in [(300, 1), (284, 1), (354, 1), (355, 1), (500, 2)] {
    change_spool(tab, spool_mm)
    expect stamp(tab) == "Filled with 355 mm" and own_stars(tab) == stars
    tab.reload()
    expect stamp(tab) == "Filled with 355 mm" and own_stars(tab) == stars
  }

  tab.visit(link_to(buttons("Toggles"), [1, 4, 8, 5]))
  expect title_in_hand(tab) == "Toggles" and own_stars(tab) == 0
  expect tab.count(css(".own-orders .stars")) == 1
}

test "a link's better weave changes the result that's on show, and leaves the record" {
  set_time_limit(120s)
  tab = open_buttons()
  expect fill(tab, [1, 3, 4, 8, 5]).ends_with("That sets the best weave for this order.")
  tab.visit(link_to(buttons(), [1, 4, 8, 5]))
  expect status(tab) == "Order filled with 301 mm of wire."
  expect detail(tab) == "It can be done with 17 mm less." and tab.count(css(".award .earned")) == 2
  expect stamp(tab) == "Filled with 301 mm"
  tab.click("Share")
  expect tab.has_text(role(:dialog), "its best weave, which takes 284 mm of wire.")
}

test "a record that's more than the spool holds earns a star, and Next order passes it by" {
  set_time_limit(120s)
  tab = open_after([("logbook/floats", `{"best_mm":999}`)])
  _ = fill(tab, [1, 3, 5, 1, 4])
  tab.click("Next order")
  expect title_in_hand(tab) == "The school abacus"
  choose_order(tab, 2)
  expect tab.count(css("nav [aria-current=true] .earned")) == 1
  expect stamp(tab) == "Filled with 999 mm"
}
