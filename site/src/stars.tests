import test_tabs { css, open_tab }
import ./helpers { buttons }
import ./playing { change_spool, fill, link_to, own_stars, stamp, title_in_hand }

with test_tabs

test "the stars go by the new spool" {
  set_time_limit(120s)
  tab = open_tab(link_to(buttons(), [1, 4, 8, 5]))
  _ = fill(tab, [1, 3, 6, 2, 7])
  expect own_stars(tab) == 1
  change_spool(tab, 425)
  expect own_stars(tab) == 1
  change_spool(tab, 426)
  expect own_stars(tab) == 2
}

test "a record that's longer than the new spool stays, and keeps one star" {
  set_time_limit(120s)
  tab = open_tab(link_to(buttons(), [1, 4, 8, 5]))
  expect tab.count(css(".own-orders .stars")) == 0
  _ = fill(tab, [1, 3, 6, 2, 7])
  tab.click("Clear")
  for (spool_mm, stars) in [(300, 1), (284, 1), (354, 1), (355, 1), (500, 2)] {
    change_spool(tab, spool_mm)
    expect stamp(tab) == "Filled with 355 mm" and own_stars(tab) == stars
    tab.reload()
    expect stamp(tab) == "Filled with 355 mm" and own_stars(tab) == stars
  }

  tab.visit(link_to(buttons("Toggles"), [1, 4, 8, 5]))
  expect title_in_hand(tab) == "Toggles" and own_stars(tab) == 0
  expect tab.count(css(".own-orders .stars")) == 1
}
