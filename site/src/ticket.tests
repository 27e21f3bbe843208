import test_tabs { css, open_tab, wait }
import ./playing { spool, string_through, wire_left }

with test_tabs

test "the ticket says which beads to keep and which to drop" {
  tab = open_tab("/")
  expect tab.texts(css(".ticket li b")) == ["3 amber, 34 mm", "9 cobalt, 14 mm"]
  expect tab.texts(css(".ticket li small")) == ["Keep on the sieve", "Drop into the dish"]
}

test "the spool runs down, and strikes out the stars that are out of reach" {
  tab = open_tab("/")
  expect spool(tab) == "480 mm of wire left, out of 480"
  expect tab.texts(css(".targets li")) == ["★★★ with 60 mm left", "★★★ with 119 mm left"]

  full_width = tab.bounding_box(css(".coil")).width
  string_through(tab, [1, 3, 5, 1, 4])
  expect wire_left(tab) == "119 mm" and tab.count(css(".missed")) == 0
  tab.click("Notch 5")
  wait(1s)
  expect wire_left(tab) == "69 mm"
  expect tab.bounding_box(css(".coil")).width.is_near(full_width * 69.0 / 480.0, 3.0)
  expect tab.attribute(css(".missed .stars"), "aria-label") == "3 stars"
}
