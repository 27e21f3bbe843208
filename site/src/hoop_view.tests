import test_tabs { css, open_tab }
import ./playing { status, string_through, wire_count }

with test_tabs

test "the page talks a newcomer through the first stretch" {
  tab = open_tab("/")
  expect status(tab) == "Choose a notch on the rim to anchor the wire."
  expect tab.texts(css(".invitation .caption")) == ["Keep 34 mm", "Drop 14 mm"]
  tab.click("Notch 1")
  expect status(tab) == "Now choose another notch to stretch the wire to."
  tab.click("Notch 4")
  expect status(tab) == "2 holes would leak the 34 mm amber."
  expect tab.attribute(css(".hoop .copper"), "d") == "M 0 -50 L 0 50"
  expect tab.count(css(".invitation")) == 0
}

test "each hole shows its largest circle, and those that would leak are flagged" {
  tab = open_tab("/")
  string_through(tab, [2, 6])
  expect tab.texts(css(".gauge.leak .width")) == ["75"]
  expect tab.texts(css(".gauge.pass .width")) == ["25"]
  expect tab.attribute(css(".gauge.leak circle"), "r") == "37.5"
  expect tab.attribute(css(".gauge.leak"), "transform") == "translate(0 12.5)"
  expect tab.count(css(".flag")) == 1 and tab.count(css(".hole.leak")) == 1
  expect tab.is_visible("2 holes, the widest 75 mm.")
}

test "three wires through the middle make a sound sieve" {
  tab = open_tab("/")
  string_through(tab, [1, 4, 3, 6, 5, 2])
  expect status(tab) == "Every hole holds the 34 mm amber, and the cobalt can fall."
  expect tab.texts(css(".gauge.pass .width")).sorted()
    == ["28.8", "28.8", "33.3", "33.3", "33.3", "33.3"]
  expect tab.count(css(".gauge.block")) == 2 and tab.count(css(".gauge.leak")) == 0
}

test "a stretch that's refused says why, and changes nothing" {
  tab = open_tab("/")
  string_through(tab, [1, 3, 5, 1, 3])
  expect status(tab) == "There's already a wire between those two notches."
  string_through(tab, [4, 2, 5])
  expect status(tab) == "The wire is 68 mm too short to reach that notch."
  expect wire_count(tab) == 5
}

test "a double click ties the wire once" {
  tab = open_tab("/")
  tab.click("Notch 1")
  tab.double_click("Notch 4")
  expect wire_count(tab) == 1 and status(tab) == "2 holes would leak the 34 mm amber."
}
