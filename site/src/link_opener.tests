import test_tabs { BrowserTab, css, open_tab, wait }
import ./design { Draft }
import ./helpers { buttons, draft_of, full_shelf }
import ./playing {
  chalk, choose_order, delete_order, fill, link_to, open_buttons, own_stars, own_titles, saves,
  stamp, string_through, targets, title_in_hand, wire_count, wire_left, write_order,
}
import ./seeds { open_with }

with test_tabs

fn refusal(tab: BrowserTab) -> Text { tab.texts(css(".link-refusal p")).join(" ") }

test "a link adds its order unstrung and unfilled, with the weave to beat" {
  set_time_limit(120s)
  tab = open_tab(link_to(buttons(), [1, 3, 4, 8, 5]))
  expect title_in_hand(tab) == "Buttons" and wire_count(tab) == 0 and own_stars(tab) == 0
  expect stamp(tab) == "" and tab.address() == "/"
  expect fill(tab, [1, 3, 6, 2, 7])
    == "Order filled with 355 mm of wire. It can be done with 54 mm less."
  expect own_stars(tab) == 1
  expect fill(tab, [1, 3, 4, 8, 7, 5]).contains("318 mm") and own_stars(tab) == 2
  expect fill(tab, [1, 4, 8, 5])
    == "Order filled with 284 mm of wire. That beats the best weave known!"
  expect own_stars(tab) == 3 and targets(tab) == "58 mm left, 116 mm left"

  delete_order(tab)
  tab.reload()
  expect own_titles(tab).is_empty()
}

test "a link to an order that the player has changes only its best weave, and only for a shorter" {
  set_time_limit(120s)
  tab = open_buttons()
  _ = fill(tab, [1, 3, 4, 8, 5])
  tab.click("Clear")
  string_through(tab, [2, 5])
  for notches in [[1, 4, 8, 5].list(), [1, 3, 4, 8, 5], [5, 8, 4, 1]] {
    choose_order(tab, 1)
    tab.visit(link_to(buttons(), notches))
    expect own_titles(tab) == ["Buttons"] and wire_left(tab) == "308 mm" and own_stars(tab) == 2
    tab.click("Hint")
    expect stamp(tab) == "Filled with 301 mm" and chalk(tab) == "The best weave starts 1 → 4…"
    expect tab.attribute("Notch 5", "aria-current") == "true" and tab.address() == "/"
  }
}

test "a link that has been tampered with is refused, and changes nothing that's saved" {
  set_time_limit(120s)
  tab = open_tab("/")
  string_through(tab, [1, 4])
  if each(false, true) { write_order(tab, buttons()) }
  (before, title) = (saves(tab), title_in_hand(tab))
  sound = link_to(buttons(), [1, 3, 4, 8, 5])
  unreadable = "It can't be read, and may have been cut short or changed."
  unstrung = "Its weave breaks a rule of stringing, or needs more wire than its spool holds."
  for (address, reason) in [
    (sound[..sound.size / 2].text(), unreadable),
    ("/#order=%E0%A4%A", unreadable),
    (link_to(buttons(), [1, 4, 8]), "Its weave doesn't fill its order."),
    (link_to(buttons(), []), "Its weave doesn't fill its order."),
    (link_to(buttons(), [1, 3, 4, 8, 5, 8]), unstrung),
    (link_to(buttons(), [1, 3, 4, 8, 5, 9]), unstrung),
    (link_to(Draft { ..buttons(), spool_mm: 300 }, [1, 3, 4, 8, 5]), unstrung),
    (
      link_to(draft_of("Buttons", [(3, 36), (9, 7)], [8], 400), [1, 3, 4, 8, 5]),
      "Its order isn't one that can be written. Size 2 must be a whole number of millimeters from 8 to 40.",
    ),
  ] {
    tab.visit(address)
    expect refusal(tab) == reason and tab.address() == "/"
    tab.click("Back to the bench")
    expect saves(tab) == before and title_in_hand(tab) == title and refusal(tab) == ""
  }
}

test "a 21st order is refused from a link, but a link to one of the 20 opens it" {
  set_time_limit(120s)
  tab = open_with(full_shelf())
  before = saves(tab)
  tab.visit(link_to(buttons(), [1, 4, 8, 5]))
  expect refusal(tab) == "You have 20 orders of your own, which is the most, so delete one first."
  expect saves(tab) == before
  tab.visit(link_to(buttons("7"), [1, 4, 8, 5]))
  expect refusal(tab) == "" and title_in_hand(tab) == "7" and own_titles(tab).size == 20
  expect targets(tab) == "58 mm left, 116 mm left"
}

test "a link that's opened in a new tab leaves the first tab's wire and Undo alone" {
  set_time_limit(120s)
  first = open_tab(link_to(buttons(), [1, 3, 4, 8, 5]))
  string_through(first, [2, 5])
  second = open_tab(link_to(buttons(), [1, 4, 8, 5]))
  wait(1s)
  expect wire_count(first) == 1 and wire_count(second) == 1 and not first.is_disabled("Undo")
  expect targets(first) == "58 mm left, 116 mm left"
}
