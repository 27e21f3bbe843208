import test_tabs { BrowserTab, css, open_tab, role, wait }
import ./helpers { buttons, full_shelf, three_sizes }
import ./playing {
  ask_for_spool, bead_places, chalk, change_spool, choose_order, choose_own, complaints, fill,
  link_to, open_buttons, own_stars, own_titles, pick_up, saves, shake_out, share, spool, stamp,
  status, string_through, targets, title_in_hand, wire_count, wire_left, write_order,
}
import ./seeds { open_with }

with test_tabs

const out_of_range = "The spool must be a whole number of millimeters from 200 to 3000."

// Checks that this is refused with nothing changed, and returns what the page said.
fn refusal_of(tab: BrowserTab, typed: Str) -> Text {
  before = (saves(tab), spool(tab))
  ask_for_spool(tab, typed)
  complaint = complaints(tab).join(" ")
  expect tab.value("Spool in mm") == typed and tab.is_focused("Spool in mm")
  tab.click("Cancel")
  expect (saves(tab), spool(tab)) == before
  complaint
}

fn orders_saved(tab: BrowserTab) -> Text { saves(tab).filter_map(save => save.1).join(" ") }

test "an order keeps all that it had on a shorter spool, and a longer one lets the wire go on" {
  set_time_limit(120s)
  tab = open_buttons()
  _ = fill(tab, [1, 3, 4, 8, 5])
  tab.click("Change spool")
  expect tab.value("Spool in mm") == "400"
  tab.click("Cancel")
  change_spool(tab, 340)
  for _ in 0..2 {
    expect own_titles(tab) == ["Buttons"] and title_in_hand(tab) == "Buttons"
    expect wire_count(tab) == 4 and stamp(tab) == "Filled with 301 mm" and own_stars(tab) == 3
    expect spool(tab) == "39 mm of wire left, out of 340"
    expect targets(tab) == "20 mm left, 39 mm left"
    tab.reload()
  }

  for _ in 0..4 { tab.click("Hint") }
  expect chalk(tab) == "The best weave goes 1 → 3 → 4 → 8 → 5."

  tab.click("Clear")
  string_through(tab, [1, 3, 6, 2, 7])
  expect status(tab) == "The wire is 15 mm too short to reach that notch."
  change_spool(tab, 500)
  expect status(tab) == "1 hole would leak the 36 mm amber."
  expect chalk(tab) == "The best weave goes 1 → 3 → 4 → 8 → 5."
  string_through(tab, [7])
  shake_out(tab)
  expect status(tab) == "Order filled with 355 mm of wire." and stamp(tab) == "Filled with 301 mm"
  expect tab.count(css(".award .earned")) == 2
}

test "Share carries the new spool, and an earlier link is for a different order" {
  set_time_limit(120s)
  tab = open_buttons()
  _ = fill(tab, [1, 3, 4, 8, 5])
  first_link = share(tab)
  change_spool(tab, 340)
  friend = open_tab(share(tab), browser: "friend's")
  expect title_in_hand(friend) == "Buttons" and wire_count(friend) == 0
  expect spool(friend) == "340 mm of wire left, out of 340"
  expect targets(friend) == "20 mm left, 39 mm left"

  tab.visit(first_link)
  expect own_titles(tab) == ["Buttons", "Buttons"] and wire_count(tab) == 0 and stamp(tab) == ""
  expect spool(tab) == "400 mm of wire left, out of 400"
  expect refusal_of(tab, "340")
    == "You already have this order with that spool, so choose another length, or delete that one first."
  choose_own(tab, 1)
  expect spool(tab) == "39 mm of wire left, out of 340" and stamp(tab) == "Filled with 301 mm"
}

test "a spool is a whole 200 to 3000 mm, and a bare order stays unfilled" {
  set_time_limit(120s)
  tab = open_buttons()
  for typed in ["199", "3001", "350.5", "", "-400", "9".repeat(30)] {
    expect refusal_of(tab, typed) == out_of_range
  }

  change_spool(tab, 200)
  change_spool(tab, 3000)
  expect targets(tab) == "" and tab.is_disabled("Hint") and tab.is_disabled("Share")
  expect stamp(tab) == "" and own_stars(tab) == 0
}

test "a spool has to hold the wire that's strung, and the best weave" {
  set_time_limit(120s)
  tab = open_tab(link_to(buttons(), [1, 4, 8, 5]))
  expect refusal_of(tab, "283") == "The best weave takes 284 mm, so make the spool at least that."
  string_through(tab, [1, 3, 4, 8, 5])
  for typed in ["283", "300"] {
    expect refusal_of(tab, typed)
      == "The wire that's strung takes 301 mm, so make the spool at least that, or unpick some first."
  }

  change_spool(tab, 301)
  expect wire_left(tab) == "0 mm" and wire_count(tab) == 4
  tab.click("Clear")
  change_spool(tab, 284)
  expect targets(tab) == "0 mm left, 0 mm left"
}

test "Cancel, Escape, a refusal and the same length leave the saves, the shake and the reason" {
  set_time_limit(120s)
  tab = open_buttons()
  string_through(tab, [1, 3, 4, 8, 5])
  tab.click("Shake")
  string_through(tab, [1])
  before = saves(tab)
  tab.click("Change spool")
  tab.type("Spool in mm", "500")
  tab.press("escape")
  tab.click("Change spool")
  expect tab.value("Spool in mm") == "400"
  tab.type("Spool in mm", "500")
  tab.click("Cancel")
  expect refusal_of(tab, "199") == out_of_range
  change_spool(tab, 400)
  expect saves(tab) == before and tab.is_visible("Skip") and tab.count(role(:alert)) == 0
  expect status(tab) == "The wire is 1 mm too short to reach that notch."
}

test "a new spool calls off a shake" {
  set_time_limit(120s)
  tab = open_buttons()
  string_through(tab, [1, 3, 4, 8, 5])
  in_tray = bead_places(tab)
  tab.click("Shake")
  wait(500ms)
  expect bead_places(tab) != in_tray and tab.is_visible("Skip")
  change_spool(tab, 450)
  expect bead_places(tab) == in_tray and tab.is_visible("Shake")
  wait(30s)
  expect stamp(tab) == "" and targets(tab) == "" and wire_left(tab) == "149 mm"
}

test "both sieves of a stack stay strung, and the one in hand stays in hand" {
  set_time_limit(120s)
  tab = open_tab("/")
  write_order(tab, three_sizes())
  string_through(tab, [8, 5, 1, 4])
  pick_up(tab, 1)
  string_through(tab, [7, 8, 4, 9, 6, 4, 1, 6, 3, 2])
  shake_out(tab)
  change_spool(tab, 1200)
  expect wire_left(tab) == "229 mm" and targets(tab) == "115 mm left, 229 mm left"
  expect wire_count(tab) == 9
  pick_up(tab, 0)
  expect wire_count(tab) == 3
}

test "one of 20 orders keeps its place, and the ten have no button" {
  set_time_limit(120s)
  tab = open_with(full_shelf())
  choose_own(tab, 3)
  string_through(tab, [1, 4])
  (titles, before) = (own_titles(tab), orders_saved(tab))
  change_spool(tab, 450)
  expect own_titles(tab) == titles and titles.size == 20
  expect tab.texts(css(".own-orders li:nth-child(3) [aria-current=true]")) == ["3"]
  expect orders_saved(tab).replace(`"spool_mm":450`, `"spool_mm":400`) == before
  expect tab.is_visible("Change spool")
  choose_order(tab, 1)
  expect not tab.is_visible("Change spool")
}

test "a shake that ends behind the form still counts, and leaves what was typed" {
  set_time_limit(120s)
  tab = open_buttons()
  string_through(tab, [1, 3, 4, 8, 5])
  tab.click("Shake")
  tab.click("Change spool")
  tab.type("Spool in mm", "340")
  wait(30s)
  tab.click("Use this spool")
  expect stamp(tab) == "Filled with 301 mm" and targets(tab) == "20 mm left, 39 mm left"
  expect tab.count(role(:alert)) == 0
}

test "a spool can still be changed when nothing can be saved" {
  set_time_limit(120s)
  tab = open_buttons()
  string_through(tab, [1, 4])
  tab.set_storage_full(true)
  change_spool(tab, 450)
  expect title_in_hand(tab) == "Buttons" and wire_left(tab) == "358 mm"
}

test "a spool can be changed by keyboard, which presses no tools and keeps its place" {
  set_time_limit(120s)
  tab = open_buttons()
  string_through(tab, [1, 4])
  tab.press_in("Change spool", "enter")
  expect tab.is_focused("Spool in mm")
  for key in ["end", "backspace", "backspace", "c", "backspace", "5", "0", "enter"] {
    tab.press(key)
  }

  expect spool(tab) == "358 mm of wire left, out of 450" and tab.is_focused("Change spool")
  for key in ["enter", "escape"] { tab.press(key) }
  expect tab.count(role(:dialog)) == 0 and tab.is_focused("Change spool")
}

test "the three buttons and the form fit a phone" {
  set_time_limit(120s)
  tab = open_buttons()
  tab.resize(340, 700)
  expect tab.bounding_box("Change spool").y == tab.bounding_box("Delete").y
  expect not tab.overflows_horizontally(css(".ticket"))
  ask_for_spool(tab, "199")
  form = tab.bounding_box(css("dialog"))
  expect form.x >= 0.0 and form.x + form.width <= 340.0 and form.y + form.height <= 700.0
  expect not tab.overflows_horizontally(css("dialog"))
}
