import test_tabs { BoundingBox, BrowserTab, css, open_tab, wait }
import ./design { Draft }
import ./helpers { buttons }
import ./playing {
  choose_order, draw_up, fill, open_phone, status, string_through, title_in_hand, wire_left,
  write_order,
}

with test_tabs

const no_anchor = "Choose a notch on the rim to anchor the wire."

// The second tap lands on the same spot of the screen, whatever has come there.
fn double_tap(tab: BrowserTab, label: Str) {
  tab.focus(label)
  button = tab.bounding_box(label)
  tab.tap(label)
  wait(100ms)
  page = tab.bounding_box(css("html"))
  x = button.x + button.width / 2.0 - page.x
  tab.finger_down(css("html"), x, button.y + button.height / 2.0 - page.y)
  tab.finger_up()
}

test "a double click on Use this spool leaves the wire as it was" {
  set_time_limit(120s)
  tab = open_tab("/")
  tab.resize(1366, 650)
  write_order(tab, Draft { ..buttons(), spool_mm: 600 })
  _ = fill(tab, [1, 3, 4, 8, 5])
  tab.click("Change spool")
  tab.type("Spool in mm", "500")
  tab.double_click("Use this spool")
  expect wire_left(tab) == "199 mm"
}

test "a double click on Delete the order leaves order 1 with no anchor" {
  set_time_limit(120s)
  tab = open_tab("/")
  tab.resize(1280, 600)
  write_order(tab, buttons())
  tab.click("Delete")
  tab.double_click("Delete the order")
  expect title_in_hand(tab) == "The baker's curtain" and status(tab) == no_anchor
}

test "a double tap on Write the order leaves the new order with no anchor" {
  set_time_limit(120s)
  tab = open_phone(360, 640)
  draw_up(tab, buttons())
  double_tap(tab, "Write the order")
  expect title_in_hand(tab) == "Buttons" and status(tab) == no_anchor
}

test "a double tap on Next order opens it as it was left" {
  set_time_limit(120s)
  tab = open_phone(390, 664)
  choose_order(tab, 7)
  string_through(tab, [1, 3, 6])
  choose_order(tab, 6)
  _ = fill(tab, [8, 1, 4, 7, 2, 5, 9, 1, 6, 7])
  double_tap(tab, "Next order")
  expect wire_left(tab) == "1117 mm"
}

test "quick presses on one notch after another all count, even straight after a button" {
  set_time_limit(120s)
  is_finger = each(false, true)
  tab = open_phone(390, 844)
  for label in ["Sound", "Notch 1", "Notch 3", "Notch 5", "Notch 1", "Notch 4"] {
    if is_finger { tab.tap(label) } else { tab.click(label) }
    wait(200ms)
  }

  expect wire_left(tab) == "119 mm"
}

test "Enter twice on a refused link's button doesn't tie the notch that had the focus" {
  set_time_limit(120s)
  tab = open_tab("/")
  string_through(tab, [1, 4])
  tab.press("right")
  tab.visit("/#order=")
  expect tab.is_focused("Back to the bench")
  for _ in 0..2 { tab.press("enter") }
  expect wire_left(tab) == "380 mm" and tab.count(css("dialog")) == 0
}

test "a double press on Next order doesn't reach the tool that comes up under it" {
  set_time_limit(120s)
  tab = open_phone(390, 844)
  choose_order(tab, 2)
  string_through(tab, [1, 4, 7])
  choose_order(tab, 1)
  _ = fill(tab, [1, 3, 5, 1, 4])
  button = tab.bounding_box("Next order")
  (x, y) = (button.width * 0.6, button.height - 2.0)
  if each(false, true) {
    tab.point_at("Next order", x, y)
    tab.double_click("Next order")
  } else {
    for _ in 0..2 {
      tab.finger_down(css("html"), button.x + x, button.y + y)
      tab.finger_up()
    }
  }

  spot = BoundingBox { x: button.x + x, y: button.y + y, width: 1.0, height: 1.0 }
  expect tab.bounding_box("Clear").overlaps(spot) and wire_left(tab) == "216 mm"
}
