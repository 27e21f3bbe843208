import test_tabs { becomes_true, css, open_tab, role }
import ./helpers { draft_of }
import ./playing {
  choose_order, draw_up, status, string_through, title_in_hand, wire_count, wire_left,
}

with test_tabs

test "the example in README.md works as shown" {
  set_time_limit(120s)
  tab = open_tab("/")
  tab.set_frame_rate(10)
  expect title_in_hand(tab) == "The baker's curtain" and wire_left(tab) == "480 mm"
  for notch in [1, 3, 5, 1] { tab.click("Notch {notch}") }
  expect status(tab) == "1 hole would leak the 34 mm amber."
  tab.click("Notch 4")
  expect status(tab) == "Every hole holds the 34 mm amber, and the cobalt can fall."
  tab.click("Shake")
  expect becomes_true(30s, () => status(tab) == "Order filled with 361 mm of wire.")
  expect tab.count(css(".award .earned")) == 3 and tab.is_visible("Next order")
}

test "the help opens and closes, and its keys don't reach the hoop behind it" {
  tab = open_tab("/")
  string_through(tab, [1, 4])
  tab.click("How to play")
  expect tab.count(role(:dialog)) == 1
  expect tab.has_text(role(:dialog), "Share gives you a link")
  expect tab.has_text(role(:dialog), "Change spool gives an order more wire or less")
  tab.press("c")
  tab.click("Back to the bench")
  expect tab.count(role(:dialog)) == 0 and wire_count(tab) == 1
}

test "the sound stays off once it has been turned off" {
  tab = open_tab("/")
  expect tab.attribute("Sound", "aria-pressed") == "true"
  tab.click("Sound")
  tab.reload()
  expect tab.attribute("Sound", "aria-pressed") == "false"
}

test "the page fits a phone, a tablet and a laptop" {
  (width, height) = each((340, 700), (820, 1100), (1280, 720))
  tab = open_tab("/")
  tab.resize(width, height)
  choose_order(tab, 10)
  expect not tab.overflows_horizontally(css("html"))
  hoop = tab.bounding_box(css(".hoop"))
  expect hoop.width >= 300.0 and hoop.y + hoop.height <= F64(height)
}

test "the form, the longest title and the widest beads fit a phone" {
  set_time_limit(120s)
  tab = open_tab("/")
  tab.resize(340, 700)
  draw_up(tab, draft_of("W".repeat(40), [(2, 40), (1, 39), (1, 25)], [12, 10], 3000))
  tab.click("Write the order")
  expect tab.count(css(".field-error")) == 1 and not tab.overflows_horizontally(css("dialog"))
  expect tab.bounding_boxes(css("dialog input")).all(field => field.width >= 80.0)
  tab.type("Size 3 in mm", "24")
  tab.click("Write the order")
  expect not tab.overflows_horizontally(css("html")) and tab.bounding_box(css(".ticket")).y >= 0.0
  expect tab.bounding_box(css(".reel")).width >= 200.0
  [kept, dropped] =
    tab.bounding_boxes(css(".invitation g > circle")) else panic("two beads are shown")
  expect kept.x + kept.width < dropped.x
}

test "an order can be written, shared and deleted by keyboard, and its title presses no tools" {
  set_time_limit(120s)
  tab = open_tab("/")
  string_through(tab, [1, 4])
  tab.press_in("New order", "enter")
  for key in ["c", "s", "h", "backspace"] { tab.press(key) }
  expect tab.value("Title") == "cs" and wire_count(tab) == 1 and tab.is_visible("Shake")
  tab.press("enter")
  expect title_in_hand(tab) == "cs"
  string_through(tab, [8, 5, 1, 4])
  for key in ["s", "s"] { tab.press(key) }
  tab.press_in("Share", "enter")
  for key in ["enter", "escape", "tab", "enter"] { tab.press(key) }
  expect tab.copied() is some(link) and link.contains("#order=")
  tab.press_in("Delete the order", "enter")
  expect title_in_hand(tab) == "The baker's curtain" and wire_count(tab) == 1
}

test "nothing that someone could click or type makes the page panic" {
  set_time_limit(120s)
  tab = open_tab("/")
  tab.set_frame_rate(4)
  tab.run_random_steps(80)
}
