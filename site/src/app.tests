import test_tabs { css, open_tab, role }
import ./playing { choose_order, string_through, wire_count }

with test_tabs

test "the help opens and closes, and its keys don't reach the hoop behind it" {
  tab = open_tab("/")
  string_through(tab, [1, 4])
  tab.click("How to play")
  expect tab.count(role(:dialog)) == 1
  tab.press("c")
  tab.click("Back to the bench")
  expect tab.count(role(:dialog)) == 0 and wire_count(tab) == 1
}

test "the sound stays off once it has been turned off" {
  tab = open_tab("/")
  expect tab.attribute("Sound", "aria-pressed") == "true"
  tab.click("Sound")
  tab.reload()
  expect tab.attribute("Sound", "aria-pressed") == "false"
}

test "the page fits a phone, a tablet and a laptop" {
  (width, height) = each((340, 700), (820, 1100), (1280, 720))
  tab = open_tab("/")
  tab.resize(width, height)
  choose_order(tab, 10)
  expect not tab.overflows_horizontally(css("html"))
  hoop = tab.bounding_box(css(".hoop"))
  expect hoop.width >= 300.0 and hoop.y + hoop.height <= F64(height)
}

test "nothing that someone could click or type makes the page panic" {
  set_time_limit(120s)
  tab = open_tab("/")
  tab.set_frame_rate(4)
  tab.run_random_steps(80)
}
