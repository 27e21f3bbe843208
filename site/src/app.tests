import test_tabs { open_tab, role }
import ./playing { string_through, wire_count }

with test_tabs

test "the help opens and closes, and its keys don't reach the hoop behind it" {
  tab = open_tab("/")
  string_through(tab, [1, 4])
  tab.click("How to play")
  expect tab.count(role(:dialog)) == 1
  tab.press("c")
  tab.click("Back to the bench")
  expect tab.count(role(:dialog)) == 0 and wire_count(tab) == 1
}

test "the sound stays off once it has been turned off" {
  tab = open_tab("/")
  expect tab.attribute("Sound", "aria-pressed") == "true"
  tab.click("Sound")
  tab.reload()
  expect tab.attribute("Sound", "aria-pressed") == "false"
}
