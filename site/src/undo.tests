// Undo and Redo after a change of spool.
import test_tabs { open_tab }
import ./helpers { three_sizes }
import ./playing {
  change_spool, open_buttons, pick_up, saves, spool, status, string_through, wire_count, wire_left,
  write_order,
}

with test_tabs

test "Undo goes on through the wire's steps, and doesn't take a spool back" {
  set_time_limit(120s)
  tab = open_buttons()
  string_through(tab, [1, 4, 8])
  change_spool(tab, 340)
  tab.click("Undo")
  expect spool(tab) == "248 mm of wire left, out of 340"
  change_spool(tab, 500)
  tab.click("Redo")
  expect spool(tab) == "308 mm of wire left, out of 500"
}

test "a step that needs more wire than the spool now holds waits until it's long enough" {
  set_time_limit(120s)
  (away, back) = each(("Unpick", "Undo"), ("Undo", "Redo"))
  tab = open_buttons()
  string_through(tab, [1, 3, 6, 2, 7])
  tab.click(away)
  change_spool(tab, 340)
  before = saves(tab)
  for _ in 0..2 {
    tab.click(back)
    expect status(tab) == "The spool is now 15 mm too short to bring that wire back."
    expect saves(tab) == before and wire_count(tab) == 3
  }

  change_spool(tab, 355)
  expect wire_count(tab) == 3 and status(tab) == "1 hole would leak the 36 mm amber."
  tab.click(back)
  expect wire_count(tab) == 4 and wire_left(tab) == "0 mm"
}

test "Undo can't take wire off the lower sieve to bring the top one's back" {
  set_time_limit(120s)
  tab = open_tab("/")
  write_order(tab, three_sizes())
  pick_up(tab, 1)
  string_through(tab, [1, 5, 9])
  pick_up(tab, 0)
  string_through(tab, [8, 5, 1, 4])
  tab.click("Clear")
  change_spool(tab, 300)
  tab.click("Undo")
  expect status(tab) == "The spool is now 180 mm too short to bring that wire back."
  expect wire_count(tab) == 0 and wire_left(tab) == "104 mm"
}

test "a Redo that's refused keeps its place among the steps" {
  set_time_limit(120s)
  too_short = "The spool is now 15 mm too short to bring that wire back."
  tab = open_buttons()
  string_through(tab, [1, 3, 6, 2, 7])
  tab.click("Undo")
  change_spool(tab, 340)
  tab.click("Redo")
  expect status(tab) == too_short and wire_left(tab) == "77 mm"
  tab.click("Undo")
  expect status(tab) != too_short and wire_left(tab) == "177 mm"
  tab.click("Redo")
  expect status(tab) != too_short and wire_left(tab) == "77 mm"
  tab.click("Redo")
  expect status(tab) == too_short and wire_left(tab) == "77 mm"
}
