import test_tabs { BrowserTab, css, open_tab, role, wait }
import ./playing { choose_order, shake_out, status, string_through, wire_count, wire_left }

with test_tabs

test "an empty hoop leaves the tools nothing to do" {
  tab = open_tab("/")
  for label in ["Undo", "Redo", "Unpick", "Other end", "Clear"] { expect tab.is_disabled(label) }
  tab.press("backspace")
  expect tab.is_disabled("Undo")
}

test "Unpick, Backspace and going back a notch each return one stretch to the spool" {
  tab = open_tab("/")
  string_through(tab, [1, 4, 2, 3])
  tab.click("Unpick")
  expect wire_left(tab) == "293 mm"
  tab.click("Notch 4")
  expect wire_left(tab) == "380 mm"
  tab.press("backspace")
  expect status(tab) == "Now choose another notch to stretch the wire to."
}

test "the wire can be carried on from its other end" {
  tab = open_tab("/")
  string_through(tab, [1, 4])
  tab.click("Other end")
  expect tab.attribute(css(".loose-end"), "aria-label") == "Notch 1"
  tab.click("Notch 2")
  expect wire_left(tab) == "330 mm"
}

test "clearing can be undone and redone, and a refused stretch isn't a step" {
  tab = open_tab("/")
  string_through(tab, [1, 3, 5, 1, 3])
  tab.click("Clear")
  expect wire_count(tab) == 0
  tab.click("Undo")
  expect wire_count(tab) == 3
  tab.press("ctrl+z")
  expect wire_count(tab) == 2
  tab.click("Redo")
  tab.click("Redo")
  expect wire_count(tab) == 0 and tab.is_disabled("Redo")
}

test "Undo brings up the sieve that it changes, and never reaches another order" {
  tab = open_tab("/")
  choose_order(tab, 7)
  string_through(tab, [1, 5, 2])
  tab.click(role(:tab, "Lower sieve"))
  tab.click("Undo")
  expect tab.texts(css("[aria-selected=true]")) == ["Top sieve"] and wire_count(tab) == 1
  choose_order(tab, 1)
  expect tab.is_disabled("Undo") and tab.is_disabled("Redo")
}

test "Undo can't wipe out what another tab has strung" {
  (first, second) = (open_tab("/"), open_tab("/"))
  string_through(first, [1, 4])
  wait(1s)
  second.click("Notch 2")
  wait(1s)
  expect first.is_disabled("Undo") and wire_count(first) == 2
}

test "Clear can still be undone after another tab has opened a different order" {
  (first, second) = (open_tab("/"), open_tab("/"))
  string_through(first, [1, 4, 2])
  first.click("Clear")
  wait(1s)
  choose_order(second, 2)
  wait(1s)
  first.press("ctrl+z")
  expect wire_count(first) == 2
}

type Errand = open_this_order | open_another | tie | unpick | shake

fn run_errand(tab: BrowserTab, errand: Errand) {
  match errand {
    :open_this_order => choose_order(tab, 1)
    :open_another => choose_order(tab, 2)
    :tie => string_through(tab, [3])
    :unpick => tab.press("backspace")
    :shake => shake_out(tab)
  }
}

test "Undo and a refusal last until another tab changes this order's wire" {
  set_time_limit(120s)
  (first, second) = (open_tab("/"), open_tab("/"))
  string_through(first, [1, 3, 5, 1, 4, 2, 5])
  wait(1s)
  var is_untouched = true
  for errand in [each(Errand.all), each(Errand.all)] {
    run_errand(second, errand)
    wait(1s)
    if wire_count(first) != 5 { is_untouched = false }
    expect first.is_enabled("Undo") == is_untouched
    expect (status(first) == "The wire is 68 mm too short to reach that notch.") == is_untouched
  }
}

test "a tab that slept through another order's changes keeps its Undo" {
  tab = open_tab("/")
  string_through(tab, [1, 4])
  tab.store(:local, "logbook/floats", `{"weaves":[[0,4]]}`, is_heard: false)
  tab.click("Clear")
  wait(1s)
  expect wire_count(tab) == 0
  tab.press("ctrl+z")
  expect wire_count(tab) == 1
}
