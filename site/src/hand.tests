import test_tabs { BrowserTab, becomes_true, css, open_blank_tab, open_tab, wait }
import ./playing { choose_order, open_phone, saves, status, string_through, wire_count, wire_left }

with test_tabs

// Points are in millimeters from the middle of the hoop.
fn point_to(tab: BrowserTab, x: F64, y: F64) { tab.point_at(css(".hoop"), x, y) }

// Takes hold of the first notch, and drags the wire to the fourth without letting go.
fn drag_across(tab: BrowserTab) {
  point_to(tab, 0.0, -53.0)
  tab.pointer_down()
  point_to(tab, 2.0, 48.0)
}

test "a drag from notch to notch shows its cost, and strings one stretch" {
  tab = open_tab("/")
  drag_across(tab)
  expect tab.texts(css(".proposal")) == ["100 mm"] and wire_count(tab) == 0
  tab.pointer_up()
  expect wire_count(tab) == 1 and wire_left(tab) == "380 mm"
}

test "a drag that's dropped in the middle, or ended by Escape, strings nothing" {
  tab = open_tab("/")
  drag_across(tab)
  if each(true, false) { point_to(tab, 5.0, 5.0) } else { tab.press("escape") }
  tab.pointer_up()
  expect status(tab) == "Now choose another notch to stretch the wire to."
}

test "a drag from just inside the rim ends with Escape, or when it's dropped off the picture" {
  tab = open_tab("/")
  point_to(tab, 0.0, -41.0)
  tab.pointer_down()
  if each(true, false) {
    point_to(tab, 0.0, 50.0)
    tab.press("escape")
  } else {
    point_to(tab, 75.0, 0.0)
    tab.pointer_up()
    point_to(tab, 0.0, 0.0)
    tab.pointer_down()
    point_to(tab, 0.0, 50.0)
  }

  tab.pointer_up()
  expect status(tab) == "Now choose another notch to stretch the wire to."
}

test "the keys carry on from a notch that was clicked" {
  tab = open_tab("/")
  tab.click("Notch 3")
  tab.press("right")
  expect tab.is_focused("Notch 4") and tab.texts(css(".proposal")) == ["50 mm"]
}

test "a drag whose wire is undone on the way strings nothing" {
  tab = open_tab("/")
  drag_across(tab)
  tab.press("ctrl+z")
  tab.pointer_up()
  expect status(tab) == "Choose a notch on the rim to anchor the wire."
}

test "aiming warns of a notch that's out of reach, and of one that would unpick" {
  tab = open_tab("/")
  string_through(tab, [1, 3, 5, 1, 4, 5])
  point_to(tab, 43.0, -25.0)
  expect tab.texts(css(".proposal.unwise")) == ["100 mm"]
  point_to(tab, -43.0, -25.0)
  expect tab.texts(css(".proposal:not(.unwise)")) == ["50 mm"]
  point_to(tab, 0.0, 50.0)
  expect tab.texts(css(".proposal")) == ["Unpick"]
}

test "a click just inside the rim strings the stretch that's on offer" {
  tab = open_tab("/")
  string_through(tab, [1])
  point_to(tab, 0.0, 41.0)
  expect tab.texts(css(".proposal")) == ["100 mm"]
  tab.pointer_down()
  tab.pointer_up()
  expect wire_left(tab) == "380 mm"
}

// The last order's top hoop has the closest notches, so the pointer can be near two at once.
test "wherever the pointer is, a click ties the notch that's lit and no other" {
  set_time_limit(120s)
  tab = open_tab("/")
  choose_order(tab, 10)
  distance = each(40.0, 43.0, 50.0, 59.0)
  var lit_count = 0
  for degrees in -12..48 by 4 {
    angle = F64(degrees).to_radians()
    point_to(tab, distance * angle.sin(), -distance * angle.cos())
    lit = tab.texts(css(".notch.aimed"))
    lit_count += lit.size
    tab.pointer_down()
    tab.pointer_up()
    expect tab.texts(css(".notch.used")) == lit
    tab.press("c")
  }

  expect 0 < lit_count < 15
}

test "a finger can drag or tap, and a second finger or a canceled touch strings nothing" {
  tab = open_blank_tab()
  tab.add_touch_screen()
  tab.visit("/")
  hoop = css(".hoop")
  tab.finger_down(hoop, 0.0, -53.0)
  tab.finger_move(hoop, 0.0, 53.0)
  tab.finger_down(hoop, 45.0, 26.0, finger: 2)
  tab.cancel_touch()
  expect wire_count(tab) == 0 and tab.count(css(".proposal")) == 0

  tab.finger_down(hoop, 0.0, -53.0)
  tab.finger_move(hoop, 0.0, 53.0)
  tab.finger_up()
  tab.tap("Notch 2")
  expect wire_left(tab) == "293 mm"
}

test "a finger shows what it will string, and strings it as it lifts" {
  tab = open_phone(390, 664)
  string_through(tab, [1])
  hoop = css(".hoop")
  tab.finger_down(hoop, 46.0, 26.5)
  expect tab.texts(css(".proposal")) == ["87 mm"]
  tab.finger_move(hoop, -46.0, -26.5)
  expect tab.texts(css(".proposal")) == ["87 mm", "100 mm"] and wire_count(tab) == 0
  tab.finger_up()
  expect wire_left(tab) == "293 mm" and tab.count(css(".proposal")) == 0
  tab.tap("Undo")
  expect wire_left(tab) == "393 mm"
}

test "a finger's drag from a notch that's refused says why, and strings nothing" {
  tab = open_phone(390, 664)
  string_through(tab, [1, 3, 5, 1])
  tab.finger_down(css(".hoop"), 46.0, 26.5)
  tab.finger_move(css(".hoop"), 0.0, 53.0)
  tab.finger_up()
  expect status(tab) == "There's already a wire between those two notches." and wire_count(tab) == 3
  expect tab.count(css(".proposal")) == 0
}

test "the arrow keys go round the rim, and Enter or Space ties the wire" {
  tab = open_tab("/")
  tab.press_in("Notch 1", "enter")
  tab.press("left")
  tab.press("left")
  expect tab.is_focused("Notch 5") and tab.texts(css(".proposal")) == ["87 mm"]
  tab.press("space")
  tab.press("down")
  tab.press("enter")
  expect wire_left(tab) == "343 mm"
}

test "a pinch that starts on a notch leaves the wire and the shake alone" {
  set_time_limit(120s)
  (x, y) = each((46.0, -26.5), (0.0, -53.0))
  tab = open_phone(390, 664)
  string_through(tab, [1, 3, 5, 1, 4])
  tab.tap("Shake")
  hoop = css(".hoop")
  tab.finger_down(hoop, x, y)
  wait(each(0ms, 20ms, 80ms))
  tab.finger_down(hoop, 0.0, 0.0, finger: 2)
  tab.finger_move(hoop, -x / 2.0, -y / 2.0, finger: 2)
  for finger in [1, 2] { tab.finger_up(finger: finger) }
  expect wire_left(tab) == "119 mm" and tab.is_visible("Skip")
  expect becomes_true(30s, () => tab.is_visible("Filled with 361 mm"))
}

// Where a finger can land when the wire is 1, 3, 5, 1, 4. One finger would change something at
// each of these but the middle and the title.
table Spot   | selector: Str        | x: F64 | y: F64 {
  new_notch  | ".hoop"              | 46.0   | -26.5
  last_notch | ".hoop"              | 0.0    | -53.0
  middle     | ".hoop"              | 0.0    | 0.0
  tool       | ".tool:nth-child(5)" | 20.0   | 20.0
  title      | "h1"                 | 20.0   | 10.0
}

type Lead = together | soon | late | after_a_drag
type Ending = spread | first_lifts | second_lifts | canceled

fn land(tab: BrowserTab, spot: Spot, finger: Int) {
  tab.finger_down(css(spot.selector), spot.x + F64(finger), spot.y, finger: finger)
}

fn pinch(tab: BrowserTab, first: Spot, second: Spot, lead: Lead, ending: Ending) {
  land(tab, first, 1)
  match lead {
    :together => {}
    :soon => wait(100ms)
    :late => wait(400ms)
    :after_a_drag => if first.selector == ".hoop" { tab.finger_move(css(".hoop"), -46.0, -26.5) }
  }

  land(tab, second, 2)
  if ending == :canceled { return tab.cancel_touch() }
  if ending == :spread { tab.finger_move(css(".hoop"), 46.0, 26.5, finger: 2) }
  for finger in if ending == :second_lifts { [2, 1] } else { [1, 2] } {
    tab.finger_up(finger: finger)
  }
}

test "two fingers never change the wire, Undo, Redo or a shake, wherever and whenever they land" {
  set_time_limit(120s)
  (first, lead) = (each(Spot.all), each(Lead.all))
  tab = open_phone(390, 844)
  string_through(tab, [1, 3, 5, 1, 4, 2])
  for key in ["ctrl+z", "s"] { tab.press(key) }
  before = saves(tab)
  for second in Spot.all {
    // The endings take turns, so that each one meets every pair of the other three choices.
    pinch(tab, first, second, lead, Ending.all[(Int(first) + Int(second) + Int(lead)) % 4])
    expect saves(tab) == before and tab.is_visible("Skip") and tab.is_enabled("Redo")
    expect tab.count(css(".proposal, .slack")) == 0
  }

  tab.press("ctrl+z")
  expect wire_left(tab) == "219 mm"
}
