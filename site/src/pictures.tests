// Reads back what the pictures show of each sieve in a stack, where it's easy to draw one level's
// holes or beads by another's.
import test_tabs { css }
import ./helpers { stack_of }
import ./order_book { orders }
import ./playing { pick_up, shake_out, status, tally_rows, wire_count }
import ./seeds { as_saved, best_weaves_of, open_strung }

with test_tabs

fn in_mm(steps: Int) -> Text { "{F64(steps) / 100.0}" }

test "the sieve in hand shows its own wire and holes, judged by its own two sizes" {
  set_time_limit(120s)
  (order, level) = (orders[each(6, 9)], each(0, 1))
  weaves = best_weaves_of(order).map(weave => weave[..weave.size - 1].list())
  tab = open_strung(order, weaves)
  pick_up(tab, level)

  sieve = stack_of(order, as_saved(weaves)).sieves[level]
  expect wire_count(tab) == sieve.wires.size
  for wire in sieve.wires {
    path = "M {in_mm(wire.from.x)} {in_mm(wire.from.y)} L {in_mm(wire.to.x)} {in_mm(wire.to.y)}"
    expect tab.count(css(".hoop .copper[d='{path}']")) == 1
  }

  for notch, tenths in order.hoops[level].angles {
    angle = F64(tenths) / 10.0
    expect tab.attribute("Notch {notch + 1}", "transform") == "rotate({angle}) translate(0 -50)"
  }

  (kept, dropped) = (order.lots[level].width, order.lots[level + 1].width)
  for (effect, from, to) in [("block", 0, dropped), ("pass", dropped, kept), ("leak", kept, 1001)] {
    circles = sieve.holes.values().filter(circle => from <= circle.width < to)
    expect tab.count(css(".hole.{effect}")) == circles.size
    expect tab.count(css(".gauge.{effect}")) == circles.size
    for circle in circles {
      place = "translate({in_mm(circle.center.x)} {in_mm(circle.center.y)})"
      expect tab.attribute(css(".gauge.{effect}[transform='{place}'] circle"), "r")
        == in_mm(circle.width * 5)
    }
  }

  leak_count = sieve.holes.values().count(circle => circle.width >= kept)
  expect leak_count > 0 and tab.count(css(".flag")) == leak_count
  expect status(tab).starts_with("{leak_count.with_noun("hole")} would leak")
}

test "each sieve shows the beads that it holds at their true size, and those that fell through it" {
  set_time_limit(120s)
  tab = open_strung(orders[6], best_weaves_of(orders[6]))
  shake_out(tab)
  expect tab.count(css(".hoop.filled")) == 1
  for level, (radius, held, fallen) in [(16.0, 2, 16), (11.5, 4, 12)] {
    pick_up(tab, level)
    sized = ".bead[transform$='scale({radius})']"
    expect tab.count(css(".hoop .held .bead")) == held
    expect tab.count(css(".hoop .held {sized}")) == held
    expect tab.count(css(".hoop .fallen .bead")) == fallen
    expect tab.count(css(".stand [data-level='{level}'] {sized}")) == held
  }

  expect tab.count(css(".stand [data-level='2'] .bead[transform$='scale(5)']")) == 12
}

// Its wires from notch 3 to 8 and from 6 to 9 leave room for a circle of 22.004 mm.
test "a hole that's a hair wider than the bead is flagged, and the order isn't filled" {
  set_time_limit(120s)
  tab = open_strung(orders[8], [best_weaves_of(orders[8])[0], [7, 3, 8, 6, 9, 4, 1, 6, 4]])
  pick_up(tab, 1)
  expect status(tab) == "1 hole would leak the 22 mm amber."
  shake_out(tab)
  expect tab.texts(css(".gauge .width")) == ["22"] and tally_rows(tab)[0] == "3 0 0 3"
  expect tab.is_visible("The order isn't filled. A sieve is judged on all its holes.")
  expect tab.count(css(".hoop.filled, .stamp, nav .filled")) == 0
}
