// Once the whole hoop is in view, a short scroll has to show the line under it and all the tools.
import test_tabs { BrowserTab, css, wait }
import ./helpers { full_shelf }
import ./order_book { orders }
import ./playing { choose_order, fill, status, string_through }
import ./seeds { open_with }
import ./shelf { Shelf }

with test_tabs

fn bottom_of(tab: BrowserTab, selector: Str) -> F64 {
  box = tab.bounding_box(css(selector))
  box.y + box.height
}

fn is_in_view(tab: BrowserTab, selector: Str, height: F64) -> Bool {
  tab.bounding_boxes(css(selector)).all(box => box.y >= -1.0 and box.y + box.height <= height + 1.0)
}

fn scroll(tab: BrowserTab, pixels: F64) { tab.scroll_by(css("html"), 0.0, pixels) }

fn are_tools_in_reach(tab: BrowserTab, width: Int, whole_height: Int) -> Bool {
  height = F64(whole_height)
  tab.resize(width, whole_height)
  scroll(tab, -10_000.0)
  scroll(tab, max(bottom_of(tab, ".hoop") - height, 0.0))
  if not is_in_view(tab, ".hoop", height) { return false }
  scroll(tab, (bottom_of(tab, ".toolbar") - height).clamp(0.0, 150.0))
  is_in_view(tab, ".status-line, .toolbar button", height)
}

test "a phone that's held sideways shows the reason for a refusal, and the tools" {
  set_time_limit(120s)
  tab = open_with(each(Shelf(), full_shelf()))
  choose_order(tab, each(1, 7))
  string_through(tab, [1, 3, 5, 1, 3])
  expect status(tab) == "There's already a wire between those two notches."
  for (width, height) in [(844, 390), (915, 412), (911, 433)] {
    expect are_tools_in_reach(tab, width, height)
  }
}

// The longest things that the line under the hoop says.
table Line    | order: Int | weave: List<Int>            | says: Str {
  next_sieve  | 7          | [8, 5, 1, 4]                | "Now see to the lower sieve."
  out_of_wire | 1          | [1, 2, 3, 4, 5, 6, 1, 3, 5] | "The wire can go no further"
  failure     | 7          | [8, 5, 1, 4]                | "The order isn't filled."
  success     | 1          | [1, 3, 5, 1, 4]             | "Next order"
  farewell    | 1          | [1, 3, 5, 1, 4]             | "Every order is filled."
}

// These are on both sides of each size at which the layout changes.
const widths: List<Int> = [280, 320, 390, 519, 520, 704, 705, 780, 839, 840, 1088, 1089, 1136]
const heights: List<Int> = [300, 450, 575, 576]

test "the line and the tools are in reach at any window size, whatever the line says" {
  set_time_limit(120s)
  (line, height) = (each(Line.all), each(heights))
  tab = open_with(full_shelf())
  if line == :farewell {
    for order in orders { tab.store(:local, "logbook/{order.id}", `{"best_mm":400}`) }
  }

  choose_order(tab, line.order)
  if line is :next_sieve | :out_of_wire {
    string_through(tab, line.weave)
  } else {
    _ = fill(tab, line.weave)
  }

  wait(1s)
  expect tab.has_text(css(".status-line"), line.says)
  expect widths.filter(width => not are_tools_in_reach(tab, width, height)) == []
}
