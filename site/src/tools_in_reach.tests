// Once the whole hoop is in view, a short scroll has to show the line under it and all the tools.
import test_tabs { BrowserTab, css }
import ./helpers { full_shelf }
import ./playing { choose_order, open_with, status, string_through }
import ./shelf { Shelf }

with test_tabs

fn bottom_of(tab: BrowserTab, selector: Str) -> F64 {
  box = tab.bounding_box(css(selector))
  box.y + box.height
}

fn is_in_view(tab: BrowserTab, selector: Str, height: F64) -> Bool {
  tab.bounding_boxes(css(selector)).all(box => box.y >= -1.0 and box.y + box.height <= height + 1.0)
}

fn scroll(tab: BrowserTab, pixels: F64) { tab.scroll_by(css("html"), 0.0, pixels) }

fn are_tools_in_reach(tab: BrowserTab, width: Int, whole_height: Int) -> Bool {
  height = F64(whole_height)
  tab.resize(width, whole_height)
  scroll(tab, -10_000.0)
  scroll(tab, max(bottom_of(tab, ".hoop") - height, 0.0))
  if not is_in_view(tab, ".hoop", height) { return false }
  scroll(tab, (bottom_of(tab, ".toolbar") - height).clamp(0.0, 150.0))
  is_in_view(tab, ".status-line, .toolbar button", height)
}

test "a phone that's held sideways shows the reason for a refusal, and the tools" {
  set_time_limit(120s)
  tab = open_with(each(Shelf(), full_shelf()))
  choose_order(tab, each(1, 7))
  string_through(tab, [1, 3, 5, 1, 3])
  expect status(tab) == "There's already a wire between those two notches."
  for (width, height) in [(844, 390), (915, 412), (911, 433)] {
    expect are_tools_in_reach(tab, width, height)
  }
}
