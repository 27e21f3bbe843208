// Steps and questions that the page tests share. Notches are numbered from 1, as on the page.
import test_tabs { BoundingBox, BrowserTab, css, open_blank_tab, open_tab, role }
import ./design { Draft }
import ./helpers { buttons }
import ./link

// Opens the form and fills it in, without sending it.
pub fn draw_up(tab: BrowserTab, draft: Draft) {
  tab.click("New order")
  tab.type("Title", draft.title)
  tab.type("Sizes of bead", "{draft.beads.size}")
  for lot, beads in draft.beads {
    tab.type("Size {lot + 1} in mm", "{beads.mm}")
    tab.type("How many of size {lot + 1}", "{beads.count}")
  }

  for level, notches in draft.hoops {
    tab.type(css("label:nth-child({level + 1}) > [name=hoops]"), "{notches}")
  }

  tab.type("Spool in mm", "{draft.spool_mm}")
}

pub fn write_order(tab: BrowserTab, draft: Draft) {
  draw_up(tab, draft)
  tab.click("Write the order")
}

// Opens the page in a fresh browser, and writes Buttons.
pub fn open_buttons() -> BrowserTab {
  tab = open_tab("/")
  tab.set_frame_rate(10)
  write_order(tab, buttons())
  tab
}

// Sends the spool's form, which may refuse what was typed.
pub fn ask_for_spool(tab: BrowserTab, typed: Str) {
  tab.click("Change spool")
  tab.type("Spool in mm", typed)
  tab.click("Use this spool")
}

pub fn change_spool(tab: BrowserTab, spool_mm: Int) {
  ask_for_spool(tab, "{spool_mm}")
  expect tab.count(role(:dialog)) == 0 and spool(tab).ends_with("out of {spool_mm}")
}

pub fn delete_order(tab: BrowserTab) {
  tab.click("Delete")
  tab.click("Delete the order")
}

// Copies the link to the order in hand, and returns all that follows its origin.
pub fn share(tab: BrowserTab) -> Text {
  tab.click("Share")
  address = tab.value("Link")
  tab.click("Copy the link")
  expect tab.copied() == address and tab.is_visible("Copied.") and address.starts_with("http")
  tab.click("Close")
  "/#{address.cut_text("/#").1 else panic("the link has no fragment")}"
}

pub fn link_to(order: Draft, notches: [Int]) -> Text {
  "/#{link.fragment_for(order, [notches.map(notch => notch - 1)])}"
}

// Everything that's in storage, key by key.
pub fn saves(tab: BrowserTab) -> List<(Text, Text?)> {
  tab.stored_keys(:local).map(key => (key, tab.stored(:local, key)))
}

pub fn complaints(tab: BrowserTab) -> List<Text> { tab.texts(css(".field-error, .form-error")) }

pub fn own_titles(tab: BrowserTab) -> List<Text> { tab.texts(css(".own-orders .title")) }

pub fn choose_own(tab: BrowserTab, number: Int) {
  tab.click(css(".own-orders li:nth-child({number}) button"))
}

pub fn title_in_hand(tab: BrowserTab) -> Text { tab.texts(css(".ticket h2")).join(" ") }

pub fn spool(tab: BrowserTab) -> Text { tab.texts(css(".spool .left")).join(" ") }
pub fn stamp(tab: BrowserTab) -> Text { tab.texts(css(".stamp")).join(" ") }
pub fn chalk(tab: BrowserTab) -> Text { tab.texts(css(".chalk-note")).join(" ") }

// The stars that the list shows for the own order in hand.
pub fn own_stars(tab: BrowserTab) -> Int {
  tab.count(css(".own-orders [aria-current=true] .earned"))
}

pub fn targets(tab: BrowserTab) -> Text {
  tab.texts(css(".targets li")).join(", ").replace("★★★ with ", "")
}

// Strings the hoop in hand afresh, shakes it, and returns both lines under it.
pub fn fill(tab: BrowserTab, notches: [Int]) -> Text {
  tab.press("c")
  string_through(tab, notches)
  shake_out(tab)
  tab.texts(css(".status-line p, .status-line small")).join(" ")
}

// This uses the keyboard, since a test that points at the hoop has to run in Chromium, which is
// slower.
pub fn string_through(tab: BrowserTab, notches: [Int]) {
  for notch in notches { tab.press_in("Notch {notch}", "enter") }
}

// The first line under the hoop, and the smaller one below it.
pub fn status(tab: BrowserTab) -> Text { tab.texts(css(".status-line p")).join(" ") }
pub fn detail(tab: BrowserTab) -> Text { tab.texts(css(".status-line small")).join(" ") }

pub fn wire_count(tab: BrowserTab) -> Int { tab.count(css(".hoop .wire")) }

pub fn choose_order(tab: BrowserTab, number: Int) {
  tab.click(css("nav button:nth-child({number})"))
}

pub fn pick_up(tab: BrowserTab, level: Int) {
  tab.click(css("[role=tab]", text: ["Top sieve", "Lower sieve"][level]))
}

pub fn wire_left(tab: BrowserTab) -> Text { tab.texts(css(".spool .left b")).join(" ") }

// Shakes the stack, and skips to the end.
pub fn shake_out(tab: BrowserTab) {
  tab.click("Shake")
  tab.click("Skip")
}

// The tally's numbers, row by row. Each row has the levels from the top down, and then the batch.
pub fn tally_rows(tab: BrowserTab) -> List<Text> {
  cells = tab.texts(css(".tally tr:has(.size) td"))
  cells.chunks(tab.count(css(".tally th"))).map(row => row[1..].join(" "))
}

// Where the side view draws each bead.
pub fn bead_places(tab: BrowserTab) -> List<BoundingBox> { tab.bounding_boxes(css(".stand .bead")) }

pub fn open_phone(width: Int, height: Int) -> BrowserTab {
  tab = open_blank_tab()
  tab.add_touch_screen()
  tab.set_frame_rate(10)
  tab.resize(width, height)
  tab.visit("/")
  tab
}
