// Steps and questions that the page tests share.
import test_tabs { BrowserTab, css }

// Clicks these notches, by the numbers that the page shows.
pub fn string_through(tab: BrowserTab, notches: [Int]) {
  for notch in notches { tab.click("Notch {notch}") }
}

pub fn status(tab: BrowserTab) -> Text { tab.texts(css(".status-line p")).join(" ") }

pub fn wire_count(tab: BrowserTab) -> Int { tab.count(css(".hoop .wire")) }

pub fn choose_order(tab: BrowserTab, number: Int) {
  tab.click(css("nav button:nth-child({number})"))
}

pub fn wire_left(tab: BrowserTab) -> Text { tab.texts(css(".spool .left b")).join(" ") }
