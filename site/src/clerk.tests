// What a clerk does with the page, for the page tests to share.
import test_tabs { BrowserTab, css, open_tab, role }

// Enters a kilobar of 995 gold at 4,000 dollars an ounce, which we make AED 469,932.99.
pub fn open_kilobar(their_total: Str) -> BrowserTab {
  tab = open_tab("/")
  tab.click("New parcel")
  tab.type("Gross weight", "1,000")
  tab.type("Purity", "995")
  tab.type("Gold price", "4000")
  tab.type("Their total", their_total)
  tab
}

pub fn answer(tab: BrowserTab, figure: Str) {
  tab.type("Their figure for this line", figure)
  tab.click("Confirm")
}

// Gives a line that the page may not have asked for.
pub fn volunteer(tab: BrowserTab, line: Str, figure: Str) {
  tab.click("Give another line")
  tab.click(role(:menuitem, line))
  answer(tab, figure)
}

pub fn verdict(tab: BrowserTab) -> Text { tab.texts(css("#verdict")).join("") }

pub fn question(tab: BrowserTab) -> Text { tab.texts(css("#question")).join("") }
