// What a clerk does with the page, for the page tests to share.
import test_tabs { BrowserTab, open_tab }

// Enters a kilobar of 995 gold at 4,000 dollars an ounce, which we make AED 469,932.99.
pub fn open_kilobar(their_total: Str) -> BrowserTab {
  tab = open_tab("/")
  tab.click("New parcel")
  tab.type("Gross weight", "1,000")
  tab.type("Purity", "995")
  tab.type("Gold price", "4000")
  tab.type("Their total", their_total)
  tab
}
