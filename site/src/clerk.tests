// What a clerk does with the page, for the page tests to share.
import test_tabs { BrowserTab, css, open_tab, role }
import ./rules/paperwork { Inquiry, Line }
import ./rules/parcels
import ./rules/worksheet { Unit, Worksheet }
import ./words/asking

// Enters a kilobar of 995 gold at 4,000 dollars an ounce, which we make AED 469,932.99.
pub fn open_kilobar(their_total: Str) -> BrowserTab {
  tab = open_tab("/")
  tab.click("New parcel")
  tab.type("Gross weight", "1,000")
  tab.type("Purity", "995")
  tab.type("Gold price", "4000")
  tab.type("Their total", their_total)
  tab
}

// Enters lots in grams, at 4,000 dollars an ounce.
pub fn open_lots(lots: [(Str, Str)], their_total: Str) -> BrowserTab {
  tab = open_tab("/")
  tab.click("New parcel")
  for _ in 1..lots.size { tab.click("Add a lot") }
  for at, (weight, purity) in lots {
    tab.type("Gross weight of lot {at + 1}", weight)
    tab.type("Purity of lot {at + 1}", purity)
  }

  tab.type("Gold price", "4,000")
  tab.type("Their total", their_total)
  tab
}

// We make these AED 1,030,286.83.
pub fn open_three(their_total: Str) -> BrowserTab {
  open_lots([("1,250.43", "916"), ("830.21", "875"), ("412.83", "750")], their_total)
}

pub fn answer(tab: BrowserTab, figure: Str) {
  tab.type("Their figure for this line", figure)
  tab.click("Confirm")
}

pub fn choose(tab: BrowserTab, line: Str) {
  tab.click("Give another line")
  tab.click(role(:menuitem, line))
}

// Gives a line that the page may not have asked for.
pub fn volunteer(tab: BrowserTab, line: Str, figure: Str) {
  choose(tab, line)
  answer(tab, figure)
}

pub fn verdict(tab: BrowserTab) -> Text { tab.texts(css("#verdict")).join("") }

pub fn question(tab: BrowserTab) -> Text { tab.texts(css("#question")).join("") }

// A kilobar's invoice as we'd write it, from the top, with no sum.
const kilobar_lines: List<Text> = [
  "1,000.00 g", "995", "995.00 g", "31.990", "4,000", "0", "3.6725", "0", "0",
]

// Answers with a figure as it's printed, which may end with its unit, as "1.250 kg" does.
pub fn answer_as_printed(tab: BrowserTab, printed: Str) {
  (figure, symbol) = printed.cut(' ')
  if Unit.all.first_where(it => symbol == it.symbol) is some(unit) {
    tab.type("Their unit", unit.plural)
  }

  answer(tab, figure)
}

// Answers every question from a kilobar's invoice, whose lines are as ours but for those named.
// Several lots are asked about by their figures, which `ours` then has to have.
pub fn answer_all(
  tab: BrowserTab,
  theirs: [(Line, Str)],
  missing: List<Line> = [],
  ours: Worksheet = parcels.kilobar(),
) {
  lines = Inquiry { ours, their_total: 0 }.lines()
  loop {
    asked = question(tab)
    line = lines.first_where(it => asking.question(it, ours) == asked) else return
    if missing.has(line) {
      tab.click("It isn't there")
    } else {
      printed = theirs.first_where(it => it.0 == line)?.1 else kilobar_lines[Int(line.heading())]
      answer_as_printed(tab, printed)
    }
  }
}

// The steps of the bridge and its remainder, each with its badge and its amount.
pub fn steps(tab: BrowserTab) -> List<Text> {
  cells = tab.texts(css(".bridge .title, .bridge .badge, .bridge .amount"))
  cells[1..cells.size - 2]
}
