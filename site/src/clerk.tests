// What a clerk does with the page and reads from it, for the page tests to share.
import test_tabs { BrowserTab, css, open_tab, role }
import ./rules/figures { rounded, show }
import ./rules/paperwork { Inquiry, Line }
import ./rules/parcels { kilobar }
import ./rules/weights { Unit }
import ./rules/worksheet { Worksheet }
import ./words/asking
import ./words/quoting

// Enters our calculation and their total as a new parcel. A field that's right already is left.
pub fn open_parcel(ours: Worksheet, their_total: Str) -> BrowserTab {
  tab = open_tab("/")
  tab.click("New parcel")
  for _ in 1..ours.lots.size { tab.click("Add a lot") }
  for at, lot in ours.lots {
    which = if ours.lots.size == 1 { "" } else { " of lot {at + 1}" }
    tab.type("Gross weight{which}", show(lot.weight.amount, 0))
    tab.type("Purity{which}", show(lot.purity, 0))
  }

  if ours.unit() != :gram { tab.type("Weighed in", ours.unit().plural) }
  match ours.terms {
    :ounces_in_dirhams => if ours.rate != 3.6725 { tab.type("Exchange rate", show(ours.rate, 0)) }
    :ounces_in_dollars => tab.type("Priced in", "USD an ounce, paid in USD")
    :grams_in_dirhams => tab.type("Priced in", "AED a gram, paid in AED")
  }

  tab.type("Gold price", show(ours.price, 0))
  if ours.premium != 0 { tab.type("Premium", show(ours.premium, 0)) }
  if ours.charges != 0 { tab.type("Other charges", "{ours.charges}") }
  if ours.vat != 0 { tab.type("VAT rate", show(ours.vat, 0)) }
  if ours.basis != :pure or ours.conversion != :exact { tab.click("How we work it out") }
  if ours.basis != :pure { tab.type("We put the price on", quoting.basis(ours.basis)) }
  if ours.conversion != :exact {
    tab.type("We convert with", quoting.conversion(ours.conversion))
  }

  tab.type("Their total", their_total)
  tab
}

// We make this AED 469,932.99.
pub fn open_kilobar(their_total: Str) -> BrowserTab { open_parcel(kilobar(), their_total) }

// We make these AED 1,030,286.83.
pub fn open_three(their_total: Str) -> BrowserTab { open_parcel(parcels.three_lots(), their_total) }

// What an invoice has for the gross weight of a lot that isn't on it.
pub const not_listed = "not listed"

// Answers with a figure as it's printed. A weight may end with its unit, as "1.250 kg" does.
pub fn answer(tab: BrowserTab, printed: Str) {
  if printed == not_listed { return tab.click("They don't list this lot") }
  (figure, symbol) = printed.cut(' ')
  if Unit.all.first_where(it => symbol == it.symbol) is some(unit) {
    tab.type("Their unit", unit.plural)
  }

  tab.type("Their figure for this line", figure)
  tab.click("Confirm")
}

pub fn choose(tab: BrowserTab, line: Str) {
  tab.click("Give another line")
  tab.click(role(:menuitem, line))
}

// Gives a line that the page may not have asked for.
pub fn volunteer(tab: BrowserTab, line: Str, printed: Str) {
  choose(tab, line)
  answer(tab, printed)
}

// Answers each question as it's asked. `invoice` gives none for a line that isn't there.
pub fn answer_from(tab: BrowserTab, ours: Worksheet, invoice: fn(Line) -> Text?) {
  lines = Inquiry { ours, their_total: 0 }.lines()
  while question(tab) != "" {
    asked = question(tab)
    line = lines.first_where(it => asking.question(it, ours) == asked)
      else panic("that's no question about our parcel")
    if invoice(line) is some(printed) { answer(tab, printed) } else { tab.click("It isn't there") }
  }
}

// A line of the invoice that we'd write ourselves, which has no sum.
pub fn as_we_print(ours: Worksheet, line: Line) -> Text? {
  unit = ours.unit()
  match line {
    :weight(lot) => "{show(ours.lots[lot].weight.amount, unit.places)} {unit.symbol}"
    :purity(lot) => show(ours.lots[lot].purity, 0)
    :priced_weight =>
      "{show(rounded(ours.priced_weight(), unit.places), unit.places)} {unit.symbol}"
    :ounces => show(rounded(ours.ounces(), 3), 3)
    :price => show(ours.price, 0)
    :premium => show(ours.premium, 0)
    :rate => show(ours.rate, 0)
    :charges => "{ours.charges}"
    :vat => show(ours.vat, 0)
    :sum => none
  }
}

// Enters a parcel, and then answers as `answer_all` does.
pub fn open_answered(
  ours: Worksheet,
  their_total: Str,
  theirs: [(Line, Str)],
  missing: List<Line> = [],
) -> BrowserTab {
  tab = open_parcel(ours, their_total)
  answer_all(tab, ours, theirs, missing: missing)
  tab
}

// Answers from an invoice that's as we'd write it, but for the lines that are named.
pub fn answer_all(
  tab: BrowserTab,
  ours: Worksheet,
  theirs: [(Line, Str)],
  missing: List<Line> = [],
) {
  answer_from(tab, ours, line => {
    if missing.has(line) { return none }
    (_, printed) = theirs.first_where(it => it.0 == line) else return as_we_print(ours, line)
    printed
  })
}

pub fn our_total(tab: BrowserTab) -> Text { tab.texts(css(".total dd")).join("") }

pub fn verdict(tab: BrowserTab) -> Text { tab.texts(css("#verdict")).join("") }

pub const confirmed = "Their paperwork confirms the explanation"

pub fn question(tab: BrowserTab) -> Text { tab.texts(css("#question")).join("") }

// Each line that has been answered, and then its answer.
pub fn answers(tab: BrowserTab) -> List<Text> { tab.texts(css(".answers .line, .answers b")) }

pub fn explanations(tab: BrowserTab) -> List<Text> { tab.texts(css(".mix-ups")) }

pub fn show_dropped(tab: BrowserTab) { tab.click(css("[role=tab][aria-selected=false]")) }

// The steps of the bridge and its remainder, each with its badge and its amount.
pub fn steps(tab: BrowserTab) -> List<Text> {
  cells = tab.texts(css(".bridge .title, .bridge .badge, .bridge .amount"))
  cells[1..cells.size - 2]
}

// The amounts of the steps, the remainder and the whole gap.
pub fn amounts(tab: BrowserTab) -> List<Text> { tab.texts(css(".bridge .amount")) }

// Expects a confirmed bridge with just these titles and amounts, and no remainder.
pub fn expect_confirmed(tab: BrowserTab, expected: [(Str, Str)]) {
  expect verdict(tab) == confirmed
  var rows = List<Text>()
  for (title, amount) in expected { rows += [title, "On paper", amount] }
  expect steps(tab) == rows + ["Unexplained remainder", "0.00"]
}

pub fn query(tab: BrowserTab) -> Text { tab.texts(css(".letter")).join("") }

// The supplier, the invoice number and her own name.
pub fn names(tab: BrowserTab) -> List<Text> {
  ["Supplier", "Invoice number", "Your name"].map(label => tab.value(label))
}
