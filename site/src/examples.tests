// The examples, and typing a real parcel over one, on the page.
import test_tabs { BrowserTab, css, open_tab }
import ./clerk {
  answer_from, answers, confirmed, expect_confirmed, names, open_kilobar, query, steps, verdict,
  volunteer,
}
import ./entry/examples { Example }
import ./rules/paperwork { Line }

with test_tabs

// What the examples' invoices may call a line.
fn headings_for(line: Line) -> List<Text> {
  match line {
    :weight(lot) => ["Gross weight", "Lot {lot + 1}, gross"]
    :purity(lot) => ["Purity", "Lot {lot + 1}, purity"]
    :priced_weight => ["Pure weight", "Weight priced"]
    :ounces => ["Ounces"]
    :price => ["Price, USD/oz", "Price, AED/g"]
    :premium => ["Premium, USD/oz", "Making, AED/g"]
    :rate => ["Exchange rate"]
    :charges => ["Hallmarking"]
    :vat => ["VAT"]
    :sum => []
  }
}

// What the made-up invoice on the screen has on a line.
fn on_the_invoice(tab: BrowserTab, line: Line) -> Text? {
  at = try tab.texts(css(".invoice dt")).find_where(heading => headings_for(line).has(heading))
  tab.texts(css(".invoice dd"))[at]
}

test "each example is confirmed by its own invoice" {
  set_time_limit(120s)
  for (title, lines) in [
    ("A lot of 22 karat scrap", "the gross weight, the weight priced and the gold price"),
    ("Three kilobars", "the purity and the exchange rate"),
    ("Five ten-tola bars", "the ounces and the gold price"),
    ("A tray of bangles", "the other charges"),
    ("Four lots of old jewellery", "the purities of lots 2 and 3 and the gold price"),
  ] {
    tab = open_tab("/")
    tab.click("Examples")
    tab.click(title)
    ours = Example.all.first_where(it => it.title == title)?.draft().ours()
      else panic("each example is filled in")
    answer_from(tab, ours, line => on_the_invoice(tab, line))
    expect tab.has_text(css(".conclusion"), "The gap comes from {lines}.")
    tab.close()
  }
}

test "an example's invoice goes once their total is another" {
  tab = open_tab("/")
  expect tab.count(css(".invoice")) == 1
  tab.type("Their total", "1,200,000")
  expect tab.count(css(".invoice")) == 0
}

test "an example's answers and names go with its total, and a real parcel's stay" {
  tab = open_tab("/")
  volunteer(tab, "Gross weight", "2,478.60")
  volunteer(tab, "Weight priced", "2,478.60")
  volunteer(tab, "Gold price", "4,458.10")
  tab.type("Your name", "Mariam")
  for (field, text) in [
    ("Gross weight", "1,000"), ("Purity", "995"), ("Gold price", "4,000"), ("Premium", ""),
  ] {
    tab.type(field, text)
  }

  expect tab.count(css(".answers li")) == 3
  expect names(tab) == ["Creekside Metals", "CM-2041", "Mariam"]
  tab.type("Their total", "471,822.17")
  expect answers(tab).is_empty() and names(tab) == ["", "", "Mariam"]
  expect query(tab).starts_with("Dear colleagues, Thank you for your invoice. ")
  expect steps(tab)[..3] == ["A different purity", "Possible", "+1,889.18"]
  expect tab.value("Price day before") == "4,458.10"

  tab.type("Supplier", "Al Noor Bullion")
  volunteer(tab, "Purity", "999")
  tab.type("Their total", "471,822.18")
  for is_reloaded in [false, true] {
    if is_reloaded { tab.reload() }
    expect answers(tab) == ["Purity", "999.0 fine"]
    expect names(tab) == ["Al Noor Bullion", "", "Mariam"]
    expect verdict(tab) == confirmed
    expect steps(tab)[3..] == ["Unexplained remainder", "+0.01"]
  }
}

test "a real parcel that happens to have an example's total keeps its answers" {
  tab = open_kilobar("90,644.69")
  volunteer(tab, "Purity", "999")
  tab.reload()
  expect tab.count(css(".invoice")) == 0
  tab.type("Their total", "471,822.17")
  expect answers(tab) == ["Purity", "999.0 fine"]
  expect_confirmed(tab, [("A different purity", "+1,889.18")])
}

test "Undo brings an example back as one, and its total doesn't once it has been changed" {
  tab = open_tab("/")
  volunteer(tab, "Gross weight", "2,478.60")
  tab.type("Invoice number", "A-17")
  tab.click("New parcel")
  tab.click("Undo")
  expect tab.count(css(".invoice")) == 1 and answers(tab) == ["Gross weight", "2,478.60 g"]
  expect names(tab) == ["Creekside Metals", "A-17", ""]
  for total in ["1,200,000.00", "1,303,525.00"] {
    tab.type("Their total", total)
    expect tab.count(css(".invoice")) == 0 and answers(tab).is_empty()
    expect names(tab) == ["", "A-17", ""]
  }
}
