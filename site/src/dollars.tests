// The switch between dirhams and dollars, on the page.
import test_tabs { BrowserTab, css, open_tab }
import url
import ./clerk {
  amounts, choose, open_kilobar, open_parcel, open_three, our_total, query, steps, volunteer,
}
import ./entry/examples { Example }
import ./rules/parcels { lot, parcel }
import ./rules/worksheet { Worksheet }

with test_tabs

fn open_in_dollars(their_total: Str) -> BrowserTab {
  tab = open_kilobar(their_total)
  tab.click("USD")
  tab
}

fn chosen(tab: BrowserTab) -> List<Text> { tab.texts(css(".segmented [aria-pressed=true]")) }

fn headings(tab: BrowserTab) -> List<Text> { tab.texts(css(".bridge th"))[2..] }

fn totals(tab: BrowserTab) -> List<Text> { tab.texts(css(".bridge .running")) }

fn rate(tab: BrowserTab) -> List<Text> { tab.texts(css(".rate")) }

const at_the_peg = "Dollars are converted from dirhams at our exchange rate of 3.6725."

test "the bridge is in dollars before and after an answer, until dirhams are chosen again" {
  tab = open_in_dollars("471,822.17")
  expect chosen(tab) == ["USD"] and rate(tab) == [at_the_peg]
  expect headings(tab) == ["Change, USD", "Total, USD"]
  expect totals(tab) == ["127,959.97", "128,474.38", "128,474.38", "128,474.38"]
  expect steps(tab)
    == ["A different purity", "Possible", "+514.41", "Unexplained remainder", "0.00"]
  volunteer(tab, "Purity", "999")
  expect steps(tab)
    == ["A different purity", "On paper", "+514.41", "Unexplained remainder", "0.00"]

  tab.click("AED")
  expect chosen(tab) == ["AED"] and rate(tab).is_empty()
  expect headings(tab) == ["Change, AED", "Total, AED"]
  expect totals(tab) == ["469,932.99", "471,822.17", "471,822.17", "471,822.17"]
  expect amounts(tab) == ["+1,889.18", "0.00", "+1,889.18"]
}

test "a step's words and the totals above the question stay in dirhams" {
  tab = open_in_dollars("468,908.16")
  volunteer(tab, "Gold price", "3,990.00")
  volunteer(tab, "Other charges", "150.00")
  expect amounts(tab) == ["−319.90", "+40.84", "0.00", "−279.06"]
  expect totals(tab) == ["127,959.97", "127,640.07", "127,680.91", "127,680.91", "127,680.91"]
  expect tab.texts(css(".bridge .step small")).has("AED 150.00, where we use 0.00")
  expect tab.texts(css(".totals dd")) == ["AED 469,932.99", "AED 468,908.16", "AED 1,024.83"]
}

test "their total is converted at our rate, even where theirs differs" {
  tab = open_in_dollars("470,124.93")
  volunteer(tab, "Exchange rate", "3.674")
  expect amounts(tab) == ["+52.26", "0.00", "+52.26"]
  expect totals(tab).last() == "128,012.23" and rate(tab) == [at_the_peg]
}

test "a remainder with no step is in dollars" {
  tab = open_in_dollars("470,182.99")
  volunteer(tab, "Gold price", "4,000.00")
  expect steps(tab) == ["Unexplained remainder", "+68.07"]
  expect totals(tab) == ["127,959.97", "128,028.04", "128,028.04"]
}

test "dollars outlast a reload, and come back with a parcel that was cleared" {
  tab = open_three("884,053.83")
  tab.click("USD")
  choose(tab, "Gross weight of lot 3")
  tab.click("They don't list this lot")
  for turn in 0..3 {
    if turn == 1 { tab.reload() }
    if turn == 2 {
      tab.click("New parcel")
      expect chosen(tab).is_empty()
      tab.click("Undo")
    }

    expect totals(tab) == ["280,541.00", "240,722.62", "240,722.62", "240,722.62"]
    expect amounts(tab) == ["−39,818.38", "0.00", "−39,818.38"]
  }
}

test "the dollars follow our rate as it's edited" {
  tab = open_in_dollars("471,500.99")
  tab.type("Exchange rate", "")
  tab.type("Exchange rate", "3.67")
  volunteer(tab, "Purity", "999")
  expect our_total(tab) == "AED 469,613.09"
  expect totals(tab) == ["127,959.97", "128,474.38", "128,474.38", "128,474.38"]
  expect amounts(tab) == ["+514.41", "0.00", "+514.41"]
  expect rate(tab) == ["Dollars are converted from dirhams at our exchange rate of 3.6700."]
}

test "other terms have no switch, and set the choice aside until they're changed back" {
  tab = open_in_dollars("471,822.17")
  tab.type("Priced in", "USD an ounce, paid in USD")
  expect tab.count(css(".segmented, .rate")) == 0
  expect not query(tab).contains("Dollars")
  expect totals(tab).first() == "127,959.97" and totals(tab).last() == "471,822.17"
  tab.type("Priced in", "AED a gram, paid in AED")
  expect tab.count(css(".segmented, .rate")) == 0 and headings(tab) == ["Change, AED", "Total, AED"]
  expect totals(tab).first() == "3,980,000.00" and totals(tab).last() == "471,822.17"
  tab.type("Priced in", "USD an ounce, paid in AED")
  expect chosen(tab) == ["USD"] and amounts(tab) == ["+514.41", "0.00", "+514.41"]
}

test "a new parcel begins in dirhams" {
  tab = open_in_dollars("471,822.17")
  tab.click("New parcel")
  for (field, figure) in [
    ("Gross weight", "1,000"), ("Purity", "995"), ("Gold price", "4000"),
    ("Their total", "471,822.17"),
  ] {
    tab.type(field, figure)
  }

  expect chosen(tab) == ["AED"] and amounts(tab) == ["+1,889.18", "0.00", "+1,889.18"]
}

test "an example begins in dirhams, and Undo brings back one that was in dollars" {
  tab = open_tab("/")
  expect chosen(tab) == ["AED"]
  tab.click("USD")
  tab.click("Examples")
  tab.click(Example.kilobars.title)
  expect chosen(tab) == ["AED"]
  tab.click("Undo")
  expect chosen(tab) == ["USD"] and tab.value("Gross weight") == "2,487.60"
}

test "the query is in dollars with the bridge, and is as it was once dirhams are chosen again" {
  tab = open_kilobar("471,822.17")
  volunteer(tab, "Purity", "999")
  in_dirhams = query(tab)
  expect in_dirhams.contains("995.0): AED +1,889.18") and not in_dirhams.contains("Dollars")
  tab.click("USD")
  for text in [
    "It comes to AED 471,822.17 (USD 128,474.38), and we make it AED 469,932.99 (USD 127,959.97)",
    "which is AED 1,889.18 (USD 514.41) less. {at_the_peg}",
    "• A different purity (999.0 fine, where we use 995.0): USD +514.41",
    "• Unexplained remainder: USD 0.00",
  ] {
    expect query(tab).contains(text)
  }

  tab.click("AED")
  expect query(tab) == in_dirhams
}

test "the query that's copied, emailed or printed is the one in dollars" {
  set_time_limit(120s)
  tab = open_in_dollars("471,822.17")
  tab.click("Copy")
  copied = tab.copied() else ""
  expect copied.contains("): USD +514.41\n") and copied.words().list() == query(tab).words().list()
  link = tab.attribute("Email", "href") else ""
  expect url.find_param(link.cut('?').1 else "", "body") == copied

  on_screen = query(tab)
  tab.set_printing(true)
  expect query(tab) == on_screen and tab.is_visible(css(".letter"))
  expect tab.is_visible(at_the_peg) and not tab.is_visible(css(".segmented"))
}

// By itself, AED 50.00 is USD 13.61, which would leave the steps a cent short of the gap.
test "the bridge and the query add up to the cent, and to the same cent" {
  tab = open_in_dollars("468,808.16")
  volunteer(tab, "Gold price", "3,990.00")
  volunteer(tab, "Other charges", "50.00")
  expect totals(tab) == ["127,959.97", "127,640.07", "127,653.69", "127,653.69", "127,653.69"]
  expect amounts(tab) == ["−319.90", "+13.62", "0.00", "−306.28"]
  for text in ["(USD 306.28) more", ": USD −319.90", ": USD +13.62", "remainder: USD 0.00"] {
    expect query(tab).contains(text)
  }
}

// All that the switch has to leave alone.
fn the_rest(tab: BrowserTab) -> List<Text> {
  tab.texts(css(".calculation, .totals, .interview, .listing, .caption, .bridge .step"))
}

test "the switch keeps her pick and a half-typed answer, and a pick keeps the switch" {
  tab = open_kilobar("472,294.47")
  tab.click(css("tr:nth-child(2) .row-link"))
  tab.type("Their figure for this line", "1,0")
  in_dirhams = the_rest(tab)
  tab.click("USD")
  expect the_rest(tab) == in_dirhams and tab.value("Their figure for this line") == "1,0"
  expect steps(tab)[..3] == ["A price that we haven't seen", "Possible", "+643.02"]
  tab.click(css("tr:nth-child(1) .row-link"))
  expect steps(tab)[..3] == ["Gross weight priced as pure", "Possible", "+643.02"]
}

test "the switch and the dollars fit a small phone" {
  set_time_limit(120s)
  tab = open_tab("/")
  tab.resize(340, 700)
  tab.click("USD")
  expect tab.is_visible("AED") and tab.is_visible(at_the_peg)
  for target in ["html", ".bridge", ".segmented"] {
    expect not tab.overflows_horizontally(css(target))
  }
}

test "the largest total is bridged at the smallest rate" {
  set_time_limit(120s)
  lots = List.filled(5, lot(1_000_000, 1000))
  tab = open_parcel(Worksheet { ..parcel(lots), rate: 0.000000001 }, "1,000,000,000")
  tab.click("USD")
  expect totals(tab).last() == "1,000,000,000,000,000,000.00"
}
