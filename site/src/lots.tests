// Parcels of several lots, on the page.
import test_tabs { BrowserTab, css, open_tab, role }
import ./clerk {
  answer, choose, open_kilobar, open_lots, open_three, question, steps, verdict, volunteer,
}
import ./rules/paperwork { Inquiry }
import ./rules/parcels { lot }
import ./rules/worksheet { Worksheet }
import ./words/asking

with test_tabs

fn answers(tab: BrowserTab) -> List<Text> { tab.texts(css(".answers .line, .answers b")) }

test "each lot's pure weight is shown, and they add up to the weight priced" {
  tab = open_three("")
  expect tab.texts(css(".pure")) == ["1,145.39388 g pure", "726.43375 g pure", "309.6225 g pure"]
  expect tab.texts(css(".working dd")) == ["2,181.45013 g", "70.1353", "AED 1,030,286.83"]
  tab.click("How we work it out")
  tab.type("We put the price on", "the pure weight after rounding")
  expect tab.texts(css(".pure")) == ["1,145.39 g pure", "726.43 g pure", "309.62 g pure"]
  expect tab.texts(css(".working dd")) == ["2,181.44 g", "70.1349", "AED 1,030,282.04"]
}

test "there are one to five lots, and the totals wait until each is filled in" {
  tab = open_kilobar("470,000")
  expect not tab.is_visible("Remove lot 1") and not tab.screen().lower_ascii().contains("lot 1")
  tab.click("Add a lot")
  expect tab.is_visible("Remove lot 1") and tab.is_focused("Gross weight of lot 2")
  expect tab.is_visible("Still needed: gross weight of lot 2 and purity of lot 2.")
  expect tab.count(css(".totals, .working")) == 0
  for _ in 0..3 { tab.click("Add a lot") }
  expect tab.count(css(".lot")) == 5 and tab.is_disabled("Add a lot")
  for number in reverse 2..=5 { tab.click("Remove lot {number}") }
  expect tab.value("Gross weight") == "1,000" and tab.count(css(".totals")) == 1
  choose(tab, "Gross weight")
  expect not tab.is_visible("They don't list this lot")
}

const confirmed = "Their paperwork confirms the explanation"

test "a lot's purity is asked for by our figures, and the step names the lot" {
  tab = open_three("1,027,542.10")
  choose(tab, "Purity of lot 2")
  expect question(tab) == "For lot 2 (our 830.21 g at 875.0 fine), what purity do they use?"
  answer(tab, "868")
  expect verdict(tab) == confirmed
  expect steps(tab)
    == ["A different purity in lot 2", "On paper", "−2,744.73", "Unexplained remainder", "0.00"]
  for text in [
    "Lot 1: 1,250.43 g at 916.0 fine",
    "Lot 2: 830.21 g at 875.0 fine",
    "Lot 3: 412.83 g at 750.0 fine",
    "• A different purity in lot 2 (868.0 fine, where we use 875.0): AED −2,744.73",
  ] {
    expect tab.has_text(css(".letter"), text)
  }

  tab.click("Take back the purity of lot 2")
  expect verdict(tab).ends_with("not yet confirmed")
}

test "a lot left out is confirmed if they don't list it, and not if its weight isn't there" {
  tab = open_three("884,053.83")
  expect steps(tab)[..3] == ["Lot 3 left out", "Possible", "−146,233.00"]
  choose(tab, "Gross weight of lot 3")
  tab.click("It isn't there")
  expect steps(tab)[..3] == ["Lot 3 left out", "Possible", "−146,233.00"]
  choose(tab, "Gross weight of lot 3")
  tab.click("They don't list this lot")
  tab.reload()
  expect verdict(tab) == confirmed
  expect steps(tab)[..3] == ["Lot 3 left out", "On paper", "−146,233.00"]
  expect answers(tab) == ["Gross weight of lot 3", "not listed"]
  expect tab.has_text(css(".conclusion"), "The gap comes from lot 3 being left out.")
  tab.click("Give another line")
  expect tab.texts(role(:menuitem))[3..6] == ["Purity of lot 1", "Purity of lot 2", "Weight priced"]
}

test "the unit stays at tolas after a lot that they don't list" {
  tab = open_lots([("50", "999"), ("20", "916"), ("10", "875")], "323,613.63")
  tab.type("Weighed in", "tolas")
  expect tab.texts(css(".total dd")) == ["AED 424,283.93"]
  invoice = [
    "50.00", "", "10.00", "999", "", "875", "58.70", "22.0125", "4,000", "0", "3.6725", "250", "0",
  ]
  lots = [lot(50, 999, unit: :tola), lot(20, 916, unit: :tola), lot(10, 875, unit: :tola)]
  inquiry = Inquiry { ours: Worksheet { ..parcels.kilobar(), lots }, their_total: 323_613.63 }
  questions = inquiry.lines().map(line => asking.question(line, inquiry.ours))
  while questions.find(question(tab)) is some(at) {
    if inquiry.lines()[at].is_weight() { expect tab.value("Their unit") == "tola" }
    match invoice.get(at) {
      none => tab.click("It isn't there")
      some("") => tab.click("They don't list this lot")
      some(figure) => answer(tab, figure)
    }
  }

  expect verdict(tab) == confirmed
  expect steps(tab) == [
    "Lot 2 left out", "On paper", "−100,920.30", "Different charges", "On paper", "+250.00",
    "Unexplained remainder", "0.00",
  ]
}

test "a swap needs both purities, and is still only a guess at why they differ" {
  tab = open_three("1,022,149.66")
  possible: List<Text> = [
    "Purities of lots 1 and 2 swapped",
    "Possible",
    "−8,137.17",
    "Unexplained remainder",
    "0.00",
  ]
  expect steps(tab) == possible
  volunteer(tab, "Purity of lot 1", "875")
  expect steps(tab) == possible
  volunteer(tab, "Purity of lot 2", "916")
  expect verdict(tab) == confirmed
  expect steps(tab)[..3] == ["Different purities in lots 1 and 2", "On paper", "−8,137.17"]
  expect tab.texts(css(".bridge .guess")) == ["possibly swapped"]
  expect tab.texts(css(".mix-ups")).filter(it => not it.contains("price")) == [
    "Different purities in lots 1 and 2 875.0 fine in lot 1 and 916.0 fine in lot 2, possibly swapped",
  ]
}

test "the whole parcel at one purity is one of the three" {
  tab = open_three("1,129,834.11")
  tab.type("Price day before", "3,990")
  expect tab.texts(css(".mix-up"))[0] == "The whole parcel at one purity 916.0 fine in lots 2 and 3"
  expect steps(tab) == [
    "The whole parcel at one purity", "Possible", "+48,442.48",
    "The day before's price", "Possible", "−2,696.82",
    "A different VAT rate", "Possible", "+53,801.62",
    "Unexplained remainder", "0.00",
  ]
  for (line, figure) in [
    ("Purity of lot 2", "916"), ("Gold price", "3,990.00"), ("VAT rate", "5"),
    ("Purity of lot 3", "916"),
  ] {
    expect verdict(tab).ends_with("not yet confirmed")
    volunteer(tab, line, figure)
  }

  expect verdict(tab) == confirmed and steps(tab)[0] == "Different purities in lots 2 and 3"
}

test "lots that are alike are listed apart, and ruling one out doesn't confirm the other" {
  tab = open_lots([("500", "916"), ("500", "916")], "422,939.70")
  expect tab.texts(css(".total dd")) == ["AED 432,621.73"]
  expect tab.texts(css(".mix-ups"))[..2]
    == ["A different purity in lot 1 875.0 fine", "A different purity in lot 2 875.0 fine"]
  volunteer(tab, "Purity of lot 1", "916")
  expect steps(tab)[..3] == ["A different purity in lot 2", "Possible", "−9,682.03"]
  tab.click(css("[role=tab][aria-selected=false]"))
  expect tab.texts(css(".listing td"))[..2]
    == ["A different purity in lot 1 875.0 fine", "Purity of lot 1 916.0 fine"]
  volunteer(tab, "Purity of lot 2", "875")
  expect verdict(tab) == confirmed
}

test "a bridge that follows their paperwork has the weights, then the purities, then the rest" {
  tab = open_three("1,026,856.77")
  invoice = [
    "1,250.43", "830.21", "409.60", "914.2", "871.5", "750",
    "2,173.87", "69.892", "4,000", "0", "3.6725", "150.00", "0", "1,026,856.77",
  ]
  inquiry = Inquiry { ours: parcels.three_lots(), their_total: 1_026_856.77 }
  questions = inquiry.lines().map(line => asking.question(line, inquiry.ours))
  while questions.find(question(tab)) is some(at) { answer(tab, invoice[at]) }
  expect verdict(tab) == confirmed
  expect steps(tab) == [
    "A different gross weight in lot 3", "On paper", "−1,144.14",
    "A different purity in lot 1", "On paper", "−1,063.02",
    "A different purity in lot 2", "On paper", "−1,372.37",
    "Weight priced taken as printed", "On paper", "−0.53",
    "Different charges", "On paper", "+150.00",
    "Unexplained remainder", "0.00",
  ]
}

test "five lots fit a small phone" {
  set_time_limit(120s)
  lots = [
    ("1,250.43", "916"), ("830.21", "875"), ("412.83", "750"), ("97.15", "585"),
    ("3,164.79", "912.4"),
  ]
  tab = open_lots(lots, "2,489,915.44")
  tab.resize(340, 700)
  volunteer(tab, "Gross weight of lot 1", "1,250.43")
  choose(tab, "Gross weight of lot 5")
  expect steps(tab)[0] == "The whole parcel at one purity"
  expect_it_fits(tab)
  tab.type("Their total", "28,236,956.09")
  tab.click("Take back the gross weight of lot 1")
  expect steps(tab)[0] == "Weights of lots 1, 2, 3, 4 and 5 taken as tolas"
  expect_it_fits(tab)
}

fn expect_it_fits(tab: BrowserTab) {
  for target in ["html", ".calculation", ".interview", ".bridge", ".listing"] {
    expect not tab.overflows_horizontally(css(target))
  }
}

test "five of the largest lots get an answer" {
  set_time_limit(120s)
  tab = open_lots(List.filled(5, ("1,000,000", "1000")), "")
  tab.type("Weighed in", "kilograms")
  tab.type("Gold price", "100,000")
  tab.type("Exchange rate", "100")
  tab.type("Their total", "1,000,000,000")
  expect tab.texts(css(".working dd"))[0] == "5,000,000 kg"
  expect verdict(tab) == "No combination explains the whole gap"
}

test "removing a lot removes its answers and no others, and they outlast a reload and a clear" {
  tab = open_three("1,027,542.10")
  volunteer(tab, "Purity of lot 2", "868")
  volunteer(tab, "Purity of lot 1", "916")
  volunteer(tab, "Gold price", "4,000.00")
  tab.click("Remove lot 1")
  for turn in 0..3 {
    if turn == 1 { tab.reload() }
    if turn == 2 {
      tab.click("New parcel")
      expect tab.count(css(".lot")) == 0
      tab.click("Undo")
    }

    expect tab.texts(css(".total dd")) == ["AED 489,323.63"]
    expect [1, 2].map(number => tab.value("Gross weight of lot {number}")) == ["830.21", "412.83"]
    expect answers(tab) == ["Purity of lot 1", "868.0 fine", "Gold price", "4,000.00 USD/oz"]
  }
}

test "a half-typed answer doesn't pass to the lot that takes its number" {
  tab = open_three("1,027,542.10")
  choose(tab, "Purity of lot 2")
  tab.type("Their figure for this line", "868")
  tab.click("Remove lot 1")
  expect tab.value("Their figure for this line") == "" and not tab.is_visible("Never mind")
}

test "a double click removes one lot, and not the next as well" {
  tab = open_three("")
  tab.double_click("Remove lot 1")
  expect tab.count(css(".lot")) == 2
}

const saved_before_lots = """
  \{"terms":"ounces_in_dirhams","unit":"gram","basis":"pure","conversion":"exact",
  "typed":[["rate","3.6725"],["weight","1,000"],["purity","995"],["price","4000"],
  ["their_total","471,822.17"]],
  "answers":[\{"line":"weight","text":"1","unit":"kilogram","terms":"ounces_in_dirhams"},
  \{"line":"ounces","unit":"gram","terms":"ounces_in_dirhams"},
  \{"line":"purity","text":"999","unit":"gram","terms":"ounces_in_dirhams"}],
  "supplier":"","reference":"","signer":""}
  """

test "a parcel that was saved before there were lots opens with its answers" {
  tab = open_tab("/")
  tab.store(:local, "parcel", saved_before_lots)
  tab.reload()
  expect answers(tab) == ["Gross weight", "1 kg", "Purity", "999.0 fine", "Ounces", "not there"]
  expect steps(tab)[..3] == ["A different purity", "On paper", "+1,889.18"]
}
