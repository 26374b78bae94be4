// Parcels of several lots, on the page.
import test_tabs { BrowserTab, css, open_tab, role }
import ./clerk {
  answer, answers, choose, confirmed, expect_confirmed, explanations, open_answered, open_kilobar,
  open_parcel, open_three, our_total, question, show_dropped, steps, verdict, volunteer,
}
import ./rules/parcels { lot, parcel, three_lots }
import ./rules/worksheet { Worksheet }

with test_tabs

test "each lot's pure weight is shown, and they add up to the weight priced" {
  tab = open_three("")
  expect tab.texts(css(".pure")) == ["1,145.39388 g pure", "726.43375 g pure", "309.6225 g pure"]
  expect tab.texts(css(".working dd")) == ["2,181.45013 g", "70.1353", "AED 1,030,286.83"]
  tab.click("How we work it out")
  tab.type("We put the price on", "the pure weight after rounding")
  expect tab.texts(css(".pure")) == ["1,145.39 g pure", "726.43 g pure", "309.62 g pure"]
  expect tab.texts(css(".working dd")) == ["2,181.44 g", "70.1349", "AED 1,030,282.04"]
}

test "there are one to five lots, and the totals wait until each is filled in" {
  tab = open_kilobar("470,000")
  expect not tab.is_visible("Remove lot 1") and not tab.screen().lower_ascii().contains("lot 1")
  tab.click("Add a lot")
  expect tab.is_visible("Remove lot 1") and tab.is_focused("Gross weight of lot 2")
  expect tab.is_visible("Still needed: gross weight of lot 2 and purity of lot 2.")
  expect tab.count(css(".totals, .working")) == 0
  for _ in 0..3 { tab.click("Add a lot") }
  expect tab.count(css(".lot")) == 5 and tab.is_disabled("Add a lot")
  for number in reverse 2..=5 { tab.click("Remove lot {number}") }
  expect tab.value("Gross weight") == "1,000" and tab.count(css(".totals")) == 1
  choose(tab, "Gross weight")
  expect not tab.is_visible("They don't list this lot")
}

test "a lot's purity is asked for by our figures, and the step names the lot" {
  tab = open_three("1,027,542.10")
  choose(tab, "Purity of lot 2")
  expect question(tab) == "For lot 2 (our 830.21 g at 875.0 fine), what purity do they use?"
  answer(tab, "868")
  expect verdict(tab) == confirmed
  expect steps(tab)
    == ["A different purity in lot 2", "On paper", "−2,744.73", "Unexplained remainder", "0.00"]
  for text in [
    "Lot 1: 1,250.43 g at 916.0 fine",
    "Lot 2: 830.21 g at 875.0 fine",
    "Lot 3: 412.83 g at 750.0 fine",
    "• A different purity in lot 2 (868.0 fine, where we use 875.0): AED −2,744.73",
  ] {
    expect tab.has_text(css(".letter"), text)
  }

  tab.click("Take back the purity of lot 2")
  expect verdict(tab).ends_with("not yet confirmed")
}

test "a lot left out is confirmed if they don't list it, and not if its weight isn't there" {
  tab = open_three("884,053.83")
  expect steps(tab)[..3] == ["Lot 3 left out", "Possible", "−146,233.00"]
  choose(tab, "Gross weight of lot 3")
  tab.click("It isn't there")
  expect steps(tab)[..3] == ["Lot 3 left out", "Possible", "−146,233.00"]
  choose(tab, "Gross weight of lot 3")
  tab.click("They don't list this lot")
  tab.reload()
  expect verdict(tab) == confirmed
  expect steps(tab)[..3] == ["Lot 3 left out", "On paper", "−146,233.00"]
  expect answers(tab) == ["Gross weight of lot 3", "not listed"]
  expect tab.has_text(css(".conclusion"), "The gap comes from lot 3 being left out.")
  tab.click("Give another line")
  expect tab.texts(role(:menuitem))[3..6] == ["Purity of lot 1", "Purity of lot 2", "Weight priced"]
}

test "a swap needs both purities, and is still only a guess at why they differ" {
  tab = open_three("1,022,149.66")
  possible: List<Text> = [
    "Purities of lots 1 and 2 swapped",
    "Possible",
    "−8,137.17",
    "Unexplained remainder",
    "0.00",
  ]
  expect steps(tab) == possible
  volunteer(tab, "Purity of lot 1", "875")
  expect steps(tab) == possible
  volunteer(tab, "Purity of lot 2", "916")
  expect verdict(tab) == confirmed
  expect steps(tab)[..3] == ["Different purities in lots 1 and 2", "On paper", "−8,137.17"]
  expect tab.texts(css(".bridge .guess")) == ["possibly swapped"]
  expect explanations(tab).filter(it => not it.contains("price")) == [
    "Different purities in lots 1 and 2 875.0 fine in lot 1 and 916.0 fine in lot 2, possibly swapped",
  ]
}

test "the whole parcel at one purity is one of the three" {
  tab = open_three("1,129,834.11")
  tab.type("Price day before", "3,990")
  expect tab.texts(css(".mix-up"))[0] == "The whole parcel at one purity 916.0 fine in lots 2 and 3"
  expect steps(tab) == [
    "The whole parcel at one purity", "Possible", "+48,442.48",
    "The day before's price", "Possible", "−2,696.82",
    "A different VAT rate", "Possible", "+53,801.62",
    "Unexplained remainder", "0.00",
  ]
  for (line, figure) in [
    ("Purity of lot 2", "916"), ("Gold price", "3,990.00"), ("VAT rate", "5"),
    ("Purity of lot 3", "916"),
  ] {
    expect verdict(tab).ends_with("not yet confirmed")
    volunteer(tab, line, figure)
  }

  expect verdict(tab) == confirmed and steps(tab)[0] == "Different purities in lots 2 and 3"
}

test "lots that are alike are listed apart, and ruling one out doesn't confirm the other" {
  tab = open_parcel(parcel([lot(500, 916), lot(500, 916)]), "422,939.70")
  expect our_total(tab) == "AED 432,621.73"
  expect explanations(tab)[..2]
    == ["A different purity in lot 1 875.0 fine", "A different purity in lot 2 875.0 fine"]
  volunteer(tab, "Purity of lot 1", "916")
  expect steps(tab)[..3] == ["A different purity in lot 2", "Possible", "−9,682.03"]
  show_dropped(tab)
  expect tab.texts(css(".listing td"))[..2]
    == ["A different purity in lot 1 875.0 fine", "Purity of lot 1 916.0 fine"]
  volunteer(tab, "Purity of lot 2", "875")
  expect verdict(tab) == confirmed
}

test "a bridge that follows their paperwork has the weights, then the purities, then the rest" {
  tab = open_answered(three_lots(), "1,026,856.77", [
    (:weight(2), "409.60 g"), (:purity(0), "914.2"), (:purity(1), "871.5"),
    (:priced_weight, "2,173.87 g"), (:ounces, "69.892"), (:charges, "150.00"),
    (:sum, "1,026,856.77"),
  ])
  expect_confirmed(tab, [
    ("A different gross weight in lot 3", "−1,144.14"),
    ("A different purity in lot 1", "−1,063.02"),
    ("A different purity in lot 2", "−1,372.37"),
    ("Weight priced taken as printed", "−0.53"),
    ("Different charges", "+150.00"),
  ])
}

test "five lots fit a small phone" {
  set_time_limit(120s)
  lots = three_lots().lots + [lot(97.15, 585), lot(3164.79, 912.4)]
  tab = open_parcel(parcel(lots), "2,489,915.44")
  tab.resize(340, 700)
  volunteer(tab, "Gross weight of lot 1", "1,250.43")
  choose(tab, "Gross weight of lot 5")
  expect steps(tab)[0] == "The whole parcel at one purity"
  expect_it_fits(tab)
  tab.type("Their total", "28,236,956.09")
  tab.click("Take back the gross weight of lot 1")
  expect steps(tab)[0] == "Weights of lots 1, 2, 3, 4 and 5 taken as tolas"
  expect_it_fits(tab)
}

fn expect_it_fits(tab: BrowserTab) {
  for target in ["html", ".calculation", ".interview", ".bridge", ".listing"] {
    expect not tab.overflows_horizontally(css(target))
  }
}

test "five of the largest lots get an answer" {
  set_time_limit(120s)
  lots = List.filled(5, lot(1_000_000, 1000, unit: :kilogram))
  tab = open_parcel(Worksheet { ..parcel(lots), price: 100_000, rate: 100 }, "1,000,000,000")
  expect tab.texts(css(".working dd"))[0] == "5,000,000 kg"
  expect verdict(tab) == "No combination explains the whole gap"
}

test "removing a lot removes its answers and no others, and they outlast a reload and a clear" {
  tab = open_three("1,027,542.10")
  volunteer(tab, "Purity of lot 2", "868")
  volunteer(tab, "Purity of lot 1", "916")
  volunteer(tab, "Gold price", "4,000.00")
  tab.click("Remove lot 1")
  for turn in 0..3 {
    if turn == 1 { tab.reload() }
    if turn == 2 {
      tab.click("New parcel")
      expect tab.count(css(".lot")) == 0
      tab.click("Undo")
    }

    expect our_total(tab) == "AED 489,323.63"
    expect [1, 2].map(number => tab.value("Gross weight of lot {number}")) == ["830.21", "412.83"]
    expect answers(tab) == ["Purity of lot 1", "868.0 fine", "Gold price", "4,000.00 USD/oz"]
  }
}

test "a half-typed answer doesn't pass to the lot that takes its number" {
  tab = open_three("1,027,542.10")
  choose(tab, "Purity of lot 2")
  tab.type("Their figure for this line", "868")
  tab.click("Remove lot 1")
  expect tab.value("Their figure for this line") == "" and not tab.is_visible("Never mind")
}

test "a double click removes one lot, and not the next as well" {
  tab = open_three("")
  tab.double_click("Remove lot 1")
  expect tab.count(css(".lot")) == 2
}
