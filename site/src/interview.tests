// The questions, the answers and the verdict, on the page.
import test_tabs { css, open_tab, role }
import ./clerk {
  amounts, answer, choose, confirmed, expect_confirmed, explanations, open_answered, open_kilobar,
  our_total, query, question, steps, verdict, volunteer,
}
import ./rules/parcels { kilobar }

with test_tabs

test "the parcel in README.md runs just as it's shown there" {
  tab = open_kilobar("495,413.28")
  expect our_total(tab) == "AED 469,932.99" and verdict(tab) == "4 possibilities, not yet confirmed"
  for (asked, figure) in [
    ("What gold price do they use?", "4,000"),
    ("What purity do they use?", "999"),
    ("What rate of VAT do they charge?", "5"),
  ] {
    expect question(tab) == asked
    answer(tab, figure)
  }

  expect_confirmed(tab, [
    ("A different purity", "+1,889.18"),
    ("A different VAT rate", "+23,591.11"),
  ])
  expect amounts(tab).last() == "+25,480.29"
  expect tab.texts(css(".bridge .running"))
    == ["469,932.99", "471,822.17", "495,413.28", "495,413.28", "495,413.28"]
  expect query(tab)
    == """
      Dear colleagues,
      Thank you for your invoice. It comes to AED 495,413.28, and we make it AED 469,932.99, which is
      AED 25,480.29 less. We'd be grateful for your help in reconciling the two.
      We worked from 1,000.00 g at 995.0 fine, 4,000.00 USD/oz on the pure weight, an exchange rate of
      3.6725 and no VAT.
      Your paperwork shows how to get from our total to yours:
      • A different purity (999.0 fine, where we use 995.0): AED +1,889.18
      • A different VAT rate (5%, where we use 0%): AED +23,591.11
      • Unexplained remainder: AED 0.00
      Could you let us know which figures we should both be using? The slip may well be ours, and
      we'll gladly correct our records if so.
      With thanks and kind regards,
      """.replace("\n", " ")
}

test "the first example is confirmed after three questions" {
  tab = open_tab("/")
  expect verdict(tab) == "9 possibilities, not yet confirmed"
  expect question(tab) == "What weight do they put the price on?"
  expect tab.has_text(css(".reason"), "They expect 9 different figures here.")
  answer(tab, "2478.6")
  expect verdict(tab) == "1 possibility, not yet confirmed"
  expect question(tab) == "What gross weight does their paperwork show?"
  expect tab.is_focused(css("#question")) and tab.value("Their figure for this line") == ""
  tab.click("It says 2,478.60 g")
  expect verdict(tab) == "1 possibility, not yet confirmed"
  answer(tab, "4,458.10")
  expect verdict(tab) == confirmed and question(tab) == ""
  expect tab.is_focused(css("#verdict"))
  expect tab.texts(css(".answers b")) == ["2,478.6 g", "2,478.60 g", "4,458.10 USD/oz"]
}

test "taking an answer back takes the confirmation with it" {
  tab = open_kilobar("493,429.64")
  volunteer(tab, "Purity", "995")
  volunteer(tab, "VAT rate", "5")
  expect verdict(tab) == confirmed
  expect tab.texts(css(".answers .badge")) == ["agrees", "differs"]
  tab.click("Take back the VAT rate")
  expect verdict(tab).ends_with("not yet confirmed")
}

test "changing our calculation afterwards takes the confirmation too" {
  tab = open_kilobar("493,429.64")
  volunteer(tab, "VAT rate", "5")
  tab.type("Gold price", "4,001")
  expect verdict(tab).ends_with("not yet confirmed")
}

test "a match stays a possibility if their paperwork shows nothing" {
  tab = open_kilobar("493,429.64")
  var asked = Set<Text>()
  for _ in 0..10 {
    asked.add(question(tab))
    tab.click("It isn't there")
  }

  expect asked.size == 10 and question(tab) == ""
  expect verdict(tab).ends_with("not yet confirmed")
}

test "an answer that can't be read is refused, and nothing is recorded" {
  tab = open_tab("/")
  for mistake in ["", "2478,60", "-1"] {
    answer(tab, mistake)
    expect tab.texts(role(:alert)) == ["Enter a weight such as 1,243.50, up to a million."]
  }

  expect tab.count(css(".answers")) == 0
}

test "totals that agree leave nothing to ask" {
  tab = open_kilobar("469,932.99")
  expect verdict(tab) == "The totals agree" and question(tab) == ""
  tab.type("Their total", "469,933")
  expect verdict(tab) == "The totals agree, but for rounding"
}

test "a double click answers one question, and not the next as well" {
  tab = open_kilobar("493,429.64")
  tab.double_click("It isn't there")
  expect tab.count(css(".answers li")) == 1
}

test "a half-typed answer doesn't follow the clerk to another parcel" {
  tab = open_tab("/")
  tab.type("Their figure for this line", "4458")
  tab.click("Examples")
  tab.click("Five ten-tola bars")
  expect tab.value("Their figure for this line") == ""
}

test "a line that was chosen by mistake can be left" {
  tab = open_kilobar("472,294.47")
  asked = question(tab)
  choose(tab, "Premium")
  expect question(tab) == "What premium do they add?"
  tab.click("Never mind")
  expect question(tab) == asked and tab.count(css(".answers")) == 0
}

test "a likely figure is offered beside ours, and is recorded in its own unit" {
  tab = open_kilobar("5,481,206.25")
  choose(tab, "Gross weight")
  expect tab.texts(css(".shortcuts button"))[..2] == ["1,000.00 g as ours", "1,000.00 tola"]
  tab.click("It says 1,000.00 tola")
  expect tab.texts(css(".answers b")) == ["1,000.00 tola"]
  expect verdict(tab) == confirmed
}

// The example's lines come to AED 1,303,524.73, and its total is 1,303,525.00.
test "a sum that was rounded off to their total doesn't drop the explanation that gives it" {
  tab = open_tab("/")
  likeliest = explanations(tab)[0]
  volunteer(tab, "Sum of the lines", "1,303,524.73")
  expect explanations(tab)[0] == likeliest

  // Only the one that has digits transposed in the total is ruled out.
  expect tab.texts(role(:tab)) == ["Standing (8)", "Dropped (1)"]
}

test "a sum that's the same as their total isn't said to be ours" {
  tab = open_kilobar("493,429.64")
  choose(tab, "Sum of the lines")
  expect tab.texts(css(".shortcuts button")) == ["AED 493,429.64 as their total", "AED 439,429.64"]
  tab.click("It says AED 493,429.64")
  expect tab.texts(css(".answers .badge")) == ["their total"]
}

test "on an invoice that's unlike ours in every line, no figure is said to be ours" {
  set_time_limit(120s)
  tab = open_kilobar("1,003,275.00")
  for (line, ours, theirs) in [
    ("Gross weight", "1,000.00 g", "2,000"),
    ("Purity", "995.0 fine", "999"),
    ("Weight priced", "995.000 g", "1,998"),
    ("Ounces", "31.990 oz", "64.24"),
    ("Gold price", "4,000.00 USD/oz", "4,040"),
    ("Premium", "0.00 USD/oz", "2"),
    ("Exchange rate", "3.6725", "3.68"),
    ("Other charges", "AED 0.00", "50"),
    ("VAT rate", "0%", "5"),
    ("Sum of the lines", "AED 469,932.99", "1,003,275.00"),
  ] {
    choose(tab, line)
    offered = tab.texts(css(".shortcuts button")).filter(it => it.ends_with("as ours"))
    expect offered.all(it => it == "{ours} as ours")
    answer(tab, theirs)
  }

  badges = tab.texts(css(".answers .badge"))
  expect badges.count(it => it == "differs") >= 9 and not badges.has("agrees")
}

// The bangles are priced on their gross weight, so the purity doesn't come into the total.
test "a line that differs but costs nothing isn't given as a cause of the gap" {
  tab = open_tab("/")
  tab.click("Examples")
  tab.click("A tray of bangles")
  volunteer(tab, "Purity", "916.7")
  volunteer(tab, "Other charges", "150")
  expect tab.has_text(css(".conclusion"), "The gap comes from the other charges.")
  tab.type("Their total", "97,136.48")
  volunteer(tab, "Purity", "916.7")
  expect tab.has_text(css(".conclusion"), "The totals agree, but the figures differ in the purity.")
}

test "the lines that the gap is put down to are those whose steps are worth something" {
  set_time_limit(120s)
  (is_gross, has_vat) = (each(false, true), each(false, true))
  totals = if is_gross { ["472,294.47", "495,909.19"] } else { ["471,822.17", "495,413.28"] }
  tab = open_kilobar(totals[if has_vat { 1 } else { 0 }])
  tab.click("How we work it out")
  if is_gross { tab.type("We put the price on", "the gross weight") }
  volunteer(tab, "Purity", "999")
  if has_vat { volunteer(tab, "VAT rate", "5") }
  expect verdict(tab) == confirmed
  causes = tab.texts(css(".conclusion"))[0].cut_text("The gap comes from").1 else ""
  steps = tab.texts(css(".bridge .title"))[1..]
  for i, amount in tab.texts(css(".bridge .amount[data-kind=seen]")) {
    line = steps[i].strip_prefix("A different ") else panic("each is a plain figure")
    expect causes.contains(line) == (amount != "0.00")
  }
}

test "with no weight priced, the gross weight, the purity and the ounces show what was priced" {
  tab = open_answered(
    kilobar(),
    "472,294.47",
    [(:ounces, "32.151"), (:sum, "472,294.47")],
    missing: [:priced_weight],
  )
  expect verdict(tab) == confirmed
  expect steps(tab)
    == ["Gross weight priced as pure", "On paper", "+2,361.48", "Unexplained remainder", "0.00"]
  expect tab.count(css(".answers li")) == 4
    and not tab.has_text(css(".letter"), "the weight priced")
}

test "with no gross weight either, it stays a possibility, and the query asks for that" {
  tab = open_answered(
    kilobar(),
    "472,294.47",
    [(:ounces, "32.151"), (:sum, "472,294.47")],
    missing: [:weight(0), :priced_weight],
  )
  expect verdict(tab) == "1 possibility, not yet confirmed"
  expect steps(tab)[..2] == ["Gross weight priced as pure", "Possible"]
  expect tab.has_text(css(".letter"), "let us know the gross weight in your calculation?")
}

test "rounded ounces are confirmed with no weight priced" {
  tab = open_answered(
    kilobar(),
    "472,254.12",
    [(:purity(0), "999.9"), (:ounces, "32.148"), (:sum, "472,254.12")],
    missing: [:priced_weight],
  )
  expect verdict(tab) == confirmed
  expect steps(tab) == [
    "A different purity", "On paper", "+2,314.25", "Ounces rounded", "On paper", "+6.88",
    "Unexplained remainder", "0.00",
  ]
}
