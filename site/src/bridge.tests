// The bridge, on the page.
import test_tabs { css, open_tab }
import ./clerk {
  amounts, answer, confirmed, open_answered, open_kilobar, open_parcel, our_total, show_dropped,
  steps, verdict, volunteer,
}
import ./rules/parcels { kilobar, twice_rounded }
import ./rules/worksheet { Worksheet }

with test_tabs

test "the example's bridge goes from our total to theirs" {
  tab = open_tab("/")
  expect tab.texts(css(".bridge .title")) == [
    "Our total", "Digits transposed in the gross weight", "Gross weight priced as pure",
    "The day before's price", "Unexplained remainder", "Their total",
  ]
  expect amounts(tab) == ["−4,291.08", "+108,371.39", "+13,389.07", "+0.27", "+117,469.65"]
  expect tab.texts(css(".bridge .running")) == [
    "1,186,055.35", "1,181,764.27", "1,290,135.66", "1,303,524.73", "1,303,525.00", "1,303,525.00",
  ]
}

test "the bars are drawn to scale, and a fall is told from a rise" {
  tab = open_tab("/")
  styles = [2, 3, 4, 6].map(row => tab.attribute(css(".bridge tr:nth-child({row}) .bar"), "style"))
  expect styles.map(style => (style else "").replace(" ", "")) == [
    "left:0%;width:3.5%;", "left:0%;width:89%;", "left:89%;width:11%;", "left:3.5%;width:96.5%;",
  ]
  expect tab.count(css(".falls")) == 1 and tab.count(css("tr:nth-child(2) .falls")) == 1
}

test "a step is only possible until it has been seen on paper" {
  tab = open_tab("/")
  expect tab.texts(css(".bridge .badge")) == ["Possible", "Possible", "Possible"]
  answer(tab, "2,478.60")
  expect tab.texts(css(".bridge .badge")) == ["Possible", "Possible", "Possible"]
  answer(tab, "2,478.60")
  expect tab.texts(css(".bridge .badge")) == ["On paper", "On paper", "Possible"]
  expect tab.has_text(css(".caption"), "only a possibility")
  answer(tab, "4,458.10")
  expect tab.texts(css(".caption")) == ["Every step is shown on their paperwork."]
}

test "a picked explanation is bridged until their paperwork says more" {
  tab = open_kilobar("472,294.47")
  tab.click(css("tr:nth-child(2) .row-link"))
  expect tab.texts(css(".bridge .title"))[1] == "A price that we haven't seen"
  volunteer(tab, "Gold price", "4,000")
  expect tab.texts(css(".bridge .title"))[1] == "Gross weight priced as pure"
}

test "what no mix-up explains is left as a remainder" {
  tab = open_kilobar("493,529.64")
  volunteer(tab, "Gold price", "4,000")
  expect amounts(tab) == ["+23,596.65", "+23,596.65"]
  volunteer(tab, "VAT rate", "5")
  expect amounts(tab) == ["+23,496.65", "+100.00", "+23,596.65"]
  expect not tab.is_visible("small enough to be rounding")
  tab.type("Their total", "493,430")
  expect amounts(tab) == ["+23,496.65", "+0.36", "+23,497.01"]
  expect tab.is_visible("small enough to be rounding")
}

test "VAT on the charges alone is taken to be on the gold too, and leaves a remainder" {
  tab = open_answered(Worksheet { ..kilobar(), charges: 150 }, "470,090.49", [
    (:vat, "5"), (:priced_weight, "995.00 g"), (:ounces, "31.990"),
  ])
  expect our_total(tab) == "AED 470,082.99"
  expect verdict(tab) == "No combination explains the whole gap"
  expect steps(tab)
    == ["A different VAT rate", "On paper", "+23,504.15", "Unexplained remainder", "−23,496.65"]
}

test "ounces that were rounded twice aren't put down to a shortened ounce" {
  tab = open_parcel(twice_rounded().ours, "970,649.38")
  for (line, figure) in [
    ("Gross weight", "7,636.63"), ("Purity", "912.4"), ("Premium", "-4"),
    ("Weight priced", "6,967.66"), ("Ounces", "224.015"), ("Gold price", "4,335.85"),
    ("Other charges", "250"), ("VAT rate", "0"),
  ] {
    volunteer(tab, line, figure)
    expect not tab.has_text(css(".letter"), "• A shortened")
  }

  expect tab.texts(css(".bridge .title"))[1..4]
    == ["A different number of ounces", "A different gold price", "Different charges"]
  expect tab.texts(css(".bridge .badge")) == ["On paper", "On paper", "On paper"]
  expect amounts(tab) == ["−2.21", "+2,132.63", "+100.00", "0.00", "+2,230.42"]
  expect tab.has_text(css(".letter"), "(224.015 oz, where we use 224.016): USD −2.21")
  expect not tab.screen().contains("31.1035 g to the ounce, where")
}

test "a step that's still in doubt isn't put down to their paperwork, even beside a remainder" {
  tab = open_kilobar("472,394.47")
  volunteer(tab, "Gold price", "4,000")
  volunteer(tab, "Weight priced", "1,000")
  expect tab.texts(css(".bridge .badge")) == ["Possible"]
  expect tab.has_text(css(".caption"), "Not every step is confirmed")
  volunteer(tab, "Gross weight", "1,000")
  expect tab.texts(css(".bridge .badge")) == ["On paper"]
  expect tab.has_text(css(".caption"), "Their paperwork gives these steps")
}

test "fils that were left off are a possibility, until the sum shows them or drops them" {
  tab = open_answered(kilobar(), "469,932", [])
  expect verdict(tab) == "1 possibility, not yet confirmed"
  expect steps(tab)
    == ["The fils left off the total", "Possible", "−0.99", "Unexplained remainder", "0.00"]
  expect tab.has_text(css(".letter"), "• Possibly the fils left off the total (")

  volunteer(tab, "Sum of the lines", "469,932.99")
  expect verdict(tab) == confirmed
  expect steps(tab)[..3] == ["A total that isn't the sum of its lines", "On paper", "−0.99"]
  expect tab.has_text(css(".letter"), "the sum of its lines, possibly with its fils left off (")

  volunteer(tab, "Sum of the lines", "469,932")
  expect verdict(tab) == "No combination explains the whole gap"
  show_dropped(tab)
  expect tab.texts(css(".listing td"))[..2]
    == ["The fils left off the total AED 469,932.99", "Sum of the lines AED 469,932.00"]
}

test "in dollars, it's the cents that are left off" {
  tab = open_kilobar("127,959")
  tab.type("Priced in", "USD an ounce, paid in USD")
  expect steps(tab)[..3] == ["The cents left off the total", "Possible", "−0.97"]
  volunteer(tab, "Sum of the lines", "127,959.97")
  expect tab.texts(css(".bridge .guess")) == ["possibly with its cents left off"]
  expect not tab.screen().contains("fils")
}

test "fils that were left off are tried beside another difference" {
  tab = open_answered(kilobar(), "432,621", [
    (:purity(0), "916"), (:priced_weight, "916.00"), (:ounces, "29.450"),
  ])
  expect verdict(tab).ends_with("not yet confirmed")
  expect steps(tab) == [
    "A different purity",
    "On paper",
    "−37,311.26",
    "The fils left off the total",
    "Possible",
    "−0.73",
    "Unexplained remainder",
    "0.00",
  ]
}

test "a total that's short by more than its fils is unexplained" {
  tab = open_answered(kilobar(), "469,931", [])
  expect verdict(tab) == "No combination explains the whole gap"
  expect steps(tab) == ["Unexplained remainder", "−1.99"]
}

test "a total that's only rounded off stays in the remainder, and one that's further is a step" {
  (total, sum, slip, remainder) = each(
    ("470,183.00", "470,182.60", "", "+250.01"),
    ("470,183.00", "470,182.99", "", "+250.01"),
    ("470,182.00", "470,182.60", "−0.60", "+249.61"),
    ("470,184.00", "470,182.60", "+1.40", "+249.61"),
  )

  tab = open_answered(kilobar(), total, [(:sum, sum)])
  step: List<Text> = ["A total that isn't the sum of its lines", "On paper", slip]
  expect steps(tab) == (if slip == "" { [] } else { step }) + ["Unexplained remainder", remainder]
  expect tab.has_text(css(".letter"), "the sum of its lines") == (slip != "")
}
