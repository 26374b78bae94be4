// Weights that are given in another unit than ours, on the page.
import random
import test_tabs { BrowserTab, css }
import ./clerk {
  answer, answer_all, answer_as_printed, choose, open_kilobar, open_lots, steps, verdict,
}
import ./rules/books { one_of }
import ./rules/parcels { lot }
import ./rules/worksheet { Unit, Worksheet }

with test_tabs

fn expect_offered(tab: BrowserTab, unit: Unit) {
  if tab.count(css(".question select")) == 1 { expect tab.value("Their unit") == unit.name }
}

// The model is just the weights that she has typed and not taken back, in order.
test "whatever she answers, the unit offered is that of the last weight she gave, or ours" {
  set_time_limit(240s)
  var rng = random.new(u64(each(0..16))), given = List<(Text, Unit)>()
  ours = one_of(edit rng, Unit.all)
  tab = open_lots([("50", "999"), ("20", "916")], "1")
  tab.type("Weighed in", ours.plural)
  lines: List<Text> = ["Gross weight of lot 1", "Gross weight of lot 2", "Weight priced"]
  for _ in 0..6 {
    line = one_of(edit rng, lines)
    take_back = "Take back the {line.lower_ascii()}"
    if tab.is_visible(take_back) {
      tab.click(take_back)
      given.retain(it => it.0 != line)
    } else {
      choose(tab, line)
      expect_offered(tab, given.last()?.1 else ours)
      unit = one_of(edit rng, Unit.all)
      tab.type("Their unit", unit.plural)
      match rng.below(4) {
        0 => tab.click("It isn't there")
        1 if line != "Weight priced" => tab.click("They don't list this lot")
        else => {
          answer(tab, "10")
          given.push((line, unit))
        }
      }
    }

    expect_offered(tab, given.last()?.1 else ours)
  }
}

const confirmed = "Their paperwork confirms the explanation"

// Enters one lot, which is priced on its pure weight after rounding.
fn open_rounded(weight: Str, purity: Str, their_total: Str) -> BrowserTab {
  tab = open_kilobar(their_total)
  tab.type("Gross weight", weight)
  tab.type("Purity", purity)
  tab.click("How we work it out")
  tab.type("We put the price on", "the pure weight after rounding")
  tab
}

fn expect_one_step(tab: BrowserTab, title: Str, amount: Str) {
  expect verdict(tab) == confirmed
  expect steps(tab) == [title, "On paper", amount, "Unexplained remainder", "0.00"]
}

test "a pure weight that they round in kilograms is a step in the weight priced" {
  tab = open_rounded("1,250", "995", "587,534.32")
  expect tab.texts(css(".total dd")) == ["AED 587,416.24"]
  answer_all(
    tab,
    [(:weight(0), "1.250 kg"), (:priced_weight, "1.244 kg"), (:ounces, "39.996")],
    missing: [:sum],
  )
  expect_one_step(tab, "Weight priced taken as printed", "+118.08")
}

test "our kilograms are no step when they give them in grams" {
  tab = open_kilobar("1,076,363.81")
  tab.type("Gross weight", "2.488")
  tab.type("Weighed in", "kilograms")
  tab.type("Purity", "916")
  expect tab.texts(css(".total dd")) == ["AED 1,076,362.87"]
  answer_all(
    tab,
    [
      (:weight(0), "2,488.00 g"), (:purity(0), "916"), (:priced_weight, "2,279.01 g"),
      (:ounces, "73.272"),
    ],
    missing: [:sum],
  )
  expect_one_step(tab, "Weight priced taken as printed", "+0.94")
}

test "a gross weight that differs is one step, of the same amount in kilograms as in grams" {
  (gross, priced) = each(("1.24557 kg", "1.14094 kg"), ("1,245.57 g", "1,140.94 g"))
  tab = open_rounded("1,243.57", "916", "538,859.65")
  expect tab.texts(css(".total dd")) == ["AED 537,995.35"]
  answer_all(
    tab,
    [(:weight(0), gross), (:purity(0), "916"), (:priced_weight, priced), (:ounces, "36.682")],
    missing: [:sum],
  )
  expect_one_step(tab, "A different gross weight", "+864.30")
  expect tab.has_text(css(".letter"), "weight ({gross}, where we use 1,243.57 g): AED +864.30")
}

test "a weight priced in their shortened ounces doesn't drop the shortened ounce" {
  tab = open_kilobar("469,985.53")
  choose(tab, "Weight priced")
  answer_as_printed(tab, "31.9936 oz t")
  expect steps(tab)[..3] == ["A shortened troy ounce", "Possible", "+52.54"]
  tab.click("Take back the weight priced")
  answer_all(tab, [(:priced_weight, "31.9936 oz t"), (:ounces, "31.9936")], missing: [:sum])
  expect_one_step(tab, "A shortened troy ounce", "+52.54")
  tab.click(css("[role=tab][aria-selected=false]"))
  expect not tab.has_text(css(".listing"), "A shortened troy ounce")
}

fn open_at_31_1(their_total: Str) -> BrowserTab {
  tab = open_kilobar(their_total)
  tab.click("How we work it out")
  tab.type("We convert with", "31.1 g to the ounce")
  tab
}

test "a weight priced in troy ounces agrees with ours if we shorten the ounce too" {
  tab = open_at_31_1("470,235.53")
  expect tab.texts(css(".total dd")) == ["AED 469,985.53"]
  choose(tab, "Weight priced")
  answer_as_printed(tab, "31.9936 oz t")
  expect tab.texts(css(".answers .badge")) == ["agrees"]
  answer_all(tab, [(:ounces, "31.9936"), (:charges, "250")], missing: [:sum])
  expect_one_step(tab, "Different charges", "+250.00")
}

test "beside a weight priced that differs, the query gives the ounces that we use" {
  tab = open_at_31_1("471,549.00")
  answer_all(tab, [(:priced_weight, "32.100 oz t"), (:ounces, "32.100")], missing: [:sum])
  expect tab.has_text(
    css(".letter"),
    "A different weight priced (32.10 oz t, where we use 31.994 oz t): AED +1,563.47",
  )
}

test "a weight that's converted, rounded and then priced is called a different weight" {
  tab = open_kilobar("469,936.70")
  answer_all(tab, [(:weight(0), "32.151 oz t"), (:priced_weight, "31.990 oz t")], missing: [:sum])
  expect_one_step(tab, "A different gross weight", "+3.71")
}

// Answers from an invoice for one lot of 916 gold, which has no sum.
fn answer_916(tab: BrowserTab, gross: Str, priced: Str, ounces: Str) {
  answer_all(
    tab,
    [(:weight(0), gross), (:purity(0), "916"), (:priced_weight, priced), (:ounces, ounces)],
    missing: [:sum],
  )
}

fn expect_confirmed(tab: BrowserTab, expected: [(Str, Str)]) {
  expect verdict(tab) == confirmed
  var rows = List<Text>()
  for (title, amount) in expected { rows += [title, "On paper", amount] }
  expect steps(tab) == rows + ["Unexplained remainder", "0.00"]
}

test "a gross weight in troy ounces has its pure weight rounded in our grams" {
  tab = open_rounded("1,243.57", "916", "538,917.34")
  answer_916(tab, "40.050 oz t", "36.686 oz t", "36.686")
  expect_confirmed(tab, [
    ("A different gross weight", "+920.97"),
    ("Ounces taken as printed", "+1.02"),
  ])
  expect tab.has_text(css(".letter"), "weight (40.05 oz t, where we use 1,243.57 g): AED +920.97")
}

test "a gap from their rounded ounces isn't put down to a gross weight that's all but ours" {
  tab = open_rounded("1,243.57", "916", "537,947.80")
  answer_916(tab, "39.982 oz t", "36.62 oz t", "36.62")
  expect_one_step(tab, "Ounces taken as printed", "−47.55")
}

test "one lot's weight in troy ounces is rounded in our grams, beside a lot that agrees" {
  tab = open_lots([("1,250.43", "916"), ("830.21", "875")], "884,925.60")
  tab.click("How we work it out")
  tab.type("We put the price on", "the pure weight after rounding")
  expect tab.texts(css(".total dd")) == ["AED 884,050.23"]
  answer_all(
    tab,
    [
      (:weight(0), "40.202 oz t"), (:weight(1), "26.760 oz t"), (:purity(0), "916"),
      (:purity(1), "875"), (:priced_weight, "60.240 oz t"), (:ounces, "60.240"),
    ],
    missing: [:sum],
    ours: Worksheet { ..parcels.kilobar(), lots: [lot(1250.43, 916), lot(830.21, 875)] },
  )
  expect_confirmed(tab, [
    ("A different gross weight in lot 2", "+878.47"),
    ("Ounces taken as printed", "−3.10"),
  ])
}

test "a gross weight in troy ounces is rounded in our kilograms, and they do use more places" {
  tab = open_rounded("1.244", "916", "538,917.34")
  tab.type("Weighed in", "kilograms")
  expect tab.texts(css(".total dd")) == ["AED 538,415.69"]
  answer_916(tab, "40.050 oz t", "36.686 oz t", "36.686")
  expect_confirmed(tab, [
    ("A different gross weight", "+472.30"),
    ("Pure weight to more places", "+26.41"),
    ("Ounces taken as printed", "+2.94"),
  ])
}

test "a pure weight that they round in tolas is a step after the gross weight's" {
  tab = open_rounded("1,243.57", "916", "539,912.59")
  answer_916(tab, "107.00 tola", "98.01 tola", "36.754")
  expect_confirmed(tab, [
    ("A different gross weight", "+1,926.96"),
    ("Weight priced taken as printed", "−9.72"),
  ])
}

test "our own number in tolas has its pure weight rounded in tolas" {
  tab = open_rounded("107.00", "916", "539,912.59")
  expect tab.texts(css(".total dd")) == ["AED 46,289.58"]
  answer_916(tab, "107.00 tola", "98.01 tola", "36.754")
  expect_one_step(tab, "Weight taken as tolas", "+493,623.01")
}

// Their 8.617 tolas are rounded to 0.012 g, and ours to 0.01 g.
test "a supplier who rounds more roughly than we do isn't told that they use more places" {
  tab = open_rounded("100", "995", "47,468.90")
  answer_all(
    tab,
    [(:weight(0), "8.66 tola"), (:priced_weight, "8.617 tola"), (:ounces, "3.2314")],
    missing: [:sum],
  )
  expect_confirmed(tab, [
    ("A different gross weight", "+472.29"),
    ("A different weight priced", "+3.31"),
  ])
}

// Enters one lot in troy ounces, which comes to 58.2576524 ounces of gold.
fn open_in_troy(conversion: Str, their_total: Str) -> BrowserTab {
  tab = open_kilobar(their_total)
  tab.type("Gross weight", "63.851")
  tab.type("Weighed in", "troy ounces")
  tab.type("Purity", "912.4")
  tab.click("How we work it out")
  tab.type("We convert with", conversion)
  tab
}

fn answer_in_troy(tab: BrowserTab, ounces: Str) {
  answer_all(
    tab,
    [
      (:weight(0), "63.851 oz t"),
      (:purity(0), "912.4"),
      (:priced_weight, "58.2577 oz t"),
      (:ounces, ounces),
    ],
    missing: [:sum],
  )
}

fn explanations(tab: BrowserTab) -> List<Text> { tab.texts(css(".mix-ups")) }

test "ounces that they don't round aren't put down to the ordinary ounce" {
  tab = open_in_troy("ounces to 3 places", "855,804.91")
  expect tab.texts(css(".total dd")) == ["AED 855,810.02"]
  expect steps(tab)[..3] == ["Ounces to more places", "Possible", "−5.11"]
  expect not explanations(tab).any(it => it.contains("rdinary"))
  answer_in_troy(tab, "58.2577")
  expect explanations(tab) == ["Ounces to more places unrounded ounces"]
  expect steps(tab)
    == ["Ounces to more places", "Possible", "−5.11", "Unexplained remainder", "0.00"]
  expect tab.has_text(
    css(".letter"),
    "Possibly ounces to more places (unrounded ounces, where we use ounces to 3 places): AED −5.11",
  )
  tab.click(css("[role=tab][aria-selected=false]"))
  expect not explanations(tab).any(it => it.contains("rdinary"))
}

test "no explanation with their gross weight in troy ounces speaks of ordinary ounces" {
  tab = open_kilobar("538,914.40")
  tab.type("Gross weight", "1,243.57")
  tab.type("Purity", "916")
  tab.click("How we work it out")
  tab.type("We convert with", "ounces to 3 places")
  expect tab.texts(css(".total dd")) == ["AED 537,991.87"]
  answer_916(tab, "40.050 oz t", "36.6858 oz t", "36.6858")
  expect_confirmed(tab, [
    ("A different gross weight", "+925.47"),
    ("A different number of ounces", "−2.94"),
  ])
  expect explanations(tab)[1..]
    == ["A different gross weight 40.05 oz t Ounces to more places unrounded ounces"]
  tab.click(css("[role=tab][aria-selected=false]"))
  expect not explanations(tab).any(it => it.contains("40.05") and it.contains("rdinary"))
}

test "our shortened ounce isn't given as the cause of their rounding, if nothing is converted" {
  tab = open_in_troy("31.1 g to the ounce", "855,839.40")
  answer_in_troy(tab, "58.26")
  expect_one_step(tab, "Ounces rounded", "+34.49")
  expect tab.has_text(
    css(".letter"),
    "• Ounces rounded (ounces to 2 places, where we use unrounded ounces): AED +34.49",
  )
}
