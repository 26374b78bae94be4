// Weights that are given in another unit than ours, on the page.
import random
import test_tabs { BrowserTab, css }
import ./clerk {
  answer, answer_all, answer_from, as_we_print, choose, expect_confirmed, explanations, not_listed,
  open_answered, open_kilobar, open_parcel, our_total, query, show_dropped, steps, volunteer,
}
import ./rules/drawn/books { one_of }
import ./rules/paperwork { Line }
import ./rules/parcels { kilobar, lot, parcel, three_lots }
import ./rules/weights { Unit }
import ./rules/worksheet { Conversion, Lots, Worksheet }

with test_tabs

// The unit that's offered

fn expect_offered(tab: BrowserTab, unit: Unit) {
  if tab.count(css(".question select")) == 1 { expect tab.value("Their unit") == unit.name }
}

test "a weight is asked for in our unit, until their paperwork has used another" {
  tab = open_parcel(parcel([lot(1, 995, unit: :kilogram)]), "472,294.47")
  expect tab.value("Their unit") == "kilogram"
  answer(tab, "1000 g")
  choose(tab, "Gross weight")
  expect tab.value("Their unit") == "gram"
}

test "the unit stays at tolas after a lot that they don't list" {
  ours = parcel([lot(50, 999, unit: :tola), lot(20, 916, unit: :tola), lot(10, 875, unit: :tola)])
  tab = open_parcel(ours, "323,613.63")
  expect our_total(tab) == "AED 424,283.93"
  answer_from(tab, ours, line => {
    if line.is_weight() { expect tab.value("Their unit") == "tola" }

    // No figure has its unit, so she never touches that.
    match line {
      :weight(0) => "50.00"
      :weight(1) | :purity(1) => not_listed
      :weight(2) => "10.00"
      :priced_weight => "58.70"
      :ounces => "22.0125"
      :charges => "250"
      else => as_we_print(ours, line)
    }
  })

  expect_confirmed(tab, [("Lot 2 left out", "−100,920.30"), ("Different charges", "+250.00")])
}

// The model is just the weights that she has typed and not taken back, in order.
test "whatever she answers, the unit offered is that of the last weight she gave, or ours" {
  set_time_limit(240s)
  var rng = random.new(u64(each(0..16))), given = List<(Text, Unit)>()
  ours = one_of(edit rng, Unit.all)
  tab = open_parcel(parcel([lot(50, 999), lot(20, 916)]), "1")
  tab.type("Weighed in", ours.plural)
  lines: List<Text> = ["Gross weight of lot 1", "Gross weight of lot 2", "Weight priced"]
  for _ in 0..6 {
    line = one_of(edit rng, lines)
    take_back = "Take back the {line.lower_ascii()}"
    if tab.is_visible(take_back) {
      tab.click(take_back)
      given.retain(it => it.0 != line)
    } else {
      choose(tab, line)
      expect_offered(tab, given.last()?.1 else ours)
      unit = one_of(edit rng, Unit.all)
      tab.type("Their unit", unit.plural)
      match rng.below(4) {
        0 => tab.click("It isn't there")
        1 if line != "Weight priced" => tab.click("They don't list this lot")
        else => {
          answer(tab, "10")
          given.push((line, unit))
        }
      }
    }

    expect_offered(tab, given.last()?.1 else ours)
  }
}

// Grams and kilograms

// A parcel that's priced on its pure weight after rounding.
fn rounding(lots: Lots) -> Worksheet { Worksheet { ..parcel(lots), basis: :pure_rounded } }

// The gross weight, the weight priced and the ounces of an invoice for one lot.
fn weights(gross: Str, priced: Str, ounces: Str) -> List<(Line, Str)> {
  [(:weight(0), gross), (:priced_weight, priced), (:ounces, ounces)]
}

test "a weight may be given in another unit than ours" {
  tab = open_kilobar("493,429.64")
  volunteer(tab, "Gross weight", "1.000 kg")
  expect tab.texts(css(".answers b, .answers .badge")) == ["1.000 kg", "agrees"]
}

test "our kilograms are no step when they give them in grams" {
  ours = parcel([lot(2.488, 916, unit: :kilogram)])
  tab = open_answered(ours, "1,076,363.81", weights("2,488.00 g", "2,279.01 g", "73.272"))
  expect our_total(tab) == "AED 1,076,362.87"
  expect_confirmed(tab, [("Weight priced taken as printed", "+0.94")])
}

test "a pure weight that they round in kilograms is a step in the weight priced" {
  ours = rounding([lot(1250, 995)])
  tab = open_answered(ours, "587,534.32", weights("1.250 kg", "1.244 kg", "39.996"))
  expect our_total(tab) == "AED 587,416.24"
  expect_confirmed(tab, [("Weight priced taken as printed", "+118.08")])
}

test "a gross weight that differs is one step, of the same amount in kilograms as in grams" {
  (gross, priced) = each(("1.24557 kg", "1.14094 kg"), ("1,245.57 g", "1,140.94 g"))
  tab = open_answered(rounding([lot(1243.57, 916)]), "538,859.65", weights(gross, priced, "36.682"))
  expect our_total(tab) == "AED 537,995.35"
  expect_confirmed(tab, [("A different gross weight", "+864.30")])
  expect query(tab).contains("weight ({gross}, where we use 1,243.57 g): AED +864.30")
}

// Troy ounces and tolas against other units

test "a weight that's converted, rounded and then priced is called a different weight" {
  tab = open_answered(kilobar(), "469,936.70", weights("32.151 oz t", "31.990 oz t", "31.990"))
  expect_confirmed(tab, [("A different gross weight", "+3.71")])
}

test "a gross weight in troy ounces has its pure weight rounded in our grams" {
  ours = rounding([lot(1243.57, 916)])
  tab = open_answered(ours, "538,917.34", weights("40.050 oz t", "36.686 oz t", "36.686"))
  expect_confirmed(tab, [
    ("A different gross weight", "+920.97"),
    ("Ounces taken as printed", "+1.02"),
  ])
  expect query(tab).contains("weight (40.05 oz t, where we use 1,243.57 g): AED +920.97")
}

test "a gap from their rounded ounces isn't put down to a gross weight that's all but ours" {
  ours = rounding([lot(1243.57, 916)])
  tab = open_answered(ours, "537,947.80", weights("39.982 oz t", "36.62 oz t", "36.62"))
  expect_confirmed(tab, [("Ounces taken as printed", "−47.55")])
}

test "one lot's weight in troy ounces is rounded in our grams, beside a lot that agrees" {
  tab = open_answered(rounding([lot(1250.43, 916), lot(830.21, 875)]), "884,925.60", [
    (:weight(0), "40.202 oz t"), (:weight(1), "26.760 oz t"), (:priced_weight, "60.240 oz t"),
    (:ounces, "60.240"),
  ])
  expect our_total(tab) == "AED 884,050.23"
  expect_confirmed(tab, [
    ("A different gross weight in lot 2", "+878.47"),
    ("Ounces taken as printed", "−3.10"),
  ])
}

test "a gross weight in troy ounces is rounded in our kilograms, and they do use more places" {
  ours = rounding([lot(1.244, 916, unit: :kilogram)])
  tab = open_answered(ours, "538,917.34", weights("40.050 oz t", "36.686 oz t", "36.686"))
  expect our_total(tab) == "AED 538,415.69"
  expect_confirmed(tab, [
    ("A different gross weight", "+472.30"),
    ("Pure weight to more places", "+26.41"),
    ("Ounces taken as printed", "+2.94"),
  ])
}

test "a pure weight that they round in tolas is a step after the gross weight's" {
  ours = rounding([lot(1243.57, 916)])
  tab = open_answered(ours, "539,912.59", weights("107.00 tola", "98.01 tola", "36.754"))
  expect_confirmed(tab, [
    ("A different gross weight", "+1,926.96"),
    ("Weight priced taken as printed", "−9.72"),
  ])
}

test "our own number in tolas has its pure weight rounded in tolas" {
  ours = rounding([lot(107, 916)])
  tab = open_answered(ours, "539,912.59", weights("107.00 tola", "98.01 tola", "36.754"))
  expect our_total(tab) == "AED 46,289.58"
  expect_confirmed(tab, [("Weight taken as tolas", "+493,623.01")])
}

test "a gross weight in grams, where we weigh in tolas, is one step" {
  ours = rounding([lot(53.37, 916, unit: :tola)])
  tab = open_answered(ours, "269,566.79", [(:weight(0), "623.10 g")])
  expect our_total(tab) == "AED 269,322.79"
  expect_confirmed(tab, [("A different gross weight", "+244.00")])
  expect query(tab).contains("weight (623.10 g, where we use 53.37 tola): AED +244.00")
}

test "gold that's priced by the gram has their tolas rounded in our grams" {
  ours = Worksheet { ..rounding([lot(186.42, 916)]), terms: :grams_in_dirhams, price: 478.25 }
  tab = open_answered(ours, "81,999.75", [
    (:weight(0), "16.05 tola"), (:priced_weight, "14.70 tola"),
  ])
  expect our_total(tab) == "AED 81,665.97"
  expect_confirmed(tab, [
    ("A different gross weight", "+344.34"),
    ("Weight priced taken as printed", "−10.56"),
  ])
}

test "each lot's gross weight is quoted in the unit that they give it in" {
  tab = open_answered(rounding(three_lots().lots), "1,031,410.83", [
    (:weight(0), "1,250.43 g"), (:weight(1), "0.83221 kg"), (:weight(2), "13.300 oz t"),
  ])
  expect our_total(tab) == "AED 1,030,282.04"
  expect_confirmed(tab, [
    ("A different gross weight in lot 2", "+826.52"),
    ("A different gross weight in lot 3", "+302.27"),
  ])
  expect query(tab).contains("lot 2 (0.83221 kg, where we use 830.21 g): AED +826.52")
  expect query(tab).contains("lot 3 (13.30 oz t, where we use 412.83 g): AED +302.27")
}

// Their 8.617 tolas are rounded to 0.012 g, and ours to 0.01 g.
test "a supplier who rounds more roughly than we do isn't told that they use more places" {
  ours = rounding([lot(100, 995)])
  tab = open_answered(ours, "47,468.90", weights("8.66 tola", "8.617 tola", "3.2314"))
  expect_confirmed(tab, [
    ("A different gross weight", "+472.29"),
    ("A different weight priced", "+3.31"),
  ])
}

// A weight priced in troy ounces

test "a weight priced in their shortened ounces doesn't drop the shortened ounce" {
  tab = open_kilobar("469,985.53")
  volunteer(tab, "Weight priced", "31.9936 oz t")
  expect steps(tab)[..3] == ["A shortened troy ounce", "Possible", "+52.54"]
  tab.click("Take back the weight priced")
  answer_all(tab, kilobar(), [(:priced_weight, "31.9936 oz t"), (:ounces, "31.9936")])
  expect_confirmed(tab, [("A shortened troy ounce", "+52.54")])
  show_dropped(tab)
  expect not tab.has_text(css(".listing"), "A shortened troy ounce")
}

const at_31_1 = Worksheet { ..kilobar(), conversion: :at_31_1 }

test "a weight priced in troy ounces agrees with ours if we shorten the ounce too" {
  tab = open_parcel(at_31_1, "470,235.53")
  expect our_total(tab) == "AED 469,985.53"
  volunteer(tab, "Weight priced", "31.9936 oz t")
  expect tab.texts(css(".answers .badge")) == ["agrees"]
  answer_all(tab, at_31_1, [(:ounces, "31.9936"), (:charges, "250")])
  expect_confirmed(tab, [("Different charges", "+250.00")])
}

test "beside a weight priced that differs, the query gives the ounces that we use" {
  tab = open_answered(at_31_1, "471,549.00", [(:priced_weight, "32.100 oz t"), (:ounces, "32.100")])
  expect query(tab)
    .contains("A different weight priced (32.10 oz t, where we use 31.994 oz t): AED +1,563.47")
}

// Every weight in troy ounces

// This lot has 58.2576524 ounces of gold.
fn in_troy(conversion: Conversion) -> Worksheet {
  Worksheet { ..parcel([lot(63.851, 912.4, unit: :troy_ounce)]), conversion }
}

test "ounces that they round, where nothing is converted, are taken as printed" {
  ours = in_troy(:exact)
  tab = open_answered(ours, "855,810.02", [(:priced_weight, "58.258 oz t"), (:ounces, "58.258")])
  expect our_total(tab) == "AED 855,804.91"
  expect_confirmed(tab, [("Ounces taken as printed", "+5.11")])
}

test "ounces that they don't round aren't put down to the ordinary ounce" {
  tab = open_parcel(in_troy(:three_places), "855,804.91")
  expect our_total(tab) == "AED 855,810.02"
  expect steps(tab)[..3] == ["Ounces to more places", "Possible", "−5.11"]
  expect not explanations(tab).any(it => it.contains("rdinary"))
  answer_all(tab, in_troy(:three_places), weights("63.851 oz t", "58.2577 oz t", "58.2577"))
  expect explanations(tab) == ["Ounces to more places unrounded ounces"]
  expect steps(tab)
    == ["Ounces to more places", "Possible", "−5.11", "Unexplained remainder", "0.00"]
  expect query(tab).contains(
    "Possibly ounces to more places (unrounded ounces, where we use ounces to 3 places): AED −5.11"
  )
  show_dropped(tab)
  expect not explanations(tab).any(it => it.contains("rdinary"))
}

test "no explanation with their gross weight in troy ounces speaks of ordinary ounces" {
  ours = Worksheet { ..parcel([lot(1243.57, 916)]), conversion: :three_places }
  tab = open_answered(ours, "538,914.40", weights("40.050 oz t", "36.6858 oz t", "36.6858"))
  expect our_total(tab) == "AED 537,991.87"
  expect_confirmed(tab, [
    ("A different gross weight", "+925.47"),
    ("A different number of ounces", "−2.94"),
  ])
  expect explanations(tab)[1..]
    == ["A different gross weight 40.05 oz t Ounces to more places unrounded ounces"]
  show_dropped(tab)
  expect not explanations(tab).any(it => it.contains("40.05") and it.contains("rdinary"))
}

test "our shortened ounce isn't given as the cause of their rounding, if nothing is converted" {
  ours = in_troy(:at_31_1)
  tab = open_answered(ours, "855,839.40", weights("63.851 oz t", "58.2577 oz t", "58.26"))
  expect_confirmed(tab, [("Ounces rounded", "+34.49")])
  expect query(tab)
    .contains("• Ounces rounded (ounces to 2 places, where we use unrounded ounces): AED +34.49")
}
