// Coincidences that could pass a guess off as a fact. Most were turned up by drawn suppliers.
import ./confirmation { explains, is_shown }
import ./mix_ups { MixUp, applied }
import ./parcels { invoice, kilobar, reads }
import ./worksheet { Price, Purity, Sum }

fn in_dollars(grams: Weight, purity: Purity, price: Price) -> Worksheet {
  Worksheet { terms: :ounces_in_dollars, lots: [parcels.lot(grams, purity)], price }
}

// Expects the changes to fit all that's known, and the last of them to be only a possibility.
fn expect_a_guess(
  ours: Worksheet,
  total: Sum,
  readings: List<Reading>,
  changes: [Change],
  missing: List<Line> = [],
) {
  inquiry = Inquiry { ours, their_total: total, readings, missing: missing + [:sum] }
  mix_ups = changes.map(change => MixUp { change, cause: :oddity })
  expect explains(inquiry, applied(ours, mix_ups))
  expect not is_shown(inquiry, mix_ups, mix_ups[mix_ups.size - 1])
}

fn with_no_extras(lines: [Str]) -> List<Reading> {
  invoice(lines) + [reads(:premium, "0"), reads(:charges, "0"), reads(:vat, "0")]
}

// Every line of an invoice for one lot, with its weights in `unit`, and no sum.
fn weighed_in(unit: Unit, lines: [Str]) -> List<Reading> {
  with_no_extras(lines).map(it => if it.line.is_weight() { Reading { ..it, unit } } else { it })
}

fn rounding(grams: Weight, purity: Purity) -> Worksheet {
  Worksheet { ..in_dollars(grams, purity, 4000), basis: :pure_rounded }
}

// The step for the gross weight on the first of the lines.
fn their_weight(ours: Worksheet, readings: List<Reading>) -> Change {
  step_to(readings[0], Inquiry { ours, their_total: 1 }) else panic("that isn't exactly ours")
}

// A step in a given figure

// Both weights have 192.13 g of gold, which is 6.17712 ounces at the full troy ounce.
test "a weight in troy ounces may differ from ours only by our shortened ounce" {
  ours = Worksheet { ..rounding(333.61, 575.9), conversion: :at_31_1 }
  readings = weighed_in(:troy_ounce, ["10.726", "575.9", "6.177", "6.1771", "4000"])
  expect_a_guess(ours, 24_708.49, readings, [their_weight(ours, readings)])
}

// 226.109 ounces are 7,032.776 g.
test "a transposed weight may be the troy ounces that they print" {
  readings = weighed_in(:troy_ounce, ["226.109", "995", "224.978", "224.978", "4000"])
  transposed = Change.weight(0, Gross(7032.77, :gram))
  expect_a_guess(rounding(7023.77, 995), 899_912, readings, [
    :conversion(:three_places),
    transposed,
  ])
}

// Rounded lot by lot in troy ounces, the weights that they print have 1.24 and 0.60 of gold.
test "a transposed weight may be the lots as printed, rounded in their own unit" {
  lots = [parcels.lot(41.49, 916), parcels.lot(14.38, 916)]
  ours = Worksheet { ..rounding(1, 916), lots, conversion: :three_places }
  second: List<Reading> = [reads(:weight(1), "0.66", unit: :troy_ounce), reads(:purity(1), "916")]
  readings = second + weighed_in(:troy_ounce, ["1.35", "916", "1.84", "1.84", "4000"])
  transposed = Change.weight(0, Gross(41.94, :gram))
  expect_a_guess(ours, 7360, readings, [their_weight(ours, second), transposed])
}

// A step in the weight priced

test "the pure weight is shown by its own lines, whether or not they rounded it" {
  pure = MixUp { change: :basis(:pure), cause: :trade_practice }
  ours = Worksheet { ..in_dollars(1000.97, 916, 4000), basis: :gross }
  readings = invoice(["1000.97", "916", "916.89"])
  expect is_shown(Inquiry { ours, their_total: 1, readings }, [pure], pure)
}

test "the gross weight may be the pure weight of finer gold" {
  readings: List<Reading> = [reads(:weight(0), "9.63"), reads(:priced_weight, "9.63")]
  expect_a_guess(in_dollars(9.63, 995, 4000), 1238.45, readings, [:basis(:gross)])
}

// At 999.9, the gold in 1.586 kg is still 1.586 kg to the gram.
test "the gross weight may be the rounded pure weight of finer gold" {
  ours = Worksheet { ..in_dollars(1, 916, 4000), lots: [parcels.lot(1.586, 916, unit: :kilogram)] }
  readings: List<Reading> = [reads(:weight(0), "1,586"), reads(:priced_weight, "1,586.00")]
  expect_a_guess(ours, 203_964.34, readings, [:basis(:gross)])
}

// Each lot has 3.9996 kg of gold, which is 4.000 kg to the gram.
test "the gross weight may be the pure weights, each rounded in kilograms" {
  ours = Worksheet { ..in_dollars(1, 999.9, 4000), lots: List.filled(3, parcels.lot(4000, 999.9)) }
  inquiry = Inquiry { ours, their_total: 1 }
  readings = inquiry.lot_lines().map(line => inquiry.expected(ours, line))
    + [reads(:priced_weight, "12.000", unit: :kilogram)]
  expect_a_guess(ours, 1_543_235.84, readings, [:basis(:gross)])
}

test "the gross weight may be the pure weight, rounded to the places that they print" {
  ours = Worksheet { ..rounding(50, 999.9), terms: :grams_in_dirhams, price: 500 }
  readings = weighed_in(:troy_ounce, ["1.608", "999.9", "1.608"]) + [reads(:price, "500")]
  expect_a_guess(ours, 25_007.20, readings, [their_weight(ours, readings), :basis(:gross)])
}

test "purity applied twice may be rounded ounces" {
  ours = Worksheet { ..in_dollars(69.53, 999.9, 3398.21), basis: :gross }
  readings = with_no_extras(["69.53", "999.9", "69.52", "2.235", "3398.21"])
  expect_a_guess(ours, 7594.99, readings, [:basis(:purity_twice)])
}

// 433.32 g are 13.9316 ounces, so printing 13.93 takes off as much as a purity of 999.9 does.
test "purity applied twice may be a gross weight that's converted, rounded and priced" {
  readings = weighed_in(:troy_ounce, ["13.93", "999.9", "13.929", "13.93", "4000"])
  changes: List<Change> = [:conversion(:two_places), :basis(:purity_twice)]
  expect_a_guess(rounding(433.32, 999.9), 55_720, readings, changes)
}

test "a rounded weight may be a shortened ounce" {
  readings = with_no_extras(["34.71", "995", "34.54", "1.11", "3965.88"])
  expect_a_guess(in_dollars(34.71, 995, 3965.88), 4404.10, readings, [:basis(:pure_rounded)])
}

test "a rounded weight may be ounces that were rounded to four places" {
  readings = with_no_extras(["1000.97", "916", "916.89", "29.4787", "4000"])
  expect_a_guess(in_dollars(1000.97, 916, 4000), 117_914.80, readings, [:basis(:pure_rounded)])
}

// The pure weight is 32.310 ounces to three places, and once it's rounded, 32.31 to two.
test "a weight in troy ounces that seems to have more places may be ounces that have fewer" {
  ours = Worksheet {
    ..in_dollars(1, 995, 4000),
    lots: [parcels.lot(1.01, 995, unit: :kilogram)],
    basis: :pure_rounded,
    conversion: :three_places,
  }

  readings = invoice(["1,010", "995"]) + [reads(:priced_weight, "32.3100", unit: :troy_ounce)]
  expect_a_guess(ours, 129_240, readings, [:basis(:pure)])
}

// At 31.1 g to the ounce, 50 tolas are 18.7521 ounces, and their 49.75 of gold are 18.65833.
test "more places in a weight that's taken as printed may be our own weight and their ounce" {
  ours = Worksheet { ..rounding(1, 995), lots: [parcels.lot(50, 995, unit: :tola)] }
  var readings = weighed_in(:troy_ounce, ["18.7521", "995", "18.6583", "18.6583", "4000"])
  missing: List<Line> = if each(false, true) { [:priced_weight] } else { [] }
  readings.retain(it => not missing.has(it.line))
  changes = [their_weight(ours, readings), :basis(:pure)]
  expect_a_guess(ours, 74_633.33, readings, changes, missing: missing)
}

// A step in the ounces

test "a method that nothing else comes near needs only the line above it" {
  ordinary = MixUp { change: :conversion(:ordinary_ounce), cause: :wrong_unit }
  readings: List<Reading> = [reads(:priced_weight, "995"), reads(:ounces, "35.098")]
  expect is_shown(Inquiry { ours: kilobar(), their_total: 1, readings }, [ordinary], ordinary)
}

test "ounces that aren't rounded may have been priced as printed" {
  ours = Worksheet { ..in_dollars(3110.36, 1000, 4000), conversion: :at_31_1 }
  readings = with_no_extras(["3110.36", "1000", "3110.36", "100.0004", "4000"])
  expect_a_guess(ours, 400_001.60, readings, [:conversion(:exact)])
}

test "a shortened ounce may be the places that a printed weight hides" {
  stated = Change.stated_weight(Mass { amount: 31.82, unit: :gram })
  readings = with_no_extras(["31.83", "999.9", "31.82", "1.0232", "3431.63"])
  expect_a_guess(in_dollars(31.83, 999.9, 3431.63), 3511.08, readings, [
    stated,
    :conversion(:at_31_1),
  ])
}

// 999.89 g at 31.1 g to the ounce has the same ounces as a whole kilogram at the full ounce.
test "with no weight priced, a shortened ounce may be the gross weight as it's printed" {
  short = MixUp { change: :conversion(:at_31_1), cause: :rounding }
  readings: List<Reading> = [
    reads(:weight(0), "999.89"), reads(:purity(0), "750"), reads(:ounces, "24.113"),
  ]
  var inquiry = Inquiry {
    ours: in_dollars(999.89, 750, 4000),
    their_total: 1,
    readings,
    missing: [:priced_weight],
  }

  expect is_shown(inquiry, [short], short)
  inquiry.readings[0] = reads(:weight(0), "1.000", unit: :kilogram)
  expect inquiry.agrees_throughout(applied(inquiry.ours, [short]))
    and not is_shown(inquiry, [short], short)
}

// Ten ordinary ounces print as 10.00 oz t in an office that takes the two to be the same.
test "the ordinary ounce isn't shown by weights that may really be in troy ounces" {
  ours = Worksheet { ..in_dollars(1, 999.9, 4000), lots: [parcels.lot(10, 999.9, unit: :tola)] }
  readings: List<Reading> = [
    reads(:weight(0), "10.00", unit: :troy_ounce),
    reads(:purity(0), "999.9"),
    reads(:priced_weight, "10.00", unit: :troy_ounce),
    reads(:ounces, "9.999"),
  ]
  weight = Change.weight(0, Gross(10, :ordinary_ounce))
  expect_a_guess(ours, 39_996, readings, [weight, :conversion(:ordinary_ounce)])
}

// What else could give their total

// Every line of an invoice for 916 gold at 472.08 dirhams a gram, but for the sum.
fn expect_rounding_a_guess(grams: Weight, pure: Str, our_price: Price, total: Sum) {
  ours = Worksheet { ..in_dollars(grams, 916, our_price), terms: :grams_in_dirhams }
  readings = with_no_extras(["{grams}", "916", pure]) + [reads(:price, "472.08")]
  expect_a_guess(ours, total, readings, [:basis(:pure_rounded)])
}

test "a rounded weight may be a total of 436,386.30 with its digits transposed" {
  expect_rounding_a_guess(1009.16, "924.39", 472.08, 436_386.03)
}

test "a rounded weight may be a total of 439,058.68 with its fils left off" {
  expect_rounding_a_guess(1015.34, "930.05", 472.08, 439_058)
}

test "a rounded weight may be a price that has fewer places than ours" {
  expect_rounding_a_guess(1001.52, "917.39", 472.0812, 433_082.57)
}
