import ./findings
import ./mix_ups { Cause, Change, remainder_after }
import ./parcels { billed, changes, invoice, lot, odd_parcel, reads }
import ./weights { Gross }

// Each step of the trail, with its cause.
fn trail(inquiry: Inquiry) -> List<(Change, Cause)> {
  differences(inquiry).map(mix_up => (mix_up.change, mix_up.cause))
}

test "ounces that several methods would print are given as they stand" {
  inquiry = parcels.twice_rounded()
  expect changes(differences(inquiry)) == [:stated_ounces(224.015), :price(4335.85), :charges(250)]
  expect remainder_after(inquiry, differences(inquiry)) == 0
  expect is_confirmed(inquiry, differences(inquiry))
}

// 35.098 ounces at 4,010 dollars come to AED 516,878.59.
test "a method that the line singles out is named, and then its rounding" {
  readings = invoice(["1000", "995", "995", "35.098", "4010", "0", "3.6725", "0", "0"])
  inquiry = Inquiry { ..billed(516_878.59, readings: readings), missing: [:sum] }
  expect trail(inquiry) == [
    (:conversion(:ordinary_ounce), :wrong_unit),
    (:stated_ounces(35.098), :as_printed),
    (:price(4010), :on_paper),
  ]
  expect is_confirmed(inquiry, differences(inquiry))
}

test "a figure isn't taken as printed unless that gives their total" {
  readings = invoice(["1000", "995", "995", "35.098", "4010", "0", "3.6725", "0", "0"])
  expect trail(billed(516_900, readings: readings))
    == [(:conversion(:ordinary_ounce), :wrong_unit), (:price(4010), :on_paper)]
}

test "a rough weight is given as it's printed, and not as a guess that rounds to it" {
  readings: List<Reading> = [reads(:weight(0), "1.243", unit: :kilogram)]
  expect trail(Inquiry { ours: odd_parcel(), their_total: 1, readings })
    == [(:weight(0, Gross(1243, :gram)), :on_paper)]
}

test "if the printed ounces give their total, the weight above them isn't taken as printed too" {
  readings = invoice(["10", "999.9", "10.00", "0.321", "4000", "0", "3.6725", "0", "0", "4,715.49"])
  ours = Worksheet { ..parcels.kilobar(), lots: [lot(10, 999.9)] }
  expect trail(Inquiry { ours, their_total: 4715.49, readings })
    == [(:stated_ounces(0.321), :as_printed)]
}

test "with no weight priced, the ounces can single out the weight, and the ounce with it" {
  gross = (Change.basis(:gross), Cause.trade_practice)
  expect trail(parcels.straight_to_ounces(parcels.kilobar(), "32.151", 500_000)) == [gross]
  inquiry = parcels.straight_to_ounces(parcels.kilobar(), "35.274", 518_175.06)
  expect trail(inquiry)
    == [gross, (:conversion(:ordinary_ounce), :wrong_unit), (:stated_ounces(35.274), :as_printed)]
  expect is_confirmed(inquiry, differences(inquiry))
}

// 35.098 ounces at 4,000 dollars come to AED 515,589.62.
test "lost fils are tried beside a figure that's taken as printed, and confirm nothing" {
  readings = invoice(["1000", "995", "995", "35.098", "4000", "0", "3.6725", "0", "0"])
  inquiry = Inquiry { ..billed(515_589, readings: readings), missing: [:sum] }
  expect trail(inquiry)[1..] == [(:stated_ounces(35.098), :as_printed), (:slip(-0.62), :lost_fils)]
  found = differences(inquiry)
  expect found.map(it => confirmation.is_shown(inquiry, found, it)) == [true, false, false]
}

// 80 tolas are just 30 troy ounces, which 31.1 g to the ounce would make 30.0034.
test "our own weight in another unit is no step, though it needs no converting" {
  ours = Worksheet { ..parcels.kilobar(), lots: [lot(80, 1000, unit: :tola)], conversion: :at_31_1 }

  readings: List<Reading> = [reads(:weight(0), "30", unit: :troy_ounce), reads(:ounces, "30.0000")]
  standing = findings.Findings(Inquiry { ours, their_total: 440_700, readings }).standing
  expect changes(standing[0].mix_ups) == [:conversion(:exact)]
  expect not standing.any(found => found.mix_ups.any(it => it.line() == :weight(0)))
}

// 995 g at 31.1 g to the ounce, at 4,012 dollars and 3.68, with 100 of charges, is AED 472,458.17.
test "a shortened ounce is followed through their weights in troy ounces, beside four more steps" {
  readings = invoice(["1000", "995", "995", "31.9936", "4010", "2", "3.68", "100", "0"])
  var inquiry = Inquiry { ..billed(472_458.17, readings: readings), missing: [:sum] }
  in_grams = differences(inquiry)
  inquiry.readings[0] = reads(:weight(0), "32.1543", unit: :troy_ounce)
  inquiry.readings[2] = reads(:priced_weight, "31.9936", unit: :troy_ounce)
  expect differences(inquiry) == in_grams and is_confirmed(inquiry, in_grams)
  expect in_grams.size == 5 and in_grams[0].change == :conversion(:at_31_1)
}
