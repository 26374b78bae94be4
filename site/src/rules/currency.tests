import ./figures { show_cents }
import ./parcels { kilobar }

const at_the_peg = Currency.dollars(3.6725)

test "dollars are at our rate, and only for a parcel that's priced in them and paid in dirhams" {
  ours = Worksheet { ..kilobar(), rate: 3.67 }
  expect Currency(ours, true) == :dollars(3.67) and Currency(ours, false) == :as_paid
  for terms in [Terms.ounces_in_dollars, Terms.grams_in_dirhams] {
    expect Currency(Worksheet { ..ours, terms }, true) == :as_paid
  }
}

test "a total is converted to the nearest cent, and half a cent goes away from zero" {
  expect at_the_peg.total(469_932.99) == 127_959_97 and at_the_peg.total(471_822.17) == 128_474_38
  totals: List<Money> = [0.01, 0.02, -0.01, -0.02]
  expect totals.map(total => Currency.dollars(4).total(total)) == [0, 1, 0, -1]
}

test "a change is the difference between the two totals as they're shown" {
  // By itself, AED 100.00 is USD 27.2294.
  expect at_the_peg.change(469_932.99, 470_032.99) == 27_23
  expect at_the_peg.change(469_933.01, 470_033.01) == 27_22
}

test "the largest total is converted at the smallest rate" {
  total = Currency.dollars(0.000_000_001).total(Money.units(Int.max_value()))
  expect show_cents(total) == "92,233,720,368,547,758,070,000,000.00"
}
