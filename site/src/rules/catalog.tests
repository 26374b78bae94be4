import ./paperwork { Line }
import ./parcels { billed, changes, kilobar, reads }

fn changes_on(line: Line, inquiry: Inquiry) -> List<Change> {
  changes(mix_ups_for(inquiry).filter(mix_up => mix_up.line() == line))
}

test "our own figure isn't a mix-up" {
  expect changes_on(:vat, billed(470_000)) == [:vat(5)]
  expect changes_on(:premium, billed(470_000)) == []
  expect not changes_on(:purity(0), billed(470_000)).has(:purity(0, 995))
}

test "a figure is tried transposed, and with its point moved" {
  inquiry = Inquiry { ..billed(470_000), ours: Worksheet { ..kilobar(), price: 4412 } }
  expect changes_on(:price, inquiry)
    == [:price(4142), :price(4421), :price(4410.2), :price(44_120), :price(441.2)]
}

test "a slip is what was written, less what was meant" {
  expect changes_on(:sum, billed(120)) == [:slip(-90), :slip(18)]
}

test "nearby prices and figures from their paperwork are tried, once each" {
  readings: List<paperwork.Reading> = [reads(:price, "4010"), reads(:charges, "75")]
  inquiry = Inquiry {
    ..billed(470_000, readings: readings),
    price_day_before: 4010,
    price_day_after: 3990,
  }

  expect changes_on(:price, inquiry)[..2] == [:price(4010), :price(3990)]
  expect changes_on(:price, inquiry).count(change => change == :price(4010)) == 1
  expect changes_on(:charges, inquiry) == [:charges(75)]
}

test "gold that's priced in dirhams a gram has no ounces or exchange rate to get wrong" {
  inquiry = Inquiry { ..billed(470_000), ours: Worksheet { ..kilobar(), terms: :grams_in_dirhams } }
  expect changes_on(:ounces, inquiry) == [] and changes_on(:rate, inquiry) == []
  expect changes_on(:rate, billed(470_000)).size == 5
}
