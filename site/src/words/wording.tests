import ../rules/catalog
import ../rules/mix_ups { Cause, Change }
import ../rules/parcels { billed, odd_parcel, reads }

fn said(change: Change, cause: Cause) -> Text {
  mix_up = MixUp { change, cause }
  "{title(mix_up)}: {detail(mix_up, billed(496_932.99))}"
}

test "a mix-up gives their figure and then ours" {
  expect said(:weight(Mass { amount: 1000, unit: :tola }), :wrong_unit)
    == "Weight taken as tolas: 1,000.00 tola, where we use 1,000.00 g"
  expect said(:purity(959), :transposed)
    == "Digits transposed in the purity: 959.0 fine, where we use 995.0"
  expect said(:basis(:gross), :trade_practice)
    == "Gross weight priced as pure: the gross weight, where we use the pure weight"
  expect said(:stated_weight(Mass { amount: 996, unit: :gram }), :on_paper)
    == "A different weight priced: 996.00 g, where we use 995 g"
  expect said(:stated_ounces(31.989), :on_paper)
    == "A different number of ounces: 31.989 oz, where we use 31.990"
  expect said(:premium(2), :on_paper) == "A different premium: 2.00 USD/oz, where we use 0.00"
  expect said(:rate(3.67), :trade_practice)
    == "A different exchange rate: 3.6700, where we use 3.6725"
  expect said(:charges(250), :on_paper) == "Different charges: AED 250.00, where we use 0.00"
  expect said(:vat(5), :trade_practice) == "A different VAT rate: 5%, where we use 0%"
  expect said(:slip(27_000), :transposed)
    == "Digits transposed in the total: 496,932.99 written for AED 469,932.99"
}

test "a price that was worked backwards is only given roughly" {
  expect said(:price(4020.1006), :fitted_price)
    == "A price that we haven't seen: about 4,020.10 USD/oz, where we use 4,000.00"
}

test "no two mix-ups read alike" {
  inquiry = Inquiry { ours: odd_parcel(), their_total: 123_456.78 }
  all = catalog.mix_ups_for(inquiry).map(it => "{title(it)} {detail(it, inquiry)}")
  expect Set.of(all).size == all.size
}

test "a reading keeps the places that it was written to" {
  expect reading(reads(:ounces, "31.990"), :ounces_in_dirhams) == "31.990 oz"
  expect reading(reads(:weight, "1", unit: :kilogram), :ounces_in_dirhams) == "1 kg"
  expect reading(reads(:price, "470"), :grams_in_dirhams) == "470.00 AED/g"
  expect reading(reads(:sum, "1200"), :ounces_in_dollars) == "USD 1,200.00"
}

test "a list reads as a sentence" {
  expect [list([]), list(["a"]), list(["a", "b", "c"])] == ["", "a", "a, b and c"]
}
