import ../rules/parcels { billed, reads }

fn filled() -> Draft {
  var draft = Draft.blank()
  draft.typed[:weight] = "1,000"
  draft.typed[:purity] = "0.995"
  draft.typed[:price] = "4000"
  draft.typed[:their_total] = "470,000"
  draft
}

test "a blank draft says what it still wants" {
  expect Draft.blank().wanted() == [:weight, :purity, :price, :their_total]
  expect Draft.blank().inquiry() is none and Draft.blank().problem(:weight) is none
}

test "a filled draft is an inquiry" { expect filled().inquiry() == billed(470_000) }

test "a field that can't be read stops the inquiry, even if it may be left blank" (field: Field) {
  var draft = filled()
  draft.typed[field] = "1,5"
  expect draft.wanted() == [field] and draft.inquiry() is none
}

test "the exchange rate doesn't matter unless there's an exchange" {
  var draft = Draft { ..filled(), terms: :ounces_in_dollars }
  draft.typed[:rate] = "?"
  expect draft.inquiry()?.ours.total() == 127_959.97
}

test "a second answer replaces the first" {
  var draft = filled()
  draft.record(:price, "4010", :tola)
  draft.record(:vat, "5", :gram)
  draft.record(:price, "4020", :tola)
  draft.record(:vat, none, :gram)
  expect draft.inquiry()
    == Inquiry { ..billed(470_000, readings: [reads(:price, "4020")]), missing: [:vat] }
}

test "a price that was given in other terms is set aside" {
  var draft = filled()
  draft.record(:price, "4010", :gram)
  draft.record(:purity(0), "999", :gram)
  expect Draft { ..draft, terms: :grams_in_dirhams }.inquiry()?.readings
    == [reads(:purity(0), "999")]
}

test "each nearby price goes to its own day" {
  var draft = filled()
  draft.typed[:price_day_before] = "3990"
  draft.typed[:price_day_after] = "4010"
  expect draft.inquiry()
    == Inquiry { ..billed(470_000), price_day_before: 3990, price_day_after: 4010 }
}

test "an answer that's set aside comes back, even if its line was answered in the other terms" {
  var draft = filled()
  draft.record(:price, "4010", :gram)
  draft.terms = :grams_in_dirhams
  draft.record(:price, none, :gram)
  expect draft.inquiry()?.missing == [Line.price]
  draft.withdraw(:price)
  draft.terms = :ounces_in_dirhams
  expect draft.inquiry() == billed(470_000, readings: [reads(:price, "4010")])
}
