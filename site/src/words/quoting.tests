import ../rules/parcels { reads }

test "a reading keeps the places that it was written to" {
  expect reading(reads(:ounces, "31.990"), :ounces_in_dirhams) == "31.990 oz"
  expect reading(reads(:weight(0), "1", unit: :kilogram), :ounces_in_dirhams) == "1 kg"
  expect reading(reads(:price, "470"), :grams_in_dirhams) == "470.00 AED/g"
  expect reading(reads(:sum, "1200"), :ounces_in_dollars) == "USD 1,200.00"
}
