import ./parcels { kilobar }
import ./worksheet { Lot, Worksheet }

// Their weight in place of ours, where we round the pure weight.
fn in_place_of(ours: Gross, amount: Weight, unit: Unit) -> Gross {
  ours.changed_to(Mass { amount, unit }, true)
}

test "a weight is worked alike in grams and in kilograms, and is quoted as they give it" {
  in_kilograms = Mass { amount: 1.24557, unit: :kilogram }
  weight = in_place_of(Gross(1243.57, :gram), 1.24557, :kilogram)
  expect weight == in_place_of(Gross(1243.57, :gram), 1245.57, :gram)
  expect weight.quoted(in_kilograms) == in_kilograms

  // A guess that their line has ruled out isn't quoted from it.
  expect weight.quoted(Mass { amount: 1.3, unit: :kilogram })
    == Mass { amount: 1245.57, unit: :gram }
}

// Neither can be written in the other unit: one has too many grams, and one too many places.
test "a weight is rounded as ours is, even if it can't be restated in our unit" {
  heavy = in_place_of(Gross(1000, :gram), 1500.0004, :kilogram)
  expect Lot { weight: heavy, purity: 1000 }.pure_weight(:pure_rounded) == 1500.0004
  fine = in_place_of(Gross(1, :kilogram), 1000.4000001, :gram)
  expect Lot { weight: fine, purity: 1000 }.pure_weight(:pure_rounded) == 1000
}

test "a weight in troy ounces still isn't converted once it's rounded in grams" {
  weight = in_place_of(Gross(1000, :gram), 40.05, :troy_ounce)
  sheet = Worksheet { ..kilobar(), lots: [Lot { weight, purity: 916 }], basis: :pure_rounded }
  expect sheet.priced_in(:gram) == 1141.06
  expect Worksheet { ..sheet, conversion: :at_31_1 }.total() == 538_916.32
}
