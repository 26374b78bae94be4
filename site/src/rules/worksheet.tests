// The totals here were worked out separately, in exact fractions.
import random
import ./drawn/books { Books }
import ./paperwork { Inquiry }
import ./parcels { kilobar, lot, three_lots }

test "a kilobar is valued on its pure weight" {
  expect kilobar().priced_weight() == 995 and kilobar().priced_unit() == :gram
  expect figures.rounded(kilobar().ounces(), 5) == 31.98999
  expect kilobar().total() == 469_932.99
}

test "the basis says which weight is priced" {
  expect Worksheet { ..kilobar(), basis: :gross }.total() == 472_294.47
  expect Worksheet { ..kilobar(), basis: :purity_twice }.total() == 467_583.33
  odd = Worksheet { ..kilobar(), lots: [lot(10.01, 995)], basis: :pure_rounded }
  expect odd.priced_weight() == 9.96
}

test "each way to convert to ounces has its own total" {
  totals = Conversion.all.map(conversion => Worksheet { ..kilobar(), conversion }.total())
  expect totals == [469_932.99, 469_933.10, 469_933.10, 469_932.64, 469_985.53, 515_583.63]
}

test "ten tolas are three and three quarter ounces, and troy ounces aren't converted" {
  bar = Worksheet { ..kilobar(), lots: [lot(10, 1000, unit: :tola)] }
  expect bar.ounces() == 3.75
  coin = Worksheet { ..bar, lots: [lot(1, 1000, unit: :troy_ounce)], conversion: :at_31_1 }
  expect coin.ounces() == 1
}

test "the exchange rate applies only to dollars that are paid in dirhams" {
  expect Worksheet { ..kilobar(), terms: :ounces_in_dollars }.total() == 127_959.97
  expect Worksheet { ..kilobar(), terms: :grams_in_dirhams, price: 470 }.total() == 467_650
}

test "VAT is on the gold, its premium and the charges" {
  sheet = Worksheet { ..kilobar(), premium: 2, charges: 100, vat: 5 }
  expect sheet.gold_value() == 470_167.96
  expect sheet.total() == 493_781.36
}

test "a stated figure replaces the one that would be worked out" {
  stated = Mass { amount: 30, unit: :troy_ounce }
  expect Worksheet { ..kilobar(), stated_weight: stated }.total() == 440_700
  expect Worksheet { ..kilobar(), stated_weight: stated, stated_ounces: 10 }.total() == 146_900
}

test "the largest worksheet has a total" (terms: Terms) {
  sheet = Worksheet {
    terms,
    lots: [lot(1_000_000, 1000, unit: :kilogram)],
    price: 100_000,
    premium: 10_000,
    rate: 100,
  }

  expect Worksheet { ..sheet, conversion: :ordinary_ounce, vat: 100 }.total() > 1_000_000_000_000
}

test "every worksheet has a total, which a heavier parcel never lowers" (sheet: Worksheet) {
  if sheet.price + sheet.premium < 0 { return }
  var heaviest = copy sheet
  heaviest.lots[0].weight.amount = 1_000_000
  expect heaviest.total() >= sheet.total()
}

// The rules keep nine places and the model fifteen, which can tip the gold's value by a fil, and
// then its VAT by another.
test "any parcel has the total and the lines that the model gives it" (seed: u64) {
  var rng = random.new(seed)
  for basis in Basis.all {
    for conversion in Conversion.all {
      (ounce, ounce_places) = books.ounce_of(conversion)
      lot_count = rng.between(1, 5)
      model = Books { ..books.drawn_lots(edit rng, lot_count), basis, ounce, ounce_places }
      sheet = model.worksheet() else panic("that's one of the Conversions")
      expect (sheet.total() - model.total()).abs() <= if model.vat == 0 { 0.01 } else { 0.02 }
      expect Inquiry {
        ours: sheet,
        their_total: model.total(),
        readings: model.lines(4),
      }.agrees_throughout(sheet)
    }
  }
}

// 15.641 kg at 574.1 twice over is 165.741150006 ounces of 31.1035 g.
test "ounces from kilograms aren't contradicted by places that were lost on the way" {
  sheet = Worksheet {
    ..kilobar(),
    lots: [lot(15.641, 574.1, unit: :kilogram)],
    basis: :purity_twice,
    conversion: :at_31_1035,
  }

  expect not parcels.billed(1).contradicts(sheet, parcels.reads(:ounces, "165.7412"))
}

// 6,922.51 g at 916 is 203.86849999997 ounces.
test "ounces that are just short of a half aren't rounded up" {
  sheet = Worksheet { ..kilobar(), lots: [lot(6922.51, 916)], conversion: :three_places }
  expect sheet.ounces() == 203.868
}

test "the weight priced is the sum of the lots', and is rounded lot by lot" {
  expect three_lots().priced_weight() == 2181.45013 and three_lots().total() == 1_030_286.83
  rounded = Worksheet { ..three_lots(), basis: :pure_rounded }
  expect rounded.priced_weight() == 2181.44 and rounded.total() == 1_030_282.04
}

test "lots in different units are added up in grams, and one that's left out has no say" {
  (coin, bar) = (lot(1, 1000, unit: :troy_ounce), lot(1, 1000, unit: :kilogram))
  expect Worksheet { ..kilobar(), lots: [coin, bar] }.priced_weight() == 1031.1034768
  expect Worksheet { ..kilobar(), lots: [lot(0, 916), coin], conversion: :at_31_1 }.ounces() == 1
}

test "five of the largest lots have a total" (terms: Terms, conversion: Conversion) {
  lots = List.filled(5, lot(1_000_000, 1000, unit: :kilogram))
  sheet = Worksheet {
    terms,
    lots,
    conversion,
    price: 100_000,
    premium: 10_000,
    rate: 100,
    vat: 100,
  }

  expect sheet.priced_weight() == 5_000_000 and sheet.total() > 5_000_000_000_000
}
