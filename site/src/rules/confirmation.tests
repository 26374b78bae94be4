import ./parcels { billed, reads }

const gross = MixUp { change: :basis(:gross), cause: :trade_practice }
const with_vat = MixUp { change: :vat(5), cause: :trade_practice }
const short_ounce = MixUp { change: :conversion(:at_31_1035), cause: :rounding }
const three_places = MixUp { change: :conversion(:three_places), cause: :rounding }

test "a total matches within five fils, or within fifty if it has been rounded off" {
  expect is_match(billed(469_933.04), []) and not is_match(billed(469_933.05), [])
  expect is_match(billed(469_932.94), []) and not is_match(billed(469_932.93), [])
  expect is_match(billed(469_933), [short_ounce]) and not is_match(billed(469_932), [short_ounce])
}

test "a perfect match isn't confirmed until each of its mix-ups has been seen" {
  (vat, priced, weight) = (reads(:vat, "5"), reads(:priced_weight, "1000"), reads(:weight, "1000"))
  both: List<MixUp> = [gross, with_vat]
  expect remainder_after(billed(495_909.19), both) == 0
  expect not is_confirmed(billed(495_909.19), both)
  expect not is_confirmed(billed(495_909.19, readings: [vat, priced]), both)
  expect not is_confirmed(billed(495_909.19, readings: [priced, weight]), both)
  expect is_confirmed(billed(495_909.19, readings: [vat, priced, weight]), both)
}

test "a mix-up that's on their paperwork isn't the whole explanation if the total is still out" {
  inquiry = billed(500_000, readings: [reads(:vat, "5")])
  expect is_shown(inquiry, [with_vat], with_vat) and not is_confirmed(inquiry, [with_vat])
}

test "a figure that's too rough to tell the difference confirms nothing" {
  priced = reads(:priced_weight, "995")
  rough = billed(469_932.64, readings: [priced, reads(:ounces, "31.990")])
  fine = billed(469_932.64, readings: [priced, reads(:ounces, "31.98997")])
  expect not is_confirmed(rough, [short_ounce])
  expect is_confirmed(fine, [short_ounce])
}

test "rounding is confirmed by the rounded figure" {
  inquiry = billed(469_933.10, readings: [reads(:priced_weight, "995"), reads(:ounces, "31.990")])
  expect is_confirmed(inquiry, [three_places])
}

test "totals that agree confirm nothing" {
  expect not is_confirmed(billed(469_932.99, readings: [reads(:vat, "0")]), [])
}
