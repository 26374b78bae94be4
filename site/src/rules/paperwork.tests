import ./parcels { billed, kilobar, lot, reads }

fn is_allowed(reading: Reading) -> Bool {
  billed(470_000, readings: [reading]).agrees_throughout(kilobar())
}

test "a figure agrees to as many places as the paperwork gives" {
  expect is_allowed(reads(:ounces, "31.99"))
  expect is_allowed(reads(:ounces, "31.98999"))
  expect not is_allowed(reads(:ounces, "31.99000"))
  expect not is_allowed(reads(:ounces, "31.989"))
}

test "a short figure isn't taken for a rough one" {
  expect not is_allowed(reads(:rate, "3.67"))
  expect not is_allowed(reads(:ounces, "32"))
  expect not is_allowed(reads(:priced_weight, "1", unit: :kilogram))
}

test "the same weight agrees in any unit, and the same number in another unit doesn't" {
  expect is_allowed(reads(:weight(0), "1", unit: :kilogram))
  expect is_allowed(reads(:weight(0), "85.74", unit: :tola))
  expect is_allowed(reads(:weight(0), "32.151", unit: :troy_ounce))
  expect not is_allowed(reads(:weight(0), "1000", unit: :tola))
}

test "their lines add up to their total, unless the total slipped" {
  inquiry = billed(470_000, readings: [reads(:sum, "469,100")])
  expect not inquiry.agrees_throughout(kilobar())
  expect inquiry.agrees_throughout(Worksheet { ..kilobar(), slip: 900 })
}

test "one contradiction is enough" {
  expect not billed(1, readings: [reads(:purity(0), "995"), reads(:vat, "5")])
    .agrees_throughout(kilobar())
}

test "a worksheet agrees with what it's expected to show" (sheet: Worksheet, line: Line) {
  inquiry = billed(470_000)
  expect not inquiry.contradicts(sheet, inquiry.expected(sheet, line))
}

test "each line is read to half of its last place, and no further" {
  cases: List<(Reading, Figure, Figure)> = [
    (reads(:weight(0), "1", unit: :kilogram), 0.9995, 1.0005),
    (reads(:weight(0), "1000"), 999.995, 1000.005),
    (reads(:priced_weight, "50", unit: :tola), 49.995, 50.005),
    (reads(:purity(0), "916"), 915.95, 916.05),
    (reads(:ounces, "31.990"), 31.9895, 31.9905),
    (reads(:price, "4000"), 3999.995, 4000.005),
    (reads(:rate, "3.67"), 3.66995, 3.67005),
    (reads(:vat, "5"), 4.95, 5.05),
  ]

  for (reading, least, most) in cases {
    expect reading.agrees_with(least) and not reading.agrees_with(least - 0.000000001)
    expect reading.agrees_with(most - 0.000000001) and not reading.agrees_with(most + 0.000000001)
    expect reading.agrees_with(most) == reading.line.is_worked_out()
  }
}

// 73 g is 2.3470044995 ounces, which is 2.347004500 to nine places.
test "ounces that were rounded rightly aren't contradicted by rounding ours twice" {
  sheet = Worksheet { ..kilobar(), lots: [lot(73, 995)], basis: :gross }

  expect not billed(1).contradicts(sheet, reads(:ounces, "2.347004"))
}
