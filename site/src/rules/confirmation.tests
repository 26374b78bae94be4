import ./parcels { billed, invoice, kilobar, lot, odd_parcel, reads, straight_to_ounces }
import ./weights { Gross }

const gross = MixUp { change: :basis(:gross), cause: :trade_practice }
const with_vat = MixUp { change: :vat(5), cause: :trade_practice }
const short_ounce = MixUp { change: :conversion(:at_31_1035), cause: :rounding }
const three_places = MixUp { change: :conversion(:three_places), cause: :rounding }

test "a total matches within five fils, or within fifty if it has been rounded off" {
  expect is_match(billed(469_933.04), []) and not is_match(billed(469_933.05), [])
  expect is_match(billed(469_932.94), []) and not is_match(billed(469_932.93), [])
  expect is_match(billed(469_933), [short_ounce]) and not is_match(billed(469_932), [short_ounce])
}

test "a perfect match isn't confirmed until each of its mix-ups has been seen" {
  (vat, priced, weight) =
    (reads(:vat, "5"), reads(:priced_weight, "1000"), reads(:weight(0), "1000"))
  both: List<MixUp> = [gross, with_vat]
  expect remainder_after(billed(495_909.19), both) == 0
  expect not is_confirmed(billed(495_909.19), both)
  expect not is_confirmed(billed(495_909.19, readings: [vat, priced]), both)
  expect not is_confirmed(billed(495_909.19, readings: [priced, weight]), both)
  expect is_confirmed(billed(495_909.19, readings: [vat, priced, weight]), both)
}

test "a mix-up that's on their paperwork isn't the whole explanation if the total is still out" {
  inquiry = billed(500_000, readings: [reads(:vat, "5")])
  expect is_shown(inquiry, [with_vat], with_vat) and not is_confirmed(inquiry, [with_vat])
}

test "a figure that's too rough to tell the difference confirms nothing" {
  rough = billed(469_932.64, readings: invoice(["1000", "995", "995", "31.990"]))
  fine = billed(469_932.64, readings: invoice(["1000", "995", "995", "31.98997"]))
  expect not is_confirmed(rough, [short_ounce])
  expect is_confirmed(fine, [short_ounce])

  // Without the lines above it, 995.00 g might be 994.9993 g, which has those ounces anyway.
  expect not is_confirmed(Inquiry { ..fine, readings: fine.readings[2..] }, [short_ounce])
}

// Every line of a kilobar's invoice, with the ounces printed to three places.
fn whole_invoice() -> List<paperwork.Reading> {
  invoice(["1000", "995", "995", "31.990", "4000", "0", "3.6725", "0", "0", "469,933.10"])
}

fn with_no_sum(their_total: worksheet.Sum) -> Inquiry {
  Inquiry { ..billed(their_total, readings: whole_invoice()[..9]), missing: [:sum] }
}

// Unrounded ounces print as 31.990 too, and 11 fils of charges would give the same total.
test "rounding is confirmed by the rounded figure, once no other line could be the cause" {
  expect is_confirmed(billed(469_933.10, readings: whole_invoice()), [three_places])
  for unread in whole_invoice() {
    inquiry = billed(469_933.10, readings: whole_invoice().filter(reading => reading != unread))
    expect not is_shown(inquiry, [three_places], three_places)
  }
}

test "rounding isn't shown if their total comes out without it, or doesn't come out with it" {
  dearer = MixUp { change: :price(4010), cause: :on_paper }
  var inquiry = with_no_sum(471_107.93)
  inquiry.readings[4] = reads(:price, "4010")
  expect is_shown(inquiry, [three_places, dearer], three_places)
  expect not is_shown(with_no_sum(469_933), [three_places], three_places)
  expect not is_shown(with_no_sum(469_940), [three_places], three_places)
}

// Our 469,932.99 is within five fils of 469,933.01.
test "with no sum, rounding isn't shown by a total that may be ours with its digits transposed" {
  expect not is_shown(with_no_sum(469_933.10), [three_places], three_places)
}

test "rounding isn't shown by a total that needs a guessed slip as well" {
  slip = MixUp { change: :slip(27_000), cause: :transposed }
  inquiry = with_no_sum(496_933.10)
  expect is_match(inquiry, [three_places, slip])
  expect not is_shown(inquiry, [three_places, slip], three_places)
}

test "an ounce that no line shows isn't confirmed by their total alone" {
  inquiry = with_no_sum(469_932.64)
  expect is_match(inquiry, [short_ounce]) and not is_shown(inquiry, [short_ounce], short_ounce)
}

test "a shortened ounce isn't shown by a figure that the printed weight gives as well" {
  whole = parcels.twice_rounded()
  inquiry = Inquiry { ..whole, readings: whole.readings[..4] }
  expect inquiry.agrees_throughout(applied(inquiry.ours, [short_ounce]))
    and not inquiry.agrees_throughout(inquiry.ours)
  expect not is_shown(inquiry, [short_ounce], short_ounce)
}

test "a shortened ounce isn't shown by a figure that may have been cut short" {
  // Ours is 127.95997 ounces of gold.
  inquiry = Inquiry {
    ours: Worksheet { ..kilobar(), lots: [lot(4000, 995)] },
    their_total: 1,
    readings: [reads(:priced_weight, "3,980"), reads(:ounces, "127.9599")],
  }

  expect inquiry.agrees_throughout(applied(inquiry.ours, [short_ounce]))
    and not inquiry.agrees_throughout(inquiry.ours)
  expect not is_shown(inquiry, [short_ounce], short_ounce)
}

test "the gross weight isn't shown by a pure weight that rounds to it" {
  ours = Worksheet { ..kilobar(), lots: [lot(10, 999.9)] }
  readings: List<paperwork.Reading> = [reads(:weight(0), "10.00"), reads(:priced_weight, "10.00")]
  expect not is_shown(Inquiry { ours, their_total: 4722.94, readings }, [gross], gross)
}

test "a figure isn't shown by a line that's rounded too far to have it" {
  swapped = MixUp { change: :weight(0, Gross(1243.05, :gram)), cause: :transposed }

  rough = Inquiry {
    ours: odd_parcel(),
    their_total: 1,
    readings: [reads(:weight(0), "1.243", unit: :kilogram)],
  }

  fine = Inquiry { ..rough, readings: [reads(:weight(0), "1.24305", unit: :kilogram)] }
  expect not is_shown(rough, [swapped], swapped) and is_shown(fine, [swapped], swapped)
}

test "totals that agree confirm nothing" {
  expect not is_confirmed(billed(469_932.99, readings: [reads(:vat, "0")]), [])
}

test "three lines stand in for the weight priced, once she has said that it isn't there" {
  whole = straight_to_ounces(kilobar(), "32.151", 472_294.47)
  inquiry = Inquiry { ..whole, readings: whole.readings[..3] }
  expect is_confirmed(inquiry, [gross])
  expect not is_confirmed(Inquiry { ..whole, missing: [] }, [gross])
  for unread in inquiry.readings {
    readings = whole.readings.filter(reading => reading != unread)
    expect not is_confirmed(Inquiry { ..whole, readings }, [gross])
  }
}

// The pure weight is 29.47865 ounces, or 29.47870 once it has been rounded to 916.89 g.
test "with no weight priced, a rounded pure weight is shown only by ounces that are fine enough" {
  ours = Worksheet { ..kilobar(), lots: [lot(1000.97, 916)] }

  rounded = MixUp { change: :basis(:pure_rounded), cause: :rounding }
  rough = straight_to_ounces(ours, "29.479", 433_042.07)
  expect is_match(rough, [rounded]) and not is_confirmed(rough, [rounded])
  expect is_confirmed(straight_to_ounces(ours, "29.478698", 433_042.07), [rounded])
}
