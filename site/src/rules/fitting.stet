// Their price may be one that we never saw, so it's worked back from their total.
import ./confirmation { explains }
import ./figures
import ./mix_ups { MixUp }
import ./paperwork { Inquiry }
import ./worksheet { Price, Worksheet }

// How far, in percent, the price is allowed to have moved if all that we have to go on is the gap.
const price_swing = 3

// The shortest price that gives their total, if that's near ours.
pub fn fitted_price(inquiry: Inquiry, sheet: Worksheet) -> MixUp? {
  if inquiry.reading_of(:price) is not none or sheet.price != inquiry.ours.price { return none }
  swing = try sheet.price.mul_div(price_swing, 100, :half_up)
  low = try Price.of(sheet.price - swing)
  high = try Price.of(sheet.price + swing)
  least = Worksheet { ..sheet, price: low }.total()
  most = Worksheet { ..sheet, price: high }.total()

  // The sum may have fils that were rounded off their total.
  target = inquiry.reading_of(:sum)?.sum().map(sum => sum + sheet.slip) else inquiry.their_total
  if not (least <= target <= most) { return none }

  // The total rises with the price in a straight line.
  exact = low + (try (high - low).mul_div_decimal(target - least, most - least, :half_up))
  for places in 2..=figures.most_places {
    price = try Price.of(figures.rounded(exact, places))
    if explains(inquiry, Worksheet { ..sheet, price }) {
      return MixUp { change: :price(price), cause: :fitted_price }
    }
  }

  none
}
