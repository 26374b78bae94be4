import random
import ../rules/drawn/books
import ../rules/parcels { reads }

test "a weight priced in troy ounces is set beside the ounces that we price" (seed: u64) {
  var rng = random.new(seed)
  model = books.drawn(edit rng)
  ours = model.worksheet() else panic("a drawn parcel has one of the Conversions")
  step = MixUp {
    change: :stated_weight(Mass { amount: 9999, unit: :troy_ounce }),
    cause: :on_paper,
  }

  own = model.reprinted(reads(:priced_weight, "1"), :troy_ounce, 3, true).written.figure
  expect detail(step, Inquiry { ours, their_total: 1 }, [step])
    == "9,999.00 oz t, where we use {show(own, 0)} oz t"
}
