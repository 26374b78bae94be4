import random
import ./drawn/books
import ./mix_ups { Change }
import ./paperwork { Line }
import ./parcels { Pick, billed, changes, lot, odd_parcel, parcel, planted, reads }
import ./ranking { paper_of }
import ./weights { Gross }
import ./worksheet { Sum }

// The changes of each explanation that stands.
fn standing(inquiry: Inquiry) -> List<List<Change>> {
  explanations(inquiry).map(found => changes(found.mix_ups))
}

test "totals that agree need no mix-up" {
  expect standing(billed(469_932.99)) == [[]]
  expect explanations(billed(469_933))[0].remainder == 0.01
}

// The fitted price is good to a fil of the total, which here is a ten-thousandth of a dollar.
test "one mix-up is found, and comes before a price that would do as well" {
  expect standing(billed(472_294.47)) == [[:basis(:gross)], [:price(4020.1006)]]
}

test "three mix-ups are found together" {
  inquiry = Inquiry { ..billed(497_149.00), price_day_before: 4010 }
  expect standing(inquiry)[0] == [:basis(:gross), :price(4010), :vat(5)]
}

test "a transposed total is found" { expect standing(billed(496_932.99))[0] == [:slip(27_000)] }

test "a confirmed figure drops the explanations that contradict it" {
  expect standing(billed(472_294.47, readings: [reads(:price, "4000")])) == [[:basis(:gross)]]
  expect standing(billed(472_294.47, readings: [reads(:priced_weight, "995")]))
    == [[:price(4020.1006)]]
}

test "a figure that nobody would have guessed is taken from their paperwork" {
  found = explanations(billed(470_182.99, readings: [reads(:charges, "250")]))
  expect found[0].mix_ups == [MixUp { change: :charges(250), cause: :on_paper }]
  expect found[0].is_confirmed
}

test "equal totals are looked into if their paperwork differs from ours" {
  inquiry = billed(469_932.99, readings: [reads(:charges, "250")])
  expect standing(inquiry)[0] == [:price(3997.872), :charges(250)]
}

test "a known price that fits leaves no room for padded guesses at the price" {
  expect standing(Inquiry { ..billed(471_107.83), price_day_after: 4010 }) == [[:price(4010)]]
}

test "a price is fitted only within three percent of ours" {
  expect standing(billed(484_030.98)).has([:price(4120)])
  expect standing(billed(484_032.16)).all(found => found.size > 1)
}

test "any three mix-ups are found, unless fewer of them will do" (a: Pick, b: Pick, c: Pick) {
  set_time_limit(120s)
  truth = planted([a, b, c])
  sheet = applied(odd_parcel(), truth)
  their_total = Sum.of(sheet.total()) else return
  inquiry = Inquiry { ours: odd_parcel(), their_total, price_day_before: 4031.2 }
  listed = explanations(inquiry)
  expect listed.all(found => found.mix_ups.size <= 3)
  expect listed.any(found => {
    found.mix_ups.all(mix_up => truth.has(mix_up))
      or paper_of(inquiry, found.mix_ups) == paper_of(inquiry, truth)
  })
}

// Whether something stands that prints just as `whole` does, or as a part of it.
fn is_stood_for(inquiry: Inquiry, whole: [MixUp]) -> Bool {
  var parts: List<List<MixUp>> = [[]]
  for mix_up in whole { parts += parts.map(part => part + [mix_up]) }
  papers = parts.map(part => paper_of(inquiry, part))
  explanations(inquiry).any(found => papers.has(paper_of(inquiry, found.mix_ups)))
}

const full_ounce = MixUp { change: :conversion(:exact), cause: :rounding }

// This is why the claims that nothing is missed have their exception. With the full troy ounce, our
// own 1,000 g give their total, so their weight is spare. That converts, and so prints other
// ounces.
test "a size of ounce that converts nothing may have nothing listed that prints as it does" {
  ours = Worksheet { ..parcel([lot(1000, 916)]), conversion: :two_places }
  readings: List<Reading> = [
    reads(:weight(0), "32.15075", unit: :troy_ounce),
    reads(:price, "4000"),
  ]
  inquiry = billed(432_621.73, readings: readings, ours: ours)
  weight = MixUp { change: :weight(0, Gross(32.15075, :troy_ounce)), cause: :on_paper }
  whole = [weight, MixUp { change: :conversion(:ordinary_ounce), cause: :wrong_unit }]
  expect whole.all(mix_up => catalog.mix_ups_for(inquiry).has(mix_up))
  expect explains(inquiry, applied(ours, whole)) and not is_stood_for(inquiry, whole)
  expect explanations(inquiry)[0].mix_ups == [full_ounce]
}

test "a size of ounce that converts nothing is stood for with the full troy ounce in its place" (
  seed: u64,
) {
  set_time_limit(240s)
  var rng = random.new(seed)
  lot_count = rng.between(1, 2)
  var model = books.drawn_lots(edit rng, lot_count)
  model.terms = :ounces_in_dirhams
  in_troy = model.reweighed(:troy_ounce, 3)
  ours = (if rng.chance(0.5) { in_troy } else { model }).worksheet()
    else panic("a drawn parcel has one of the Conversions")
  readings = in_troy.lines(4).filter(reading => reading.line is :weight(_))
  options = catalog.mix_ups_for(billed(1, readings: readings, ours: ours))
  weights = options.filter(it => it.cause == :on_paper)
  count = rng.below(3 - max(weights.size, 1))
  below = rng.sample(options.filter(it => it.line().position() > Line.ounces.position()), count)
  for ounce in options.filter(it => it.line() == :ounces) {
    whole = weights + [ounce] + below
    their_total = Sum.of(applied(ours, whole).total()) else continue
    inquiry = billed(their_total, readings: readings, ours: ours)
    if not has_idle_ounce(inquiry, whole) or not explains(inquiry, applied(ours, whole)) {
      continue
    }

    expect is_stood_for(inquiry, weights + [full_ounce] + below)
  }
}

// Our lines come to 469,932.00 and `extra`.
fn cut_short(extra: Sum, their_total: Sum) -> Inquiry {
  Inquiry { ours: Worksheet { ..parcels.kilobar(), charges: extra - 0.99 }, their_total }
}

fn has_lost_fils(found: Explanation) -> Bool { found.mix_ups.any(it => it.cause == :lost_fils) }

test "lost fils are more than 0.50 and less than 1.00, off a whole number" {
  expect explanations(cut_short(0.50, 469_932)).map(it => (it.mix_ups.size, it.remainder))
    == [(0, -0.50)]
  expect standing(cut_short(0.51, 469_932))[0] == [:slip(-0.51)]
  expect standing(cut_short(0.99, 469_932))[0] == [:slip(-0.99)]
  expect not standing(cut_short(1.00, 469_932)).has([:slip(-1)])
  expect not explanations(cut_short(0.99, 469_932.01)).any(has_lost_fils)
}

test "lost fils that will do by themselves aren't padded with another mix-up" {
  expect explanations(billed(469_932)).count(has_lost_fils) == 1
}

// At 4,012 dollars with VAT, our kilobar comes to 494,909.93.
test "lost fils count among the three" {
  two: List<paperwork.Reading> = [reads(:price, "4012"), reads(:vat, "5")]
  expect standing(billed(494_909, readings: two)) == [[:price(4012), :vat(5), :slip(-0.93)]]
  three: List<paperwork.Reading> = [reads(:price, "4010"), reads(:premium, "2"), reads(:vat, "5")]
  expect standing(billed(494_909, readings: three)) == []
}
