import random
import ../rules/catalog
import ../rules/drawn/books { Books, one_of }
import ../rules/findings { Findings }
import ../rules/mix_ups { Cause, Change }
import ../rules/paperwork { Line }
import ../rules/parcels { billed, odd_parcel, reads }
import ../rules/search
import ../rules/weights { Gross, Mass }
import ../rules/worksheet { Conversion, Sum }
import ./details { detail }

fn said(change: Change, cause: Cause) -> Text {
  mix_up = MixUp { change, cause }
  "{title(mix_up, billed(1), [mix_up])}: {detail(mix_up, billed(496_932.99), [mix_up])}"
}

test "a mix-up gives their figure and then ours" {
  expect said(:weight(0, Gross(1000, :tola)), :wrong_unit)
    == "Weight taken as tolas: 1,000.00 tola, where we use 1,000.00 g"
  expect said(:purity(0, 959), :transposed)
    == "Digits transposed in the purity: 959.0 fine, where we use 995.0"
  expect said(:basis(:gross), :trade_practice)
    == "Gross weight priced as pure: the gross weight, where we use the pure weight"
  expect said(:stated_weight(Mass { amount: 996, unit: :gram }), :on_paper)
    == "A different weight priced: 996.00 g, where we use 995 g"
  expect said(:stated_ounces(31.989), :on_paper)
    == "A different number of ounces: 31.989 oz, where we use 31.990"
  expect said(:stated_ounces(35.098), :as_printed)
    == "Ounces taken as printed: 35.098 oz, with no more places"
  expect said(:premium(2), :on_paper) == "A different premium: 2.00 USD/oz, where we use 0.00"
  expect said(:rate(3.67), :trade_practice)
    == "A different exchange rate: 3.6700, where we use 3.6725"
  expect said(:charges(250), :on_paper) == "Different charges: AED 250.00, where we use 0.00"
  expect said(:vat(5), :trade_practice) == "A different VAT rate: 5%, where we use 0%"
  expect said(:slip(27_000), :transposed)
    == "Digits transposed in the total: 496,932.99 written for AED 469,932.99"
}

test "a price that was worked backwards is only given roughly" {
  expect said(:price(4020.1006), :fitted_price)
    == "A price that we haven't seen: about 4,020.10 USD/oz, where we use 4,000.00"
}

test "no two mix-ups read alike" {
  inquiry = Inquiry { ours: odd_parcel(), their_total: 123_456.78 }
  all = catalog.mix_ups_for(inquiry)
    .map(it => "{title(it, inquiry, [it])} {detail(it, inquiry, [it])}")
  expect Set.of(all).size == all.size
}

// These totals were worked out separately, so this doesn't lean on the catalog.
const known_totals: List<(Sum, Text)> = [
  (6_296_565.87, "Weight taken as tolas"),
  (16_790_642.32, "Weight taken as troy ounces"),
  (536_040.75, "Digits transposed in the gross weight"),
  (54_102.78, "Decimal point moved in the gross weight"),
  (515_785.23, "A different purity"),
  (566_467.75, "Digits transposed in the purity"),
  (589_451.69, "Gross weight priced as pure"),
  (494_602.29, "Purity applied twice"),
  (592_388.25, "Ordinary ounces, not troy"),
  (540_008.18, "A shortened troy ounce"),
  (542_482.99, "The day before's price"),
  (536_995.74, "The day after's price"),
  (552_052.04, "Digits transposed in the gold price"),
  (539_746.09, "A different premium"),
  (539_544.35, "Premium and discount swapped"),
  (539_580.35, "A different exchange rate"),
  (539_827.83, "Different charges"),
  (566_945.22, "A different VAT rate"),
]

test "each kind of mix-up is recognized from the total alone" {
  for (their_total, expected) in known_totals {
    ours = odd_parcel()
    inquiry = Inquiry { ours, their_total, price_day_before: 4031.2, price_day_after: 3990.4 }
    expect search.explanations(inquiry)[0].mix_ups.map(it => title(it, inquiry, [it])) == [expected]
  }
}

test "once its figure is on paper, each guessed cause comes after what differs" {
  cases: List<(Sum, Line, Text, Text)> = [
    (
      536_040.75,
      :weight(0),
      "1,234.5",
      "A different gross weight, possibly with its digits transposed",
    ),
    (
      54_102.78,
      :weight(0),
      "124.35",
      "A different gross weight, possibly with its decimal point moved",
    ),
    (542_482.99, :price, "4,031.20", "A different gold price, possibly the day before's"),
    (536_995.74, :price, "3,990.40", "A different gold price, possibly the day after's"),
    (
      539_544.35,
      :premium,
      "-1.5",
      "A different premium, possibly with premium and discount swapped",
    ),
    (
      593_947.83,
      :sum,
      "539,947.83",
      "A total that isn't the sum of its lines, possibly with its digits transposed",
    ),
  ]

  for (their_total, line, text, expected) in cases {
    inquiry = Inquiry {
      ours: odd_parcel(),
      their_total,
      price_day_before: 4031.2,
      price_day_after: 3990.4,
      readings: [reads(line, text)],
    }

    found = search.explanations(inquiry)[0]
    name = step_name(found.mix_ups[0], inquiry, found.mix_ups)
    expect found.is_confirmed and "{name.title}, {name.guess}" == expected
  }
}

const sizes_of_ounce: List<Text> = ["to the ounce", "Ordinary", "shortened", "size", "converted"]

// Each office has any way with its ounces, and theirs weighs in troy ounces, as ours may too.
test "no step in either list speaks of a size of ounce, if its weights are all in troy ounces" (
  seed: u64,
  our_way: Conversion,
  their_way: Conversion,
) {
  set_time_limit(300s)
  var rng = random.new(seed)
  lot_count = rng.between(1, 2)
  var model = Books { ..books.drawn_lots(edit rng, lot_count), terms: :ounces_in_dollars }
  var supplier = model.reweighed(:troy_ounce, 3)
  if rng.chance(0.5) { model = copy supplier }
  for edit lot in supplier.lots { lot.weight += one_of(edit rng, [0, 0, 70]) }
  (supplier.ounce, supplier.ounce_places) = books.ounce_of(their_way)
  (model.ounce, model.ounce_places) = books.ounce_of(our_way)
  ours = model.worksheet() else panic("that's one of the Conversions")
  their_total = Sum.of(supplier.total()) else panic("that's a small total")
  readings = supplier.lines(4).first_items(rng.below(10))
  inquiry = Inquiry { ours, their_total, readings }
  found = Findings(inquiry)
  listed = (found.standing + [found.leading]).map(it => it.mix_ups)
    + findings.dropped(inquiry).map(it => it.mix_ups)
  for steps in listed {
    lots = mix_ups.applied(ours, steps).lots
    if lots.any(lot => lot.weight.unit != :troy_ounce and lot.weight.amount != 0) { continue }
    for step in steps {
      words = "{step_name(step, inquiry, steps).title} {detail(step, inquiry, steps)}"
      expect sizes_of_ounce.filter(size => words.contains(size)) == []
    }
  }
}
