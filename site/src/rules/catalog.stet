// The ordinary misunderstandings that are worth trying on a parcel.
import ./figures { Figure, Money }
import ./mix_ups { Cause, Change, LotPurity, MixUp, is_a_difference, slip_from, step_to }
import ./paperwork { Inquiry, as_figure }
import ./weights { Gross, Unit, Weight }
import ./worksheet { Conversion, LotAt, Lots, Percent, Price, Purity, Rate, Sum, Worksheet }

const standard_purities: List<Purity> = [999.9, 999, 995, 916.7, 916, 875, 750]

// The dirham is pegged at 3.6725 to the dollar, and dealers quote a little to either side.
const usual_rates: List<Rate> = [3.6725, 3.67, 3.673, 3.674, 3.675, 3.68]

const usual_vat: List<Percent> = [0, 5]

// Returns the mix-ups to try, in the order of their lines. Each is there once, and changes
// something.
pub fn mix_ups_for(inquiry: Inquiry) -> List<MixUp> {
  claim is_in_order(result)
  claim every mix_up in result { is_a_difference(inquiry, mix_up.change) }

  ours = inquiry.ours
  all = of_unit(ours.lots)
    + between_lots(ours.lots)
    + of_each_lot(ours.lots)
    + of_method()
    + of_price(inquiry)
    + of_extras(ours)
    + of_total(inquiry)
    + of_sum(inquiry)
    + from_paperwork(inquiry)

  prove every it in all {
    is_a_difference(inquiry, it.change) or mix_ups.changed(ours, it.change) == ours
  }

  var kept = List<MixUp>()
  for mix_up in all {
    invariant every it in kept { is_a_difference(inquiry, it.change) }

    if not mix_up.line().applies_to(ours) { continue }
    if mix_ups.changed(ours, mix_up.change) == ours { continue }
    if not kept.any(other => other.change == mix_up.change) { kept.push(mix_up) }
  }

  kept.sorted_by(mix_up => mix_up.line().position())
}

pub spec fn is_in_order(mix_ups: [MixUp]) -> Bool {
  every later in 0..mix_ups.size {
    every earlier in 0..later {
      mix_ups[earlier].line().position() <= mix_ups[later].line().position()
    }
  }
}

fn because(cause: Cause, changes: [Change]) -> List<MixUp> {
  changes.map(change => MixUp { change, cause })
}

// What a figure becomes when it's miscopied. `change_for` gives none for one that's out of range.
fn miscopied(figure: Figure, places: Int, change_for: fn(Figure) -> Change?) -> List<MixUp> {
  shifted: List<Figure> = [figure * 10, figure.div(10, :half_up)]
  because(:transposed, figures.transpositions(figure, places).filter_map(change_for))
    + because(:decimal_point, shifted.filter_map(change_for))
}

// A mistaken unit goes for all the lots at once.
fn of_unit(lots: Lots) -> List<MixUp> {
  claim every it in result {
    if it.change is :weights(all) {
      all.size == lots.size and every at, lot in lots { all[at].amount == lot.weight.amount }
    }
  }

  because(:wrong_unit, Unit.all.map(unit => {
    taken = lots.map(lot => lot.weight.taken_as(unit))
    if taken is [only] { Change.weight(0, only) } else { Change.weights(taken) }
  }))
}

// The whole parcel at one lot's purity, and two lots' purities swapped.
fn between_lots(lots: Lots) -> List<MixUp> {
  claim every it in result { it.change is :purity(_, _) | :purities(_) }

  ours = lots.map(lot => lot.purity)
  var swaps = List<Change>()
  for first in 0..ours.size {
    for second in first + 1..ours.size {
      var theirs = copy ours
      theirs.swap(first, second)
      swaps.push(to_purities(ours, theirs) else continue)
    }
  }

  because(:one_purity, ours.filter_map(one => to_purities(ours, List.filled(ours.size, one))))
    + because(:swapped, swaps)
}

fn to_purities(ours: [Purity], theirs: [Purity]) -> Change? {
  differing = List
    .filled_by(ours.size, lot => LotPurity { lot, purity: theirs[lot] })
    .filter(it => it.purity != ours[it.lot])
  match differing {
    [] => none
    [only] => :purity(only.lot, only.purity)
    else => :purities(differing)
  }
}

fn of_each_lot(lots: Lots) -> List<MixUp> {
  claim every it in result { it.change is not :slip(_) | :weights(_) }
  claim every it in result {
    if it.change is :weight(lot, weight) {
      lots.get(lot) is some(ours) and weight == Gross { ..ours.weight, amount: weight.amount }
    }
  }

  var all = List<MixUp>()
  for at, lot in lots {
    if lots.size > 1 { all += because(:trade_practice, [:left_out(at)]) }
    all += of_weight(at, lot.weight) + of_purity(at, lot.purity)
  }

  all
}

fn of_weight(lot: LotAt, weight: Gross) -> List<MixUp> {
  miscopied(weight.amount, weight.unit.places, figure => {
    Change.weight(lot, Gross { ..weight, amount: try Weight.of(figure) })
  })
}

fn of_purity(lot: LotAt, ours: Purity) -> List<MixUp> {
  because(:trade_practice, standard_purities.map(purity => Change.purity(lot, purity)))
    + miscopied(ours, 1, figure => Change.purity(lot, try Purity.of(figure)))
}

fn of_method() -> List<MixUp> {
  because(:trade_practice, [:basis(:gross), :basis(:pure)])
    + because(:oddity, [:basis(:purity_twice)])
    + because(:wrong_unit, [:conversion(:ordinary_ounce)])
    + because(:rounding, [:basis(:pure_rounded)])
    + because(:rounding, Conversion.all.map(conversion => Change.conversion(conversion)))
}

fn of_price(inquiry: Inquiry) -> List<MixUp> {
  claim every it in result { it.change is :price(_) }

  nearby = [
    (inquiry.price_day_before, Cause.day_before),
    (inquiry.price_day_after, Cause.day_after),
  ]
  nearby.filter_map(((price, cause)) => MixUp { change: :price(try price), cause })
    + miscopied(inquiry.ours.price, 2, figure => Change.price(try Price.of(figure)))
}

fn of_extras(ours: Worksheet) -> List<MixUp> {
  because(:trade_practice, [:premium(0), :charges(0)])
    + because(:oddity, [:premium(-ours.premium)])
    + because(:trade_practice, usual_rates.map(rate => Change.rate(rate)))
    + because(:trade_practice, usual_vat.map(vat => Change.vat(vat)))
}

// A total that was transposed is found backwards, by swapping the digits of theirs.
fn of_total(inquiry: Inquiry) -> List<MixUp> {
  claim every it in result { is_a_difference(inquiry, it.change) }

  their_total = inquiry.their_total
  slips = figures.transpositions(as_figure(their_total), 2).filter_map(meant => {
    slip_from(try Money.from_decimal(meant, :half_up), their_total)
  })

  because(:transposed, slips)
}

// The mix-up of writing their total for `sum`, if that's to leave off more than rounding would.
fn cut_from(sum: Money, their_total: Sum) -> MixUp? {
  if their_total % 1 != 0 or not (their_total + 0.50 < sum < their_total + 1) { return none }
  MixUp { change: :slip(their_total - sum), cause: :lost_fils }
}

fn of_sum(inquiry: Inquiry) -> List<MixUp> {
  inquiry.readings.filter_map(reading => cut_from(try reading.sum(), inquiry.their_total))
}

// Until the sum has been read, the fils that were left off depend on the other mix-ups. So they
// aren't in the catalog, and are worked out for each worksheet.
pub fn lost_fils(inquiry: Inquiry, sheet: Worksheet) -> MixUp? {
  // The step is exactly what was left off, and leaves no remainder.
  claim if result is some(found) {
    found.line() == :sum and mix_ups.changed(sheet, found.change).total() == inquiry.their_total
  }

  claim if inquiry.reading_of(:sum) is none and sheet.slip == 0 {
    (result is not none)
      == (inquiry.their_total % 1 == 0 and 0.50 < sheet.total() - inquiry.their_total < 1.00)
  }

  if inquiry.reading_of(:sum) is not none or sheet.slip != 0 { return none }
  cut_from(sheet.total(), inquiry.their_total)
}

// Their paperwork may have a figure that nobody would have guessed. Those that are worked out from
// other lines are left out here, since the search should find what led to them.
fn from_paperwork(inquiry: Inquiry) -> List<MixUp> {
  given = inquiry.readings.filter(reading => not reading.line.is_worked_out())
  because(:on_paper, given.filter_map(reading => step_to(reading, inquiry)))
}
