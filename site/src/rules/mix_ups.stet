// A mix-up is one way in which their worksheet may differ from ours. It doesn't say who is right.
import ./figures { Money }
import ./paperwork { Inquiry, Line, Reading, comes_to }
import ./weights { Gross, Mass, Weight }
import ./worksheet {
  Basis, Conversion, Lot, LotAt, Percent, Premium, Price, Purity, Rate, Sum, Worksheet,
}

pub data LotPurity { lot: LotAt, purity: Purity }

// These are in lot order. Weights has every lot's, and Purities just those that change.
pub type Weights = List<Gross> where 2 <= it.size <= worksheet.most_lots
pub type Purities = List<LotPurity> where it.size >= 2 and it.all(each => it[0].lot <= each.lot)

// What their worksheet has in place of ours.
pub type Change =
  | weight(LotAt, Gross)
  | weights(Weights)
  | left_out(LotAt)
  | purity(LotAt, Purity)
  | purities(Purities)
  | basis(Basis)
  | stated_weight(Mass)
  | conversion(Conversion)
  | stated_ounces(Weight)
  | price(Price)
  | premium(Premium)
  | rate(Rate)
  | charges(Sum)
  | vat(Percent)
  | slip(Sum)

// Why a change was tried. `rarity` is a judgment of how seldom that happens, and only puts the
// explanations in order.
pub table Cause  | rarity: Int {
  on_paper       | 1
  as_printed     | 1
  day_before     | 2
  day_after      | 2
  trade_practice | 3
  lost_fils      | 3
  one_purity     | 3
  swapped        | 4
  transposed     | 4
  wrong_unit     | 4
  rounding       | 4
  decimal_point  | 5
  oddity         | 5
  fitted_price   | 7
}

pub data MixUp { change: Change, cause: Cause }

// The line of their paperwork on which the mix-up would first show.
pub fn MixUp.line(self) -> Line {
  match @change {
    :weight(lot, _) | :left_out(lot) => :weight(lot)
    :weights(_) => :weight(0)
    :purity(lot, _) => :purity(lot)
    :purities(all) => :purity(all[0].lot)
    :basis(_) | :stated_weight(_) => :priced_weight
    :conversion(_) | :stated_ounces(_) => :ounces
    :price(_) => :price
    :premium(_) => :premium
    :rate(_) => :rate
    :charges(_) => :charges
    :vat(_) => :vat
    :slip(_) => :sum
  }
}

// Whether the mix-up is in the line's own figure, and not just in one that it's worked out from.
pub fn MixUp.touches(self, line: Line) -> Bool {
  match (@change, line) {
    (:weights(all), :weight(lot)) => lot < all.size
    (:purities(all), :purity(lot)) => all.any(it => it.lot == lot)
    else => line == @line()
  }
}

// Whether the mix-up starts further down the page than `earlier`, and changes none of its figures.
pub fn MixUp.can_follow(self, earlier: MixUp) -> Bool {
  claim result
    == (earlier.line().position() < @line().position()
      and every line: Line { not (@touches(line) and earlier.touches(line)) })

  earlier.line().position() < @line().position() and match @change {
    :purities(all) => not all.any(it => earlier.touches(:purity(it.lot)))
    else => not earlier.touches(@line())
  }
}

// The mix-up a figure at a time, without the purity of any lot that they don't list.
pub fn MixUp.parts(self, inquiry: Inquiry) -> List<MixUp> {
  changes: List<Change> = match @change {
    :weights(all) => List.filled_by(all.size, lot => Change.weight(lot, all[lot]))
    :purities(all) => all
      .filter(it => inquiry.may_have(:purity(it.lot)))
      .map(it => Change.purity(it.lot, it.purity))
    else => return [self]
  }

  changes.map(change => MixUp { change, cause: @cause })
}

// The line that the mix-up is judged by, which is its own unless their paperwork skips that.
pub fn MixUp.judged_by(self, inquiry: Inquiry) -> Line {
  if @line() == :priced_weight and inquiry.skips_priced_weight() { :ounces } else { @line() }
}

// What a change makes of the lot that's `at` a place in its parcel.
fn Change.in_lot(self, at: Int, lot: Lot) -> Lot {
  match self {
    :weight(which, weight) if which == at => Lot { ..lot, weight }
    :weights(all) if 0 <= at < all.size => Lot { ..lot, weight: all[at] }
    :left_out(which) if which == at => Lot { ..lot, weight: Gross { ..lot.weight, amount: 0 } }
    :purity(which, purity) if which == at => Lot { ..lot, purity }
    :purities(all) if all.first_where(it => it.lot == at) is some(it) => Lot {
      ..lot,
      purity: it.purity,
    }
    else => lot
  }
}

pub fn changed(sheet: Worksheet, change: Change) -> Worksheet {
  match change {
    :weight(_, _) | :weights(_) | :left_out(_) | :purity(_, _) | :purities(_) => {
      lots = List.filled_by(sheet.lots.size, at => change.in_lot(at, sheet.lots[at]))
      Worksheet { ..sheet, lots }
    }
    :basis(basis) => Worksheet { ..sheet, basis }
    :stated_weight(mass) => Worksheet { ..sheet, stated_weight: mass }
    :conversion(conversion) => Worksheet { ..sheet, conversion }
    :stated_ounces(ounces) => Worksheet { ..sheet, stated_ounces: ounces }
    :price(price) => Worksheet { ..sheet, price }
    :premium(premium) => Worksheet { ..sheet, premium }
    :rate(rate) => Worksheet { ..sheet, rate }
    :charges(charges) => Worksheet { ..sheet, charges }
    :vat(vat) => Worksheet { ..sheet, vat }
    :slip(slip) => Worksheet { ..sheet, slip }
  }
}

// The worksheet with each of the mix-ups made in it.
pub fn applied(sheet: Worksheet, mix_ups: [MixUp]) -> Worksheet {
  claim result.lots.size == sheet.lots.size

  last = mix_ups.last() else return copy sheet
  changed(applied(sheet, mix_ups[..mix_ups.size - 1]), last.change)
}

// How much of their total the mix-ups don't account for.
pub fn remainder_after(inquiry: Inquiry, mix_ups: [MixUp]) -> Money {
  inquiry.their_total - applied(inquiry.ours, mix_ups).total()
}

// Whether one of the mix-ups is an ounce of another size than troy, though nothing is converted.
pub fn has_idle_ounce(inquiry: Inquiry, mix_ups: [MixUp]) -> Bool {
  mix_ups.any(it => it.change is :conversion(ounce) and ounce.grams != Conversion.exact.grams)
    and not applied(inquiry.ours, mix_ups).converts()
}

// Whether the change is one that a supplier could truly be told of. Two weights that are exactly
// equal aren't different, whatever their units, and to round off a total isn't a slip. Nor may a
// gross weight bring a rougher rounding with it, which would be counted in its amount.
pub spec fn is_a_difference(inquiry: Inquiry, change: Change) -> Bool {
  match change {
    :weight(lot, theirs) if inquiry.ours.lots.get(lot) is some(ours) => {
      is_other = not theirs.mass().weighs(ours.weight.mass()) or ours.weight.amount == 0
      is_other and is_rounded_fairly(theirs, ours.weight, inquiry.ours.basis)
    }
    :weights(all) => every at, ours in inquiry.ours.lots {
      at >= all.size or is_rounded_fairly(all[at], ours.weight, inquiry.ours.basis)
    }
    :slip(slip) => slip.abs() > if inquiry.their_total % 1 == 0 { 0.50 } else { 0.05 }
    else => true
  }
}

// Only our own number in another unit may be rounded more roughly than we round.
spec fn is_rounded_fairly(theirs: Gross, ours: Gross, basis: Basis) -> Bool {
  basis != :pure_rounded or theirs.amount == ours.amount or theirs.rounded_to() <= ours.rounded_to()
}

// The slip of writing their total for `sum`, or none if that's only to round it off.
pub fn slip_from(sum: Money, their_total: Sum) -> Change? {
  if comes_to(sum, their_total) { none } else { :slip(try Sum.of(their_total - sum)) }
}

// The change that a step of the bridge would make for a reading. It's none if no worksheet would
// hold that figure, or if there's no difference to speak of.
pub fn step_to(reading: Reading, inquiry: Inquiry) -> Change? {
  claim if result is some(change) { is_a_difference(inquiry, change) }

  figure = reading.written.figure
  amount = Money.from_decimal(figure, :half_up)
  match reading.line {
    :weight(lot) if reading.is_unlisted() => :left_out(lot)
    :weight(lot) => weight_step(inquiry.ours, lot, try reading.mass())
    :purity(lot) => :purity(lot, try Purity.of(figure))
    :priced_weight => :stated_weight(try reading.mass())
    :ounces => :stated_ounces(try Weight.of(figure))
    :price => :price(try Price.of(figure))
    :premium => :premium(try Premium.of(figure))
    :rate => :rate(try Rate.of(figure))
    :charges => :charges(try Sum.of(try amount))
    :vat => :vat(try Percent.of(figure))
    :sum => slip_from(try amount, inquiry.their_total)
  }
}

fn weight_step(ours: Worksheet, lot: LotAt, theirs: Mass) -> Change? {
  weight = (try ours.lots.get(lot)).weight
  if theirs.weighs(weight.mass()) { return none }
  :weight(lot, weight.changed_to(theirs, ours.basis == :pure_rounded))
}
