// One valuation of a parcel of gold. Ours and the supplier's are both Worksheets.
import json { Json }
import ./figures { Figure, Money, scaled }
import ./weights { FineGrams, Gross, Mass, Unit, Weight, in_units_of }

// These limits are far beyond any real parcel, and keep every total inside a Money.
pub type Purity = Figure where 100 < it <= 1000  // This is in parts per thousand.
pub type Price = Figure where 0 < it <= 100_000
pub type Premium = Figure where -10_000 <= it <= 10_000
pub type Rate = Figure where 0 < it <= 100
pub type Percent = Figure where 0 <= it <= 100
pub type Sum = Money where -1_000_000_000 <= it <= 1_000_000_000
type Value = Money where -5_000_000_000_000_000 <= it <= 5_000_000_000_000_000

pub const most_lots = 5

// A lot that has been left out keeps its place, and weighs nothing.
pub data Lot { weight: Gross, purity: Purity }
pub type Lots = List<Lot> where 1 <= it.size <= most_lots

// A lot's place in its parcel, from 0.
pub type LotAt = Int where 0 <= it < most_lots

// How the gold is priced, and what it's paid for in.
pub table Terms     | quoted_in: Str | per: Str | currency: Str {
  ounces_in_dirhams | "USD"          | "oz"     | "AED"
  ounces_in_dollars | "USD"          | "oz"     | "USD"
  grams_in_dirhams  | "AED"          | "g"      | "AED"
}

// Which weight the price is applied to.
pub type Basis = pure | pure_rounded | gross | purity_twice

// How a weight is turned into ounces.
pub table Conversion | grams: Figure | places: Int {
  exact              | 31.1034768    | 9
  three_places       | 31.1034768    | 3
  two_places         | 31.1034768    | 2
  at_31_1035         | 31.1035       | 9
  at_31_1            | 31.1          | 9
  ordinary_ounce     | 28.349523125  | 9
}

pub Terms is Json
pub Basis is Json
pub Conversion is Json

// A `stated` figure takes the place of the one that would have been worked out, and `slip` is how
// far the total that's written down is from the sum of the lines.
pub data Worksheet {
  terms: Terms,
  lots: Lots,
  basis: Basis = :pure,
  stated_weight: Mass? = none,
  conversion: Conversion = :exact,
  stated_ounces: Weight? = none,
  price: Price,
  premium: Premium = 0,
  rate: Rate = 3.6725,
  charges: Sum = 0,
  vat: Percent = 0,
  slip: Sum = 0,
}

pub fn Worksheet.lists(self, lot: LotAt) -> Bool {
  lot < @lots.size and (@lots.size == 1 or @lots[lot].weight.amount != 0)
}

pub fn Terms.is_by_the_ounce(self) -> Bool { self != :grams_in_dirhams }

pub fn Terms.has_exchange(self) -> Bool { self == :ounces_in_dirhams }

fn Lot.pure_grams(self) -> FineGrams {
  (i128(@weight.amount.units) * @purity.units).mul_div(
    @weight.unit.grams.units,
    100_000_000_000,
    :down,
  ) else panic("the limits keep it in range")
}

fn Lot.twice_pure_grams(self) -> FineGrams {
  again = i128(@purity.units) * @weight.unit.grams.units
  (i128(@weight.amount.units) * @purity.units).mul_div(
    again,
    100_000_000_000_000_000_000_000,
    :down,
  ) else panic("the limits keep it in range")
}

fn Lot.priced_grams(self, basis: Basis) -> FineGrams {
  claim if basis != :pure_rounded { result == exact_grams(self, basis) / last_fine_place }
  claim if basis == :pure_rounded {
    2 * (result - exact_grams(self, basis) / last_fine_place).abs() <= @weight.rounded_to() * 10
  }

  match basis {
    :pure => @pure_grams()
    :pure_rounded => @weight.rounded(@pure_grams())
    :gross => @weight.mass().fine_grams()
    :purity_twice => @twice_pure_grams()
  }
}

// The gold in a lot, in its own unit. It's rounded if that's how it's priced.
pub fn Lot.pure_weight(self, basis: Basis) -> Figure {
  grams = @priced_grams(if basis == :pure_rounded { basis } else { :pure })
  in_units_of(grams, @weight.unit.grams, figures.most_places)
}

fn Worksheet.priced_grams(self) -> FineGrams {
  claim if @stated_weight is none { is_sum_of(result, @lots, @basis) }

  if @stated_weight is some(stated) { return stated.fine_grams() }
  var sum: FineGrams = 0
  for lot in @lots { sum += lot.priced_grams(@basis) }
  sum
}

// Each lot loses less than a one in its last place, unless it's rounded on purpose.
spec fn is_sum_of(sum: Int, lots: [Lot], basis: Basis) -> Bool {
  lost = lots.sum(lot => exact_grams(lot, basis)) - sum * last_fine_place
  basis == :pure_rounded or 0 <= lost <= lots.size * (last_fine_place - 1)
}

// The unit that the lots are weighed in. One that's taken from their paperwork may be in another
// than the rest, and they're then added up in grams.
pub fn Worksheet.unit(self) -> Unit {
  unit = (@lots.first_where(lot => lot.weight.amount != 0) else @lots[0]).weight.unit
  if @lots.all(lot => lot.weight.unit == unit or lot.weight.amount == 0) { unit } else { :gram }
}

pub fn Worksheet.priced_unit(self) -> Unit { @stated_weight?.unit else @unit() }

// Whether any weight has to be converted to get the ounces. If not, no size of ounce matters.
pub fn Worksheet.converts(self) -> Bool { @unit() != :troy_ounce or @priced_unit() != :troy_ounce }

pub fn Worksheet.priced_in(self, unit: Unit) -> Figure {
  claim if @stated_weight is none {
    is_rounded_once(result, self, unit.grams, figures.most_places)
  }

  in_units_of(@priced_grams(), unit.grams, figures.most_places)
}

// The weight that the price is applied to, in `priced_unit`. It's usually that of the pure gold.
pub fn Worksheet.priced_weight(self) -> Figure { @priced_in(@priced_unit()) }

pub fn Worksheet.ounces(self) -> Figure {
  claim if @stated_ounces is none and @stated_weight is none and @priced_unit() != :troy_ounce {
    is_rounded_once(result, self, @conversion.grams, @conversion.places)
  }

  @stated_ounces else @converted_priced_weight()
}

// A weight that's in troy ounces already is never converted.
fn Conversion.ounce_for(self, unit: Unit) -> Figure {
  if unit == :troy_ounce { unit.grams } else { @grams }
}

pub fn Worksheet.converted_priced_weight(self) -> Figure {
  in_units_of(@priced_grams(), @conversion.ounce_for(@priced_unit()), @conversion.places)
}

// The gross weight in the conversion's size of ounce. Only the ounces that are priced get rounded.
pub fn Lot.converted(self, conversion: Conversion) -> Figure {
  in_units_of(@weight.mass().fine_grams(), conversion.ounce_for(@weight.unit), figures.most_places)
}

// A lot's weight priced, in grams to 42 places, which is all that it can have.
spec fn exact_grams(lot: Lot, basis: Basis) -> Int {
  (all, fine) = (Figure(1000).units, lot.purity.units)
  gross = lot.weight.amount.units * lot.weight.unit.grams.units
  match basis {
    :pure | :pure_rounded => gross * fine * all
    :gross => gross * all * all
    :purity_twice => gross * fine * fine
  }
}

// A one in the 19th of those places.
const last_fine_place: i128 = 100_000_000_000_000_000_000_000

// `figure` is within half of its last place of the exact weight priced, in a unit of so many grams.
// Each further lot may lose what's past its 19th place. A weight that's rounded on purpose is left
// out.
spec fn is_rounded_once(figure: Figure, sheet: Worksheet, grams: Figure, places: Int) -> Bool {
  scale = Figure(1000).units * Figure(1000).units * grams.units
  exact = sheet.lots.sum(lot => exact_grams(lot, sheet.basis))
  sheet.basis == :pure_rounded
    or 2 * ((figure.units * scale - exact).abs() - (sheet.lots.size - 1) * last_fine_place)
      <= scale * figures.billionths_in(places)
}

// The value of the gold with its premium, rounded once to the fil or the cent.
pub fn Worksheet.gold_value(self) -> Value {
  quantity = if @terms.is_by_the_ounce() { @ounces() } else { @priced_in(:gram) }
  rate: Figure = if @terms.has_exchange() { @rate } else { 1 }
  unit_price = scaled(@price + @premium, rate, 1)

  // The product of two Figures has 18 places, of which Money keeps two.
  product = i128(quantity.units) * unit_price.units
  Money.units(Int(product.div_round(10_000_000_000_000_000, :half_up) else never))
}

pub fn Worksheet.total(self) -> Money {
  // VAT is on the gold, its premium and the charges, to the nearest fil, and nothing else is added.
  spec taxed = @gold_value().units + @charges.units
  spec tax = result.units - @slip.units - taxed
  spec all_of_it = Figure(100).units
  claim 2 * (tax * all_of_it - taxed * @vat.units).abs() <= all_of_it

  before_vat = @gold_value() + @charges
  vat = before_vat.mul_div_decimal(@vat, 100, :half_up) else panic("VAT is at most 100%")
  before_vat + vat + @slip
}
