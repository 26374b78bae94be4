// One valuation of a parcel of gold. Ours and the supplier's are both Worksheets.
import json { Json }
import ./figures { Figure, Money }

// These limits are far beyond any real parcel, and keep every total inside a Money.
pub type Weight = Figure where 0 <= it <= 1_000_000
pub type Purity = Figure where 100 < it <= 1000  // This is in parts per thousand.
pub type Price = Figure where 0 < it <= 100_000
pub type Premium = Figure where -10_000 <= it <= 10_000
pub type Rate = Figure where 0 < it <= 100
pub type Percent = Figure where 0 <= it <= 100
pub type Sum = Money where -1_000_000_000 <= it <= 1_000_000_000

// `places` is how finely a weight in the unit is usually written.
pub table Unit   | symbol: Str | plural: Str       | grams: Figure | places: Int {
  gram           | "g"         | "grams"           | 1             | 2
  kilogram       | "kg"        | "kilograms"       | 1000          | 3
  tola           | "tola"      | "tolas"           | 11.6638038    | 2
  troy_ounce     | "oz t"      | "troy ounces"     | 31.1034768    | 2
  ordinary_ounce | "oz av"     | "ordinary ounces" | 28.349523125  | 2
}

pub data Mass { amount: Weight, unit: Unit }

// How the gold is priced, and what it's paid for in.
pub table Terms     | quoted_in: Str | per: Str | currency: Str {
  ounces_in_dirhams | "USD"          | "oz"     | "AED"
  ounces_in_dollars | "USD"          | "oz"     | "USD"
  grams_in_dirhams  | "AED"          | "g"      | "AED"
}

// Which weight the price is applied to.
pub type Basis = pure | pure_rounded | gross | purity_twice

// How a weight is turned into ounces.
pub table Conversion | grams: Figure | places: Int {
  exact              | 31.1034768    | 9
  three_places       | 31.1034768    | 3
  two_places         | 31.1034768    | 2
  at_31_1035         | 31.1035       | 9
  at_31_1            | 31.1          | 9
  ordinary_ounce     | 28.349523125  | 9
}

pub Unit is Json
pub Terms is Json
pub Basis is Json
pub Conversion is Json

// A `stated` figure takes the place of the one that would have been worked out, and `slip` is how
// far the total that's written down is from the sum of the lines.
pub data Worksheet {
  terms: Terms,
  weight: Mass,
  purity: Purity,
  basis: Basis = :pure,
  stated_weight: Mass? = none,
  conversion: Conversion = :exact,
  stated_ounces: Weight? = none,
  price: Price,
  premium: Premium = 0,
  rate: Rate = 3.6725,
  charges: Sum = 0,
  vat: Percent = 0,
  slip: Sum = 0,
}

pub fn Terms.is_by_the_ounce(self) -> Bool { self != :grams_in_dirhams }

pub fn Terms.has_exchange(self) -> Bool { self == :ounces_in_dirhams }

fn scaled(figure: Figure, numerator: Figure, denominator: Figure) -> Figure {
  figure.mul_div_decimal(numerator, denominator, :half_up) else panic("the limits keep it in range")
}

pub fn Mass.in_unit(self, unit: Unit) -> Figure { scaled(@amount, @unit.grams, unit.grams) }

// The weight that the price is applied to, which is usually that of the pure gold.
pub fn Worksheet.priced_weight(self) -> Mass {
  if @stated_weight is some(stated) { return stated }
  pure = scaled(@weight.amount, @purity, 1000)
  amount = match @basis {
    :pure => pure
    :pure_rounded => figures.rounded(pure, @weight.unit.places)
    :gross => @weight.amount
    :purity_twice => scaled(pure, @purity, 1000)
  }

  Mass { amount, unit: @weight.unit }
}

pub fn Worksheet.ounces(self) -> Figure {
  claim if @stated_ounces is none and @stated_weight is none and @weight.unit != :troy_ounce {
    is_rounded_once(result, self, @conversion.grams, @conversion.places)
  }

  if @stated_ounces is some(stated) { return stated }
  Mass { amount, unit } = @priced_weight()

  // A weight that's in troy ounces already is never converted.
  ounces = if unit == :troy_ounce { amount } else { scaled(amount, unit.grams, @conversion.grams) }
  figures.rounded(ounces, @conversion.places)
}

// `figure` is within half of its last place of the exact weight priced, in a unit of so many grams.
// A weight that's rounded on purpose is left out.
spec fn is_rounded_once(figure: Figure, sheet: Worksheet, grams: Figure, places: Int) -> Bool {
  (all, fine) = (Figure(1000).units, sheet.purity.units)
  share = match sheet.basis {
    :pure => fine * all
    :pure_rounded => return true
    :gross => all * all
    :purity_twice => fine * fine
  }

  exact = sheet.weight.amount.units * sheet.weight.unit.grams.units * share
  scale = all * all * grams.units
  2 * (figure.units * scale - exact).abs() <= scale * figures.billionths_in(places)
}

// The value of the gold with its premium, rounded once to the fil or the cent.
pub fn Worksheet.gold_value(self) -> Money {
  quantity = if @terms.is_by_the_ounce() { @ounces() } else { @priced_weight().in_unit(:gram) }
  rate: Figure = if @terms.has_exchange() { @rate } else { 1 }
  unit_price = scaled(@price + @premium, rate, 1)

  // The product of two Figures has 18 places, of which Money keeps two.
  product = i128(quantity.units) * unit_price.units
  Money.units(Int(product.div_round(10_000_000_000_000_000, :half_up) else never))
}

pub fn Worksheet.total(self) -> Money {
  // VAT is on the gold, its premium and the charges, to the nearest fil, and nothing else is added.
  spec taxed = @gold_value().units + @charges.units
  spec tax = result.units - @slip.units - taxed
  spec all_of_it = Figure(100).units
  claim 2 * (tax * all_of_it - taxed * @vat.units).abs() <= all_of_it

  before_vat = @gold_value() + @charges
  vat = before_vat.mul_div_decimal(@vat, 100, :half_up) else panic("VAT is at most 100%")
  before_vat + vat + @slip
}
