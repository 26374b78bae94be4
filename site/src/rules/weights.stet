// Weights and their units, and all that's decided about a gross weight: the unit that it's worked
// in, the one that its pure weight is rounded in, and the one that it's quoted in.
import json { Json }
import ./figures { Figure, scaled }

// This limit is far beyond any real parcel, and keeps every total inside a Money.
pub type Weight = Figure where 0 <= it <= 1_000_000

// `places` is how finely a weight in the unit is usually written.
pub table Unit   | symbol: Str | plural: Str       | grams: Figure | places: Int {
  gram           | "g"         | "grams"           | 1             | 2
  kilogram       | "kg"        | "kilograms"       | 1000          | 3
  tola           | "tola"      | "tolas"           | 11.6638038    | 2
  troy_ounce     | "oz t"      | "troy ounces"     | 31.1034768    | 2
  ordinary_ounce | "oz av"     | "ordinary ounces" | 28.349523125  | 2
}

pub Unit is Json

// What a one in the last of so many places weighs, to 18 places of a gram.
pub fn Unit.last_place(self, places: Int) -> i128 {
  i128(@grams.units) * figures.billionths_in(places)
}

// A weight in grams, cut short at 19 places. That settles how it rounds in any unit, so a figure
// that's worked out from one is rounded only once.
pub type FineGrams = i128 where it >= 0

fn fine_grams(amount: Figure, unit: Unit) -> FineGrams {
  i128(amount.units) * unit.grams.units * 10
}

// The weight in a unit of so many grams, rounded to `places`.
pub fn in_units_of(weight: FineGrams, grams: Figure, places: Int) -> Figure {
  require grams >= 1
  spec last_place = grams.units * figures.billionths_in(places) * 10
  claim -last_place < 2 * (result.units * grams.units * 10 - weight) <= last_place

  step = figures.billionths_in(places)
  steps = weight.div_round(i128(grams.units) * step * 10, :half_up) else panic("no unit is nothing")
  Figure.units(Int(steps) * step)
}

// A weight as it's written down.
pub data Mass { amount: Weight, unit: Unit }

pub fn Mass.fine_grams(self) -> FineGrams { fine_grams(@amount, @unit) }

pub fn Mass.in_unit(self, unit: Unit) -> Figure { scaled(@amount, @unit.grams, unit.grams) }

// Whether the two are exactly equal, whatever their units.
pub fn Mass.weighs(self, other: Mass) -> Bool { @fine_grams() == other.fine_grams() }

// A lot's gross weight in a worksheet, whether it's ours, theirs or a guess. It's worked in `unit`,
// and if its pure weight is rounded, that's in `rounded_in`.
pub data Gross { amount: Weight, unit: Unit, rounded_in: Unit }

// The weight in the office that wrote it, which works and rounds in its own unit.
pub fn Gross.new(amount: Weight, unit: Unit) -> Gross { Gross { amount, unit, rounded_in: unit } }

pub fn Gross.mass(self) -> Mass { Mass { amount: @amount, unit: @unit } }

// The same number in an office that mistakes it for `unit`.
pub fn Gross.taken_as(self, unit: Unit) -> Gross {
  if unit == @unit { self } else { Gross(@amount, unit) }
}

// Our weight, once a step of the bridge has changed it to theirs. `is_rounded` says whether we
// round the pure weight.
pub fn Gross.changed_to(self, theirs: Mass, is_rounded: Bool) -> Gross {
  claim result.mass().weighs(theirs)

  metric: Unit = if @rounded_in == :kilogram { :kilogram } else { :gram }
  Mass { amount, unit } = worked_as(theirs, @amount, metric)

  // How they round is a later step, so this one keeps to our metric unit. Only our own unit, or our
  // own number in another, is rounded as it stands.
  if unit == @unit { return Gross { ..self, amount } }
  Gross { amount, unit, rounded_in: if is_rounded and amount != @amount { metric } else { unit } }
}

// Nothing may depend on whether they give a weight in grams or in kilograms, so both are worked as
// the same figure. That's our number if some unit makes it so, and otherwise it's in our metric
// unit. Any other weight is left alone, since one in troy ounces is never converted.
fn worked_as(theirs: Mass, our_amount: Weight, metric: Unit) -> Mass {
  claim result.weighs(theirs)

  if theirs.unit is not :gram | :kilogram { return theirs }
  var forms = Unit.all.map(unit => Mass { amount: our_amount, unit })
  if Weight.of(theirs.in_unit(metric)) is some(amount) { forms.push(Mass { amount, unit: metric }) }
  forms.first_where(form => form.weighs(theirs)) else theirs
}

// A weight is quoted as their paperwork has it, if it does. A Gross can't keep that figure itself,
// since it may have been guessed before their line was read.
pub fn Gross.quoted(self, on_paper: Mass?) -> Mass {
  if on_paper is some(theirs) and theirs.weighs(@mass()) { theirs } else { @mass() }
}

// Rounds a pure weight that was worked out from this gross weight.
pub fn Gross.rounded(self, pure: FineGrams) -> FineGrams {
  fine_grams(in_units_of(pure, @rounded_in.grams, @rounded_in.places), @rounded_in)
}

// The last place that such a weight is left with.
pub fn Gross.rounded_to(self) -> i128 { @rounded_in.last_place(@rounded_in.places) }
