// How figures and methods are quoted, each with its unit.
import ../rules/figures { Figure, Money, show }
import ../rules/paperwork { Heading, Reading }
import ../rules/weights { Mass, Unit }
import ../rules/worksheet { Basis, Conversion, Lot, Rate, Terms, Worksheet }

pub fn money(amount: Money, terms: Terms) -> Text {
  "{terms.currency} {figures.show_money(amount)}"
}

// The bridge and the query both say this when they're in dollars.
pub fn converted_at(rate: Rate) -> Text {
  "Dollars are converted from dirhams at our exchange rate of {figure(:rate, rate, :ounces_in_dirhams)}."
}

// The unit of a line that isn't a weight.
pub fn unit_of(heading: Heading, terms: Terms) -> Text {
  match heading {
    :weight | :priced_weight => ""
    :purity => "fine"
    :ounces => "oz"
    :price | :premium => "{terms.quoted_in}/{terms.per}"
    :rate => "AED/USD"
    :charges | :sum => terms.currency
    :vat => "%"
  }
}

pub fn figure(heading: Heading, value: Figure, terms: Terms) -> Text {
  with_unit(show(value, heading.places), heading, terms)
}

fn with_unit(number: Str, heading: Heading, terms: Terms) -> Text {
  match heading {
    :vat => "{number.strip_suffix(".0") else number}%"
    :rate => number
    :charges | :sum => "{terms.currency} {number}"
    else => "{number} {unit_of(heading, terms)}"
  }
}

pub fn reading(it: Reading, terms: Terms) -> Text {
  if it.is_unlisted() { return "not listed" }
  if it.line.is_weight() {
    return "{show(it.written.figure, it.written.places)} {it.unit.symbol}"
  }

  heading = it.line.heading()
  with_unit(show(it.written.figure, max(it.written.places, heading.places)), heading, terms)
}

pub fn mass(weight: Mass) -> Text {
  "{show(weight.amount, weight.unit.places)} {weight.unit.symbol}"
}

pub fn lot_figures(lot: Lot) -> Text { "{mass(lot.weight.mass())} at {show(lot.purity, 1)} fine" }

// With so many more places than usual, ordinary lots' pure weights are exact, and are seen to add
// up.
const more_places_for_lots = 4

pub fn worked_weight(ours: Worksheet) -> Text {
  more_places = if ours.lots.size == 1 { 1 } else { more_places_for_lots }
  worked_out(ours.priced_weight(), ours.priced_unit(), more_places)
}

pub fn pure_weight(lot: Lot, priced: Basis) -> Text {
  worked_out(lot.pure_weight(priced), lot.weight.unit, more_places_for_lots)
}

fn worked_out(weight: Figure, unit: Unit, more_places: Int) -> Text {
  "{show(figures.rounded(weight, unit.places + more_places), 0)} {unit.symbol}"
}

pub table basis(it: Basis) -> Str {
  :pure         => "the pure weight"
  :pure_rounded => "the pure weight after rounding"
  :gross        => "the gross weight"
  :purity_twice => "the pure weight times the purity again"
}

pub table conversion(it: Conversion) -> Str {
  :exact          => "31.1034768 g to the ounce"
  :three_places   => "ounces to 3 places"
  :two_places     => "ounces to 2 places"
  :at_31_1035     => "31.1035 g to the ounce"
  :at_31_1        => "31.1 g to the ounce"
  :ordinary_ounce => "28.3495 g to the ounce"
}
