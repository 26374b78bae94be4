// What's known of the supplier's paperwork, and what it would say if they'd worked in some way.
import json { Json }
import ./figures { Figure, Money, Written, billionths_in }
import ./weights { Mass, Unit, Weight }
import ./worksheet { Conversion, LotAt, Price, Sum, Worksheet }

part agreement

// The kinds of line on an invoice, in the order that they're worked out. `sum` is what the amounts
// above the total add up to. A figure on a line is taken to have at least `places`, so that a rate
// of 3.67 isn't mistaken for 3.6725 written short.
pub table Heading | label: Str         | places: Int {
  weight          | "Gross weight"     | 2
  purity          | "Purity"           | 1
  priced_weight   | "Weight priced"    | 2
  ounces          | "Ounces"           | 2
  price           | "Gold price"       | 2
  premium         | "Premium"          | 2
  rate            | "Exchange rate"    | 4
  charges         | "Other charges"    | 2
  vat             | "VAT rate"         | 1
  sum             | "Sum of the lines" | 2
}

pub Heading is Json

// Each lot has a gross weight and a purity of its own, and the other lines are the parcel's.
pub type Line =
  | weight(LotAt)
  | purity(LotAt)
  | priced_weight
  | ounces
  | price
  | premium
  | rate
  | charges
  | vat
  | sum

pub const all_lines: List<Line> = [
  :weight(0), :weight(1), :weight(2), :weight(3), :weight(4),
  :purity(0), :purity(1), :purity(2), :purity(3), :purity(4),
  :priced_weight, :ounces, :price, :premium, :rate, :charges, :vat, :sum,
]

pub fn Line.heading(self) -> Heading {
  match self {
    :weight(_) => :weight
    :purity(_) => :purity
    :priced_weight => :priced_weight
    :ounces => :ounces
    :price => :price
    :premium => :premium
    :rate => :rate
    :charges => :charges
    :vat => :vat
    :sum => :sum
  }
}

pub fn Line.lot(self) -> LotAt? {
  if self is :weight(lot) | :purity(lot) { lot } else { none }
}

// This puts lines in the order of `all_lines`.
pub fn Line.position(self) -> Int { Int(@heading()) * worksheet.most_lots + (@lot() else 0) }

pub fn Line.is_weight(self) -> Bool { self is :weight(_) | :priced_weight }

// Whether the line's figure follows from the lines above it.
pub fn Line.is_worked_out(self) -> Bool { self is :priced_weight | :ounces }

pub fn Line.applies_to(self, sheet: Worksheet) -> Bool {
  match self {
    :weight(lot) | :purity(lot) => lot < sheet.lots.size
    :ounces => sheet.terms.is_by_the_ounce()
    :rate => sheet.terms.has_exchange()
    else => true
  }
}

// A figure that the clerk has confirmed from their paperwork. Only a weight uses `unit`.
pub data Reading { line: Line, written: Written, unit: Unit = :gram }

// "They don't list this lot" is a gross weight of exactly nothing, which can't be typed.
pub fn Reading.unlisted(lot: LotAt) -> Reading {
  Reading { line: :weight(lot), written: Written { figure: 0, places: figures.most_places } }
}

pub fn Reading.is_unlisted(self) -> Bool { @line is :weight(lot) and self == Reading.unlisted(lot) }

pub fn Reading.mass(self) -> Mass? { Mass { amount: try Weight.of(@written.figure), unit: @unit } }

// The amount on a reading of the sum, which is always a whole number of fils.
pub fn Reading.sum(self) -> Money? {
  if @line != :sum or @written.figure % 0.01 != 0 { return none }
  Money.units(@written.figure.units / 10_000_000)
}

pub fn Reading.places(self) -> Int { max(@written.places, usual_places(@line, @unit)) }

// Everything that's known about one gap. `missing` has the lines that aren't on their paperwork.
pub data Inquiry {
  ours: Worksheet,
  their_total: Sum,
  price_day_before: Price? = none,
  price_day_after: Price? = none,
  readings: List<Reading> = [],
  missing: List<Line> = [],
}

pub fn Inquiry.gap(self) -> Money { @their_total - @ours.total() }

// Whether their paperwork may have the line. A lot that they don't list has no purity.
pub fn Inquiry.may_have(self, line: Line) -> Bool {
  line.applies_to(@ours) and not (line is :purity(lot) and @readings.has(Reading.unlisted(lot)))
}

// The lines that it may have, from the top.
pub fn Inquiry.lines(self) -> List<Line> {
  claim every line: Line { result.has(line) == @may_have(line) }

  all_lines.filter(line => @may_have(line))
}

// Every lot's gross weight and purity.
pub fn Inquiry.lot_lines(self) -> List<Line> { @lines().filter(line => line.lot() is not none) }

pub fn Inquiry.reading_of(self, line: Line) -> Reading? {
  claim (result is none) == (every reading in @readings { reading.line != line })
  claim if result is some(found) { found.line == line and @readings.has(found) }

  @readings.first_where(reading => reading.line == line)
}

// Many invoices go straight from the gross weight and the purity to the ounces. Those three lines
// then stand in for the weight priced.
pub fn Inquiry.skips_priced_weight(self) -> Bool {
  @missing.has(:priced_weight)
    and @reading_of(:priced_weight) is none
    and @ours.terms.is_by_the_ounce()
    and not @missing.has(:ounces)
}

pub fn as_figure(amount: Money) -> Figure {
  Figure.from_decimal(amount, :half_up) else panic("a Sum, or two of them, fits in a Figure")
}

// The figure that a line of their paperwork would have, if they'd worked from `sheet`. It's 0 for a
// lot that they don't list.
pub fn Inquiry.figure_on(self, sheet: Worksheet, line: Line, unit: Unit) -> Figure {
  match line {
    :weight(lot) => sheet.lots.get(lot)?.weight.mass().in_unit(unit) else 0
    :purity(lot) => if sheet.lists(lot) { sheet.lots[lot].purity } else { 0 }
    :priced_weight => sheet.priced_in(unit)
    :ounces => sheet.ounces()
    :price => sheet.price
    :premium => sheet.premium
    :rate => sheet.rate
    :charges => as_figure(sheet.charges)
    :vat => sheet.vat
    :sum => as_figure(@their_total - sheet.slip)
  }
}

// An office that prices by the ounce may print a weight in troy ounces as it converts its own, and
// not exactly. Such a line has a second figure that it may agree with.
fn Inquiry.may_convert(self, line: Line, unit: Unit) -> Bool {
  unit == :troy_ounce and line.is_weight() and @ours.terms.is_by_the_ounce()
}

// The same as `figure_on`, in an office that takes a troy ounce to be what it converts with.
pub fn Inquiry.own_figure_on(self, sheet: Worksheet, line: Line, unit: Unit) -> Figure {
  if not @may_convert(line, unit) { return @figure_on(sheet, line, unit) }
  :weight(lot) = line else return sheet.converted_priced_weight()
  sheet.lots.get(lot)?.converted(sheet.conversion) else 0
}

fn usual_places(line: Line, unit: Unit) -> Int {
  if line.is_weight() { unit.places } else { line.heading().places }
}

// What their paperwork would show on a line, if they'd worked from `sheet`. A figure that's worked
// out gets one more place than usual, and the others are given in full.
pub fn Inquiry.expected(self, sheet: Worksheet, line: Line) -> Reading {
  unit = match line {
    :weight(lot) => sheet.lots.get(lot)?.weight.unit else sheet.unit()
    :priced_weight => sheet.priced_unit()
    else => Unit.gram
  }

  exact = @figure_on(sheet, line, unit)
  places = usual_places(line, unit) + (if line.is_worked_out() { 1 } else { 0 })
  figure = if line.is_worked_out() { figures.rounded(exact, places) } else { exact }
  Reading { line, written: Written { figure, places }, unit }
}
