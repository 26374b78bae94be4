// What's known of the supplier's paperwork, and whether a worksheet agrees with it.
import json { Json }
import ./figures { Figure, Money, Written, billionths_in }
import ./weights { Mass, Unit, Weight }
import ./worksheet { Conversion, LotAt, Price, Sum, Worksheet }

// The kinds of line on an invoice, in the order that they're worked out. `sum` is what the amounts
// above the total add up to. A figure on a line is taken to have at least `places`, so that a rate
// of 3.67 isn't mistaken for 3.6725 written short.
pub table Heading | label: Str         | places: Int {
  weight          | "Gross weight"     | 2
  purity          | "Purity"           | 1
  priced_weight   | "Weight priced"    | 2
  ounces          | "Ounces"           | 2
  price           | "Gold price"       | 2
  premium         | "Premium"          | 2
  rate            | "Exchange rate"    | 4
  charges         | "Other charges"    | 2
  vat             | "VAT rate"         | 1
  sum             | "Sum of the lines" | 2
}

pub Heading is Json

// Each lot has a gross weight and a purity of its own, and the other lines are the parcel's.
pub type Line =
  | weight(LotAt)
  | purity(LotAt)
  | priced_weight
  | ounces
  | price
  | premium
  | rate
  | charges
  | vat
  | sum

pub const all_lines: List<Line> = [
  :weight(0), :weight(1), :weight(2), :weight(3), :weight(4),
  :purity(0), :purity(1), :purity(2), :purity(3), :purity(4),
  :priced_weight, :ounces, :price, :premium, :rate, :charges, :vat, :sum,
]

pub fn Line.heading(self) -> Heading {
  match self {
    :weight(_) => :weight
    :purity(_) => :purity
    :priced_weight => :priced_weight
    :ounces => :ounces
    :price => :price
    :premium => :premium
    :rate => :rate
    :charges => :charges
    :vat => :vat
    :sum => :sum
  }
}

pub fn Line.lot(self) -> LotAt? {
  if self is :weight(lot) | :purity(lot) { lot } else { none }
}

// This puts lines in the order of `all_lines`.
pub fn Line.position(self) -> Int { Int(@heading()) * worksheet.most_lots + (@lot() else 0) }

pub fn Line.is_weight(self) -> Bool { self is :weight(_) | :priced_weight }

// Whether the line's figure follows from the lines above it.
pub fn Line.is_worked_out(self) -> Bool { self is :priced_weight | :ounces }

pub fn Line.applies_to(self, sheet: Worksheet) -> Bool {
  match self {
    :weight(lot) | :purity(lot) => lot < sheet.lots.size
    :ounces => sheet.terms.is_by_the_ounce()
    :rate => sheet.terms.has_exchange()
    else => true
  }
}

// A figure that the clerk has confirmed from their paperwork. Only a weight uses `unit`.
pub data Reading { line: Line, written: Written, unit: Unit = :gram }

// "They don't list this lot" is a gross weight of exactly nothing, which can't be typed.
pub fn Reading.unlisted(lot: LotAt) -> Reading {
  Reading { line: :weight(lot), written: Written { figure: 0, places: figures.most_places } }
}

pub fn Reading.is_unlisted(self) -> Bool { @line is :weight(lot) and self == Reading.unlisted(lot) }

pub fn Reading.mass(self) -> Mass? { Mass { amount: try Weight.of(@written.figure), unit: @unit } }

// Everything that's known about one gap. `missing` has the lines that aren't on their paperwork.
pub data Inquiry {
  ours: Worksheet,
  their_total: Sum,
  price_day_before: Price? = none,
  price_day_after: Price? = none,
  readings: List<Reading> = [],
  missing: List<Line> = [],
}

pub fn Inquiry.gap(self) -> Money { @their_total - @ours.total() }

// Whether their paperwork may have the line. A lot that they don't list has no purity.
pub fn Inquiry.may_have(self, line: Line) -> Bool {
  line.applies_to(@ours) and not (line is :purity(lot) and @readings.has(Reading.unlisted(lot)))
}

// The lines that it may have, from the top.
pub fn Inquiry.lines(self) -> List<Line> {
  claim every line: Line { result.has(line) == @may_have(line) }

  all_lines.filter(line => @may_have(line))
}

// Every lot's gross weight and purity.
pub fn Inquiry.lot_lines(self) -> List<Line> { @lines().filter(line => line.lot() is not none) }

pub fn Inquiry.reading_of(self, line: Line) -> Reading? {
  claim (result is none) == (every reading in @readings { reading.line != line })
  claim if result is some(found) { found.line == line and @readings.has(found) }

  @readings.first_where(reading => reading.line == line)
}

// Many invoices go straight from the gross weight and the purity to the ounces. Those three lines
// then stand in for the weight priced.
pub fn Inquiry.skips_priced_weight(self) -> Bool {
  @missing.has(:priced_weight)
    and @reading_of(:priced_weight) is none
    and @ours.terms.is_by_the_ounce()
    and not @missing.has(:ounces)
}

pub fn as_figure(amount: Money) -> Figure {
  Figure.from_decimal(amount, :half_up) else panic("a Sum, or two of them, fits in a Figure")
}

// The figure that a line of their paperwork would have, if they'd worked from `sheet`. It's 0 for a
// lot that they don't list.
pub fn Inquiry.figure_on(self, sheet: Worksheet, line: Line, unit: Unit) -> Figure {
  match line {
    :weight(lot) => sheet.lots.get(lot)?.weight.mass().in_unit(unit) else 0
    :purity(lot) => if sheet.lists(lot) { sheet.lots[lot].purity } else { 0 }
    :priced_weight => sheet.priced_in(unit)
    :ounces => sheet.ounces()
    :price => sheet.price
    :premium => sheet.premium
    :rate => sheet.rate
    :charges => as_figure(sheet.charges)
    :vat => sheet.vat
    :sum => as_figure(@their_total - sheet.slip)
  }
}

// Whether a weight in `unit` may have been converted as the ounces are, and not exactly.
fn Inquiry.may_convert_to(self, unit: Unit) -> Bool {
  unit == :troy_ounce and @ours.terms.is_by_the_ounce()
}

// The same as `figure_on`, in an office that takes a troy ounce to be what it converts with.
pub fn Inquiry.own_figure_on(self, sheet: Worksheet, line: Line, unit: Unit) -> Figure {
  match line {
    :weight(lot) if @may_convert_to(unit) and lot < sheet.lots.size =>
      sheet.lots[lot].converted(sheet.conversion)
    :priced_weight if @may_convert_to(unit) => sheet.converted_priced_weight()
    else => @figure_on(sheet, line, unit)
  }
}

fn usual_places(line: Line, unit: Unit) -> Int {
  if line.is_weight() { unit.places } else { line.heading().places }
}

// What their paperwork would show on a line, if they'd worked from `sheet`. A figure that's worked
// out gets one more place than usual, and the others are given in full.
pub fn Inquiry.expected(self, sheet: Worksheet, line: Line) -> Reading {
  unit = match line {
    :weight(lot) => sheet.lots.get(lot)?.weight.unit else sheet.unit()
    :priced_weight => sheet.priced_unit()
    else => Unit.gram
  }

  exact = @figure_on(sheet, line, unit)
  places = usual_places(line, unit) + (if line.is_worked_out() { 1 } else { 0 })
  figure = if line.is_worked_out() { figures.rounded(exact, places) } else { exact }
  Reading { line, written: Written { figure, places }, unit }
}

// Paperwork rounds what it shows, so a figure agrees with a reading if it rounds to that reading.
pub fn Reading.agrees_with(self, figure: Figure) -> Bool {
  claim if figure == @written.figure { result }

  // It's never out by more than half of the last place, and anything nearer than that agrees.
  spec off = (figure.units - @written.figure.units).abs()
  spec last_place = min(billionths_in(@written.places), roughest_place(@line, @unit))
  claim if result { 2 * off <= last_place }
  claim if 2 * off < last_place and @written.figure.units % last_place == 0 { result }

  // However short the reading is, it can't hide more than half a gram of gold, or any of the
  // differences between one dealer's exchange rate and the next.
  claim if result and @line.is_weight() { off * @unit.grams.units <= 500_000_000 * 1_000_000_000 }
  claim if result and @line == :rate { -0.00005 <= figure - @written.figure <= 0.00005 }
  claim if result { -0.05 <= figure - @written.figure <= 0.05 }

  // A figure that's worked out has been rounded to nine places, which may have made it a tie.
  is_tie = 2 * @distance_to(figure) == billionths_in(@places())
  figure == @written.figure
    or figures.rounded(figure, @places()) == @written.figure
    or (is_tie and @line.is_worked_out())
}

fn Reading.distance_to(self, figure: Figure) -> i128 {
  (i128(figure.units) - @written.figure.units).abs()
}

// Whether the reading could be `figure`, if that's the sum of so many parts and each was rounded.
pub fn Reading.may_round(self, figure: Figure, parts: Int) -> Bool {
  2 * @distance_to(figure) <= parts * billionths_in(@places())
}

pub fn Reading.places(self) -> Int { max(@written.places, usual_places(@line, @unit)) }

// The roughest that a line is ever read, in billionths. This is stated apart from the tables of
// lines and units, so that a slip in one of those is caught.
spec fn roughest_place(line: Line, unit: Unit) -> Int {
  match line {
    :purity(_) | :vat => 100_000_000
    :rate => 100_000
    :weight(_) | :priced_weight => if unit == :kilogram { 1_000_000 } else { 10_000_000 }
    else => 10_000_000
  }
}

// How far apart rounding alone can put two totals. A total with no fils may have been rounded off
// to the dirham, and any other can only be out by the rounding of its lines.
fn tolerance(printed: Money) -> Money {
  claim 0.05 <= result <= 0.50
  claim if printed % 1 != 0 { result == 0.05 }

  if printed.units % 100 == 0 { 0.50 } else { 0.05 }
}

pub fn comes_to(amount: Money, printed: Money) -> Bool {
  (printed - amount).abs() <= tolerance(printed)
}

// The amount on a reading of the sum, which is always a whole number of fils.
pub fn Reading.sum(self) -> Money? {
  if @line != :sum or @written.figure % 0.01 != 0 { return none }
  Money.units(@written.figure.units / 10_000_000)
}

// Whether `sheet` gives their total, and its lines give the sum if that has been read.
pub fn Inquiry.is_matched_by(self, sheet: Worksheet) -> Bool {
  total = sheet.total()
  comes_to(total, @their_total) and @readings.all(reading => {
    reading.line != :sum or (reading.sum() is some(sum) and comes_to(total - sheet.slip, sum))
  })
}

// Whether the reading is a sum that differs from their total only by rounding.
pub fn Inquiry.is_rounded_off(self, reading: Reading) -> Bool {
  reading.sum() is some(sum) and comes_to(sum, @their_total)
}

// Whether the reading has the figure that `sheet` gives. A weight in troy ounces may have been
// converted exactly or in the sheet's own way, and their paperwork doesn't say which.
pub fn Inquiry.fits(self, sheet: Worksheet, reading: Reading) -> Bool {
  reading.agrees_with(@figure_on(sheet, reading.line, reading.unit))
    or (@may_convert_to(reading.unit)
      and reading.agrees_with(@own_figure_on(sheet, reading.line, reading.unit)))
}

pub fn Inquiry.contradicts(self, sheet: Worksheet, reading: Reading) -> Bool {
  spec agrees = reading.agrees_with(@figure_on(sheet, reading.line, reading.unit))
  spec agrees_as_converted = reading.agrees_with(@own_figure_on(sheet, reading.line, reading.unit))
  claim if reading.line != :sum { result == not (agrees or agrees_as_converted) }
  claim if reading.line != :sum and not (reading.line.is_weight() and reading.unit == :troy_ounce) {
    result == not agrees
  }

  // The ounces that they price are a true figure for the weight priced.
  claim if reading.line == :priced_weight and reading.unit == :troy_ounce {
    if @ours.terms.is_by_the_ounce() and sheet.stated_ounces is none {
      not (result and reading.agrees_with(sheet.ounces()))
    }
  }

  if @fits(sheet, reading) { return false }

  // To round off a total isn't a slip, so lines that come to the sum need none.
  is_their_sum = reading.sum() is some(sum) and sheet.slip == 0 and comes_to(sheet.total(), sum)
  not (is_their_sum and @is_rounded_off(reading))
}

// Whether the reading contradicts `sheet`, whichever way it converts to ounces. No mix-up further
// down the page can put that right.
pub fn Inquiry.rules_out(self, sheet: Worksheet, reading: Reading) -> Bool {
  claim result == is_past_mending(self, sheet, reading)

  if reading.line.is_weight() and @may_convert_to(reading.unit) {
    Conversion.all.all(conversion => not @fits(Worksheet { ..sheet, conversion }, reading))
  } else {
    @contradicts(sheet, reading)
  }
}

// What `rules_out` decides, for the proof that the search misses nothing.
pub spec fn is_past_mending(inquiry: Inquiry, sheet: Worksheet, reading: Reading) -> Bool {
  inquiry.contradicts(sheet, reading)
    and (not reading.line.is_weight() or every conversion: Conversion {
      inquiry.contradicts(Worksheet { ..sheet, conversion }, reading)
    })
}

// Whether the reading is the very figure that `sheet` has, with nothing rounded away.
pub fn Inquiry.is_printed(self, sheet: Worksheet, reading: Reading) -> Bool {
  @figure_on(sheet, reading.line, reading.unit) == reading.written.figure
}

// Whether `sheet` could have led to the reading, in an office that cuts its figures short or rounds
// them twice.
pub fn Inquiry.is_near(self, sheet: Worksheet, reading: Reading) -> Bool {
  claim if not @contradicts(sheet, reading) { result }

  off = min(
    reading.distance_to(@figure_on(sheet, reading.line, reading.unit)),
    reading.distance_to(@own_figure_on(sheet, reading.line, reading.unit)),
  )

  off < billionths_in(reading.places()) or not @contradicts(sheet, reading)
}

// Whether `sheet` agrees with every confirmed figure.
pub fn Inquiry.allows(self, sheet: Worksheet) -> Bool {
  claim result == (every reading in @readings { not @contradicts(sheet, reading) })

  not @readings.any(reading => @contradicts(sheet, reading))
}

// Whether `sheet` may be shown as a part of the way to their total. Its lines needn't come to a sum
// that's just their total before rounding, since what they lack is the unexplained remainder.
pub fn Inquiry.allows_as_part(self, sheet: Worksheet) -> Bool {
  claim result == every reading in @readings {
    not @contradicts(sheet, reading) or (sheet.slip == 0 and @is_rounded_off(reading))
  }

  not @readings.any(reading => {
    @contradicts(sheet, reading) and not (sheet.slip == 0 and @is_rounded_off(reading))
  })
}
