// Whether a worksheet agrees with their paperwork. There are two kinds of question.
//
// The `prints_` ones ask how close a line's figure is, and each lets in more than the one before:
// exactly, rounded, and roughly.
//
// The rest ask whether a worksheet can stand. It `contradicts` a reading unless it prints that once
// it's rounded, or the reading is a sum that was rounded off to their total. The others are that
// question for every reading, or with more steps still to come.
part of paperwork

// One figure

// Paperwork rounds what it shows, so a figure agrees with a reading if it rounds to that reading.
pub fn Reading.agrees_with(self, figure: Figure) -> Bool {
  claim if figure == @written.figure { result }

  // It's never out by more than half of the last place, and anything nearer than that agrees.
  spec off = (figure.units - @written.figure.units).abs()
  spec last_place = min(billionths_in(@written.places), roughest_place(@line, @unit))
  claim if result { 2 * off <= last_place }
  claim if 2 * off < last_place and @written.figure.units % last_place == 0 { result }

  // However short the reading is, it can't hide more than half a gram of gold, or any of the
  // differences between one dealer's exchange rate and the next.
  claim if result and @line.is_weight() { off * @unit.grams.units <= 500_000_000 * 1_000_000_000 }
  claim if result and @line == :rate { -0.00005 <= figure - @written.figure <= 0.00005 }
  claim if result { -0.05 <= figure - @written.figure <= 0.05 }

  // A figure that's worked out has been rounded to nine places, which may have made it a tie.
  is_tie = 2 * @distance_to(figure) == billionths_in(@places())
  figure == @written.figure
    or figures.rounded(figure, @places()) == @written.figure
    or (is_tie and @line.is_worked_out())
}

fn Reading.distance_to(self, figure: Figure) -> i128 {
  (i128(figure.units) - @written.figure.units).abs()
}

// Whether the reading could be `figure`, if that's the sum of so many parts and each was rounded.
pub fn Reading.may_round(self, figure: Figure, parts: Int) -> Bool {
  2 * @distance_to(figure) <= parts * billionths_in(@places())
}

// The roughest that a line is ever read, in billionths. This is stated apart from the tables of
// lines and units, so that a slip in one of those is caught.
spec fn roughest_place(line: Line, unit: Unit) -> Int {
  match line {
    :purity(_) | :vat => 100_000_000
    :rate => 100_000
    :weight(_) | :priced_weight => if unit == :kilogram { 1_000_000 } else { 10_000_000 }
    else => 10_000_000
  }
}

// Two totals

// How far apart rounding alone can put two totals. A total with no fils may have been rounded off
// to the dirham, and any other can only be out by the rounding of its lines.
fn tolerance(printed: Money) -> Money {
  claim 0.05 <= result <= 0.50
  claim if printed % 1 != 0 { result == 0.05 }

  if printed.units % 100 == 0 { 0.50 } else { 0.05 }
}

pub fn comes_to(amount: Money, printed: Money) -> Bool {
  (printed - amount).abs() <= tolerance(printed)
}

// Whether `sheet` gives their total, and its lines give the sum if that has been read.
pub fn Inquiry.is_matched_by(self, sheet: Worksheet) -> Bool {
  total = sheet.total()
  comes_to(total, @their_total) and @readings.all(reading => {
    reading.line != :sum or (reading.sum() is some(sum) and comes_to(total - sheet.slip, sum))
  })
}

// How close a line is

// Whether the reading is the very figure that `sheet` has, with nothing rounded away.
pub fn Inquiry.prints_exactly(self, sheet: Worksheet, reading: Reading) -> Bool {
  @figure_on(sheet, reading.line, reading.unit) == reading.written.figure
}

// Whether a figure that `sheet` has rounds to the reading.
pub fn Inquiry.prints_rounded(self, sheet: Worksheet, reading: Reading) -> Bool {
  @has_figure(sheet, reading, figure => reading.agrees_with(figure))
}

// Whether `sheet` could have led to the reading, in an office that cuts its figures short or rounds
// them twice.
pub fn Inquiry.prints_roughly(self, sheet: Worksheet, reading: Reading) -> Bool {
  claim if not @contradicts(sheet, reading) { result }

  last_place = billionths_in(reading.places())
  @has_figure(sheet, reading, figure => reading.distance_to(figure) < last_place)
    or not @contradicts(sheet, reading)
}

// Whether `sheet` has a close enough figure for the reading's line. Their paperwork doesn't say how
// a weight got into troy ounces, so that's tried both exactly and as the sheet converts.
fn Inquiry.has_figure(
  self,
  sheet: Worksheet,
  reading: Reading,
  is_close: fn(Figure) -> Bool,
) -> Bool {
  (line, unit) = (reading.line, reading.unit)
  is_close(@figure_on(sheet, line, unit))
    or (@may_convert(line, unit) and is_close(@own_figure_on(sheet, line, unit)))
}

// Whether a worksheet can stand

// A worksheet `leaves_remainder` if the reading is a sum that was only rounded off to their total,
// and its own lines don't come to that. More steps, or a remainder, could still make it up.
pub type Agreement = agrees | leaves_remainder | differs

pub fn Inquiry.agreement(self, sheet: Worksheet, reading: Reading) -> Agreement {
  if @prints_rounded(sheet, reading) { return :agrees }

  // To round off a total isn't a slip, so lines that come to such a sum need none.
  sum = reading.sum() else return :differs
  if sheet.slip != 0 or not comes_to(sum, @their_total) { return :differs }
  if comes_to(sheet.total(), sum) { :agrees } else { :leaves_remainder }
}

pub fn Inquiry.contradicts(self, sheet: Worksheet, reading: Reading) -> Bool {
  spec agrees = reading.agrees_with(@figure_on(sheet, reading.line, reading.unit))
  spec agrees_as_converted = reading.agrees_with(@own_figure_on(sheet, reading.line, reading.unit))
  claim if reading.line != :sum { result == not (agrees or agrees_as_converted) }
  claim if reading.line != :sum and not (reading.line.is_weight() and reading.unit == :troy_ounce) {
    result == not agrees
  }

  // The ounces that they price are a true figure for the weight priced.
  claim if reading.line == :priced_weight and reading.unit == :troy_ounce {
    if @ours.terms.is_by_the_ounce() and sheet.stated_ounces is none {
      not (result and reading.agrees_with(sheet.ounces()))
    }
  }

  @agreement(sheet, reading) != :agrees
}

// Whether the reading contradicts `sheet`, and no mix-up further down the page can put that right.
// Only another conversion could, on a line that may be converted.
pub fn Inquiry.contradicts_for_good(self, sheet: Worksheet, reading: Reading) -> Bool {
  claim result == is_past_mending(self, sheet, reading)

  if not @may_convert(reading.line, reading.unit) { return @contradicts(sheet, reading) }
  Conversion.all.all(conversion => @contradicts(Worksheet { ..sheet, conversion }, reading))
}

// What `contradicts_for_good` decides, for the proof that the search misses nothing.
pub spec fn is_past_mending(inquiry: Inquiry, sheet: Worksheet, reading: Reading) -> Bool {
  inquiry.contradicts(sheet, reading)
    and (not reading.line.is_weight() or every conversion: Conversion {
      inquiry.contradicts(Worksheet { ..sheet, conversion }, reading)
    })
}

// Whether `sheet` contradicts no confirmed figure.
pub fn Inquiry.agrees_throughout(self, sheet: Worksheet) -> Bool {
  claim result == (every reading in @readings { not @contradicts(sheet, reading) })

  not @readings.any(reading => @contradicts(sheet, reading))
}

// Whether `sheet` may be shown as a part of the way to their total.
pub fn Inquiry.agrees_but_for_remainder(self, sheet: Worksheet) -> Bool {
  claim result == every reading in @readings {
    not @contradicts(sheet, reading) or (sheet.slip == 0 and @is_rounded_off(reading))
  }

  @readings.all(reading => @agreement(sheet, reading) != :differs)
}

// Whether the reading is a sum that differs from their total only by rounding.
pub spec fn Inquiry.is_rounded_off(self, reading: Reading) -> Bool {
  reading.sum() is some(sum) and comes_to(sum, @their_total)
}
