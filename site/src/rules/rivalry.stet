// An invoice prints figures, and not how they were reached. A step's rivals are the other ways in
// which its line could have come to say what it does. It's on paper once that line rules out all of
// its `rivals`, or else once their total rules out all of its `rivals_for_total`.
//
// - A step in a given figure has that figure as it's printed for a rival, unless it has just that.
// - One in the weight priced has the other ways to that weight, each with any way on to the ounces.
// - One in the ounces has the other conversions, of any weight that prints as their weight priced.
// - With no weight priced, either of those has the other ways from the lots to the ounces.
//
// A way may start from the lots as the other steps leave them, as they're printed, or as we weigh
// them.
import ./figures { Figure }
import ./mix_ups { Change, MixUp, applied, changed, step_to }
import ./paperwork { Inquiry, Line, Reading }
import ./weights { Gross, Mass, Unit, Weight }
import ./worksheet { Basis, Conversion, Lot, Worksheet }

// Whether one line is enough to show that `change` was made in `before`, and nothing else like it.
pub fn is_singled_out(
  inquiry: Inquiry,
  before: Worksheet,
  change: Change,
  reading: Reading,
) -> Bool {
  inquiry.contradicts(before, reading)
    and not inquiry.contradicts(changed(before, change), reading)
    and rivals(inquiry, before, change, reading)
      .all(rival => not inquiry.prints_roughly(rival, reading))
}

// The worksheets that they may have had in place of `before` with `change` made in it. `reading` is
// of the line that the change is judged by.
pub fn rivals(
  inquiry: Inquiry,
  before: Worksheet,
  change: Change,
  reading: Reading,
) -> List<Worksheet> {
  // Another size of ounce is always a rival, on the weight as it's printed too.
  claim if change is :conversion(conversion) {
    every other: Conversion {
      if other.grams != conversion.grams {
        result.has(changed(before, :conversion(other)))
          and result.has(changed(as_printed(inquiry, before, :priced_weight), :conversion(other)))
      }
    }
  }

  // Gross and pure are always each other's rivals.
  claim if change == :basis(:gross) {
    result.has(changed(before, :basis(:pure)))
      and result.has(changed(before, :basis(:pure_rounded)))
  }

  claim if change is :basis(basis) and basis != :gross {
    result.has(changed(before, :basis(:gross)))
  }

  // A figure that isn't the one on the paper has that one for its rival.
  claim if change is not :basis(_) | :conversion(_) {
    result.is_empty() == inquiry.prints_exactly(changed(before, change), reading)
  }

  // With no weight priced, the ounces may come from any weight, converted in any way.
  claim if inquiry.skips_priced_weight() {
    every basis: Basis {
      every conversion: Conversion {
        if is_belied_by(change, before, basis, conversion) {
          result.has(Worksheet { ..before, basis, conversion })
        }
      }
    }
  }

  match change {
    :basis(basis) if inquiry.skips_priced_weight() =>
      basis_rivals_by_ounces(inquiry, before, basis, reading)
    :basis(basis) => basis_rivals(inquiry, before, basis, reading)
    :conversion(conversion) => conversion_rivals(inquiry, before, conversion, reading)
    else => figure_rivals(inquiry, before, change, reading)
  }
}

// Whether it would be untrue to say that `change` was made, if they had worked in this way.
spec fn is_belied_by(
  change: Change,
  before: Worksheet,
  basis: Basis,
  conversion: Conversion,
) -> Bool {
  match change {
    :basis(:pure) => basis is :gross | :purity_twice or basis == before.basis
    :basis(named) => basis != named
    :conversion(:three_places) => conversion.places > 3
    :conversion(named) => conversion != named
    else => false
  }
}

// What their total has to rule out, if the line is too rough to single the change out.
pub fn rivals_for_total(
  inquiry: Inquiry,
  before: Worksheet,
  change: Change,
  reading: Reading,
) -> List<Worksheet> {
  claim result.has(before)
  claim every rival in rivals(inquiry, before, change, reading) { result.has(rival) }

  var sheets = rivals(inquiry, before, change, reading) + [before]

  // If the line is only a rounding of this figure, they may have priced just what they printed.
  if not inquiry.prints_exactly(changed(before, change), reading) {
    sheets.push(as_printed(inquiry, before, reading.line))
  }

  // A weight in troy ounces that's rounded in our unit may come to just our pure weight, and differ
  // only in not being converted with our shortened ounce.
  if change is :weight(_, weight) and weight.rounded_in != weight.unit {
    sheets.push(changed(before, :conversion(:exact)))
  }

  sheets
}

// A step in a given figure

fn figure_rivals(
  inquiry: Inquiry,
  before: Worksheet,
  change: Change,
  reading: Reading,
) -> List<Worksheet> {
  if inquiry.prints_exactly(changed(before, change), reading) { return [] }
  printed = as_printed(inquiry, before, reading.line)
  if change is :weight(_, _) { [printed, on_their_scales(inquiry, before)] } else { [printed] }
}

// A step in the weight priced

// Whether a line that was worked out by `other` would make it untrue to name `method`. One that
// only rounds further wouldn't.
table is_basis_rival(method: Basis, other: Basis) -> Bool {
  :pure | :pure_rounded => false
  _     | _             => method != other
}

// `reading` is of their weight priced.
fn basis_rivals(
  inquiry: Inquiry,
  before: Worksheet,
  basis: Basis,
  reading: Reading,
) -> List<Worksheet> {
  claim has_other_bases(result, before, basis)

  var sheets = ways_to_weight(inquiry, before, basis, reading)

  // A gross weight that's printed short may have lost just what the purity would take off it.
  printed = on_their_scales(inquiry, before)
  if basis != :pure and printed != before {
    sheets += ways_to_weight(inquiry, printed, basis, reading)
  }

  sheets + from_our_weights(inquiry, before, start => {
    with_other_ounces(inquiry, start) + ways_to_weight(inquiry, start, basis, reading)
  })
}

// The ways from the lots in `start` to a weight priced that would make it untrue to name `basis`.
fn ways_to_weight(
  inquiry: Inquiry,
  start: Worksheet,
  basis: Basis,
  reading: Reading,
) -> List<Worksheet> {
  claim has_other_bases(result, start, basis)

  ways = other_bases(start, basis)
    + rounded_in_their_unit(start, basis, reading)
    + rounded_to_printed_places(inquiry, start, basis, reading)
    + only_converted(start, reading)
    + finer_gold(inquiry, start, basis, reading)
  ways + ways.flat_map(way => with_other_ounces(inquiry, way))
}

fn other_bases(start: Worksheet, basis: Basis) -> List<Worksheet> {
  claim has_other_bases(result, start, basis)

  Basis.all
    .filter(other => is_basis_rival(basis, other))
    .map(other => changed(start, :basis(other)))
}

spec fn has_other_bases(sheets: [Worksheet], start: Worksheet, basis: Basis) -> Bool {
  every other: Basis {
    if is_basis_rival(basis, other) { sheets.has(Worksheet { ..start, basis: other }) }
  }
}

// They may round each lot's pure weight in the unit of their weight priced.
fn rounded_in_their_unit(start: Worksheet, basis: Basis, reading: Reading) -> List<Worksheet> {
  unit = reading.unit
  if is_rounding_a_rival(start, basis, unit.last_place(unit.places)) {
    reweighed(start, unit)
  } else {
    []
  }
}

// In another unit than ours, they may round it to just as many places as they print.
fn rounded_to_printed_places(
  inquiry: Inquiry,
  start: Worksheet,
  basis: Basis,
  reading: Reading,
) -> List<Worksheet> {
  unit = reading.unit
  is_rival = unit != inquiry.ours.unit()
    and is_rounding_a_rival(start, basis, unit.last_place(reading.places()))
    and reading.may_round(changed(start, :basis(:pure)).priced_in(unit), start.lots.size)
  if is_rival { [as_printed(inquiry, start, :priced_weight)] } else { [] }
}

// Whether rounding the pure weight to `last_place` would make it untrue to name `basis`. That goes
// for "more places" too, if it's rougher than `start` rounds.
fn is_rounding_a_rival(start: Worksheet, basis: Basis, last_place: i128) -> Bool {
  if is_basis_rival(basis, :pure_rounded) { return true }
  start.basis == :pure_rounded and start.lots.any(lot => {
    lot.weight.amount != 0 and last_place > lot.weight.rounded_to()
  })
}

// A weight in troy ounces may differ from ours only in how it was converted.
fn only_converted(start: Worksheet, reading: Reading) -> List<Worksheet> {
  if reading.unit == :troy_ounce { [start] } else { [] }
}

// An unread purity may be so fine that the gold weighs much the same pure as gross, and just the
// same once it's rounded.
fn finer_gold(
  inquiry: Inquiry,
  start: Worksheet,
  basis: Basis,
  reading: Reading,
) -> List<Worksheet> {
  if basis != :gross { return [] }
  if not inquiry.lines().any(line => line is :purity(_) and inquiry.reading_of(line) is none) {
    return []
  }

  lots = start.lots.map(lot => Lot { ..lot, purity: max(lot.purity, 999.9) })
  fine = Worksheet { ..start, basis: :pure, lots }
  [fine, Worksheet { ..fine, basis: :pure_rounded }] + reweighed(fine, reading.unit)
}

// The worksheet of an office that weighs in `unit`, and rounds each lot's pure weight in it.
// There's none if a lot is too heavy to be written so.
fn reweighed(sheet: Worksheet, unit: Unit) -> List<Worksheet> {
  var lots = copy sheet.lots
  for edit lot in lots {
    amount = Weight.of(lot.weight.mass().in_unit(unit)) else return []
    lot.weight = Gross(amount, unit)
  }

  [Worksheet { ..sheet, lots, basis: :pure_rounded }]
}

// Another way with the ounces can make up for a small difference in the weight.
fn with_other_ounces(inquiry: Inquiry, sheet: Worksheet) -> List<Worksheet> {
  converted(sheet, Conversion.all) + [as_printed(inquiry, sheet, :ounces)]
}

// A step that shows only in the ounces

// The same as `is_basis_rival`, for the ounces.
table is_conversion_rival(method: Conversion, other: Conversion) -> Bool {
  :three_places | :two_places => false
  _             | _           => method != other
}

fn conversions_against(method: Conversion) -> List<Conversion> {
  claim every other: Conversion {
    if is_conversion_rival(method, other) { result.has(other) }
  }

  Conversion.all.filter(other => is_conversion_rival(method, other))
}

// `reading` is of their ounces.
fn conversion_rivals(
  inquiry: Inquiry,
  before: Worksheet,
  conversion: Conversion,
  reading: Reading,
) -> List<Worksheet> {
  claim if inquiry.skips_priced_weight() {
    every basis: Basis {
      every other: Conversion {
        if is_conversion_rival(conversion, other) {
          result.has(Worksheet { ..before, basis, conversion: other })
        }
      }
    }
  }

  others = conversions_against(conversion)
  if inquiry.skips_priced_weight() { return ways_to_ounces(inquiry, before, Basis.all, others) }
  converted(before, others)
    + converted(as_printed(inquiry, before, :priced_weight), others)
    + alike_in_weight(inquiry, before, reading.written.figure, others)
}

// A printed weight hides the places that were rounded away, so several weights may lie behind it.
// Until every gross weight and purity has been read, so may whichever gives the printed ounces.
fn alike_in_weight(
  inquiry: Inquiry,
  sheet: Worksheet,
  ounces: Figure,
  conversions: [Conversion],
) -> List<Worksheet> {
  reading = inquiry.reading_of(:priced_weight) else return []
  var sheets = [sheet, on_their_scales(inquiry, sheet)].flat_map(start => {
    Basis.all.map(basis => Worksheet { ..start, basis, stated_weight: none })
  })

  if inquiry.lot_lines().any(line => inquiry.reading_of(line) is none) {
    for conversion in Conversion.all {
      amount = Weight.of(ounces.mul(conversion.grams, :half_up) else continue) else continue
      sheets.push(changed(sheet, :stated_weight(Mass { amount, unit: :gram })))
    }
  }

  sheets
    .flat_map(other => converted(other, conversions))
    .filter(other => inquiry.prints_roughly(other, reading))
}

// With no weight priced, our own basis is a rival too, since another conversion may make up for it.
fn basis_rivals_by_ounces(
  inquiry: Inquiry,
  before: Worksheet,
  basis: Basis,
  reading: Reading,
) -> List<Worksheet> {
  claim every other: Basis {
    every conversion: Conversion {
      if other == before.basis or is_basis_rival(basis, other) {
        result.has(Worksheet { ..before, basis: other, conversion })
      }
    }
  }

  others = Basis.all.filter(other => other == before.basis or is_basis_rival(basis, other))
  ways = ways_to_ounces(inquiry, before, others, Conversion.all)

  // Any way that comes near the ounces may have gone on to price them as they're printed.
  is_reached = ways.any(way => inquiry.prints_roughly(way, reading))
  if is_reached { ways + [as_printed(inquiry, before, :ounces)] } else { ways }
}

// Each of the bases with each of the conversions. They may start from any set of lots.
fn ways_to_ounces(
  inquiry: Inquiry,
  sheet: Worksheet,
  bases: [Basis],
  conversions: [Conversion],
) -> List<Worksheet> {
  claim every basis in bases {
    every conversion in conversions { result.has(Worksheet { ..sheet, basis, conversion }) }
  }

  printed = on_their_scales(inquiry, sheet)
  bases.flat_map(basis => {
    converted(Worksheet { ..sheet, basis }, conversions)
      + converted(Worksheet { ..printed, basis }, conversions)
      + from_our_weights(inquiry, Worksheet { ..sheet, basis }, it => converted(it, conversions))
  })
}

fn converted(sheet: Worksheet, conversions: [Conversion]) -> List<Worksheet> {
  conversions.map(conversion => changed(sheet, :conversion(conversion)))
}

// Where a way may start

// The worksheet with one more step of the bridge, which takes a line's figure as it's printed.
fn as_printed(inquiry: Inquiry, sheet: Worksheet, line: Line) -> Worksheet {
  reading = inquiry.reading_of(line) else return sheet
  changed(sheet, step_to(reading, inquiry) else return sheet)
}

// The worksheet with the lots as their own office has them, just as they're printed. Unlike a step,
// this works and rounds each weight in their unit, even if it's exactly ours.
fn on_their_scales(inquiry: Inquiry, sheet: Worksheet) -> Worksheet {
  applied(sheet, inquiry.lot_lines().filter_map(line => {
    reading = try inquiry.reading_of(line)
    change: Change = if line is :weight(lot) and not reading.is_unlisted() {
      :weight(lot, Gross(try Weight.of(reading.written.figure), reading.unit))
    } else {
      try step_to(reading, inquiry)
    }

    MixUp { change, cause: :as_printed }
  }))
}

// A gross weight in another unit may be just ours, as they convert it. This returns the `ways` on
// from our own weights that would print theirs, if `sheet` has others.
fn from_our_weights(
  inquiry: Inquiry,
  sheet: Worksheet,
  ways: fn(Worksheet) -> List<Worksheet>,
) -> List<Worksheet> {
  var start = copy sheet
  for at, ours in inquiry.ours.lots {
    if sheet.lists(at) { start.lots[at].weight = ours.weight }
  }

  if start == sheet { return [] }
  weights = inquiry.readings.filter(reading => reading.line is :weight(_))
  ways(start).filter(way => weights.all(weight => inquiry.prints_rounded(way, weight)))
}
