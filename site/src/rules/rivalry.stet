// An invoice prints figures, and not how they were reached. These are the other ways in which a
// line could have come to say what it does, which have to be ruled out before one way is called a
// fact.
import ./figures { Figure }
import ./mix_ups { Change, MixUp, applied, changed, step_to }
import ./paperwork { Inquiry, Line, Reading }
import ./weights { Gross, Mass, Unit, Weight }
import ./worksheet { Basis, Conversion, Lot, Worksheet }

// The worksheet with one more step of the bridge, which takes a line's figure as it's printed.
pub fn as_printed(inquiry: Inquiry, sheet: Worksheet, line: Line) -> Worksheet {
  reading = inquiry.reading_of(line) else return sheet
  changed(sheet, step_to(reading, inquiry) else return sheet)
}

// The worksheet with the lots as their own office has them, just as they're printed. Unlike a step,
// this works and rounds each weight in their unit, even if it's exactly ours.
fn on_their_scales(inquiry: Inquiry, sheet: Worksheet) -> Worksheet {
  applied(sheet, inquiry.lot_lines().filter_map(line => {
    reading = try inquiry.reading_of(line)
    change: Change = if line is :weight(lot) and not reading.is_unlisted() {
      :weight(lot, Gross(try Weight.of(reading.written.figure), reading.unit))
    } else {
      try step_to(reading, inquiry)
    }

    MixUp { change, cause: :as_printed }
  }))
}

// A gross weight in another unit may be just ours, as they convert it. This returns the `ways` on
// from our own weights that would print theirs, if `sheet` has others.
fn from_our_weights(
  inquiry: Inquiry,
  sheet: Worksheet,
  ways: fn(Worksheet) -> List<Worksheet>,
) -> List<Worksheet> {
  var start = copy sheet
  for at, ours in inquiry.ours.lots {
    if sheet.lists(at) { start.lots[at].weight = ours.weight }
  }

  if start == sheet { return [] }
  weights = inquiry.readings.filter(reading => reading.line is :weight(_))
  ways(start).filter(way => weights.all(weight => inquiry.prints_rounded(way, weight)))
}

// Whether a line that was worked out by `other` would make it untrue to name `method`. One that
// only rounds further wouldn't.
table is_basis_rival(method: Basis, other: Basis) -> Bool {
  :pure | :pure_rounded => false
  _     | _             => method != other
}

table is_conversion_rival(method: Conversion, other: Conversion) -> Bool {
  :three_places | :two_places => false
  _             | _           => method != other
}

// The worksheets that they may have had in place of `before` with `change` made in it. `reading` is
// of the line that the change is judged by.
pub fn rivals(
  inquiry: Inquiry,
  before: Worksheet,
  change: Change,
  reading: Reading,
) -> List<Worksheet> {
  // Another size of ounce is always a rival, on the weight as it's printed too.
  claim if change is :conversion(conversion) {
    every other: Conversion {
      if other.grams != conversion.grams {
        result.has(changed(before, :conversion(other)))
          and result.has(changed(as_printed(inquiry, before, :priced_weight), :conversion(other)))
      }
    }
  }

  // Gross and pure are always each other's rivals.
  claim if change == :basis(:gross) {
    result.has(changed(before, :basis(:pure)))
      and result.has(changed(before, :basis(:pure_rounded)))
  }

  claim if change is :basis(basis) and basis != :gross {
    result.has(changed(before, :basis(:gross)))
  }

  // A figure that isn't the one on the paper has that one for its rival.
  claim if change is not :basis(_) | :conversion(_) {
    result.is_empty() == inquiry.prints_exactly(changed(before, change), reading)
  }

  // With no weight priced, the ounces may come from any weight, converted in any way.
  claim if inquiry.skips_priced_weight() {
    every basis: Basis {
      every conversion: Conversion {
        if is_belied_by(change, before, basis, conversion) {
          result.has(Worksheet { ..before, basis, conversion })
        }
      }
    }
  }

  match change {
    :basis(basis) if inquiry.skips_priced_weight() => {
      others = Basis.all.filter(other => other == before.basis or is_basis_rival(basis, other))
      ways = ways_to_ounces(inquiry, before, others, Conversion.all)

      // Any way that comes near the ounces may have gone on to price them as they're printed.
      is_reached = ways.any(way => inquiry.prints_roughly(way, reading))
      if is_reached { ways + [as_printed(inquiry, before, :ounces)] } else { ways }
    }
    :basis(basis) => {
      var sheets = basis_rivals(inquiry, before, basis, reading)

      // A gross weight that's printed short may have lost just what the purity would take off it.
      printed = on_their_scales(inquiry, before)
      if basis != :pure and printed != before {
        sheets += basis_rivals(inquiry, printed, basis, reading)
      }

      sheets + from_our_weights(inquiry, before, start => {
        with_other_ounces(inquiry, start) + basis_rivals(inquiry, start, basis, reading)
      })
    }
    :conversion(conversion) => {
      others = Conversion.all.filter(other => is_conversion_rival(conversion, other))
      prove every other: Conversion {
        if other.grams != conversion.grams { others.has(other) }
      }

      if inquiry.skips_priced_weight() { return ways_to_ounces(inquiry, before, Basis.all, others) }
      converted(before, others)
        + converted(as_printed(inquiry, before, :priced_weight), others)
        + alike_in_weight(inquiry, before, reading.written.figure, others)
    }
    _ if inquiry.prints_exactly(changed(before, change), reading) => []
    :weight(_, _) => [as_printed(inquiry, before, reading.line), on_their_scales(inquiry, before)]
    else => [as_printed(inquiry, before, reading.line)]
  }
}

// Whether it would be untrue to say that `change` was made, if they had worked in this way.
spec fn is_belied_by(
  change: Change,
  before: Worksheet,
  basis: Basis,
  conversion: Conversion,
) -> Bool {
  match change {
    :basis(:pure) => basis is :gross | :purity_twice or basis == before.basis
    :basis(named) => basis != named
    :conversion(:three_places) => conversion.places > 3
    :conversion(named) => conversion != named
    else => false
  }
}

// Each of the bases with each of the conversions. They may have started from the lots as printed.
fn ways_to_ounces(
  inquiry: Inquiry,
  sheet: Worksheet,
  bases: [Basis],
  conversions: [Conversion],
) -> List<Worksheet> {
  claim every basis in bases {
    every conversion in conversions { result.has(Worksheet { ..sheet, basis, conversion }) }
  }

  printed = on_their_scales(inquiry, sheet)
  bases.flat_map(basis => {
    converted(Worksheet { ..sheet, basis }, conversions)
      + converted(Worksheet { ..printed, basis }, conversions)
      + from_our_weights(inquiry, Worksheet { ..sheet, basis }, it => converted(it, conversions))
  })
}

fn converted(sheet: Worksheet, conversions: [Conversion]) -> List<Worksheet> {
  conversions.map(conversion => changed(sheet, :conversion(conversion)))
}

// A printed weight hides the places that were rounded away, so several weights may lie behind it.
// Until every gross weight and purity has been read, so may whichever gives the printed ounces.
fn alike_in_weight(
  inquiry: Inquiry,
  sheet: Worksheet,
  ounces: Figure,
  conversions: [Conversion],
) -> List<Worksheet> {
  reading = inquiry.reading_of(:priced_weight) else return []
  var sheets = [sheet, on_their_scales(inquiry, sheet)].flat_map(start => {
    Basis.all.map(basis => Worksheet { ..start, basis, stated_weight: none })
  })

  if inquiry.lot_lines().any(line => inquiry.reading_of(line) is none) {
    for conversion in Conversion.all {
      amount = Weight.of(ounces.mul(conversion.grams, :half_up) else continue) else continue
      sheets.push(changed(sheet, :stated_weight(Mass { amount, unit: :gram })))
    }
  }

  sheets
    .flat_map(other => converted(other, conversions))
    .filter(other => inquiry.prints_roughly(other, reading))
}

// Another way with the ounces can make up for a small difference in the weight.
fn with_other_ounces(inquiry: Inquiry, sheet: Worksheet) -> List<Worksheet> {
  converted(sheet, Conversion.all) + [as_printed(inquiry, sheet, :ounces)]
}

// The worksheet of an office that weighs in `unit`, and rounds each lot's pure weight in it.
fn reweighed(sheet: Worksheet, unit: Unit) -> Worksheet? {
  var lots = copy sheet.lots
  for edit lot in lots {
    lot.weight = Gross(try Weight.of(lot.weight.mass().in_unit(unit)), unit)
  }

  Worksheet { ..sheet, lots, basis: :pure_rounded }
}

// Whether so many places of `unit` are rougher than a pure weight that's rounded in `sheet`.
fn is_rougher(unit: Unit, places: Int, sheet: Worksheet) -> Bool {
  sheet.basis == :pure_rounded and sheet.lots.any(lot => {
    lot.weight.amount != 0 and unit.last_place(places) > lot.weight.rounded_to()
  })
}

// `reading` is of their weight priced.
fn basis_rivals(
  inquiry: Inquiry,
  before: Worksheet,
  basis: Basis,
  reading: Reading,
) -> List<Worksheet> {
  unit = reading.unit
  others = Basis.all.filter(other => is_basis_rival(basis, other))
  var sheets = others.map(other => changed(before, :basis(other)))

  // They may round in their own unit. If that's rougher than we round, they don't take the pure
  // weight to more places than we do.
  if (others.has(:pure_rounded) or is_rougher(unit, unit.places, before))
      and reweighed(before, unit) is some(rounded) {
    sheets.push(rounded)
  }

  // The same goes for rounding in it to as many places as they print.
  if unit != inquiry.ours.unit()
      and (others.has(:pure_rounded) or is_rougher(unit, reading.places(), before))
      and reading.may_round(changed(before, :basis(:pure)).priced_in(unit), before.lots.size) {
    sheets.push(as_printed(inquiry, before, :priced_weight))
  }

  // A weight in troy ounces may differ from ours only in how it was converted.
  if unit == :troy_ounce { sheets.push(before) }

  // Very fine gold weighs much the same pure as gross, and just the same once it's rounded.
  if basis == :gross
      and inquiry.lines().any(line => line is :purity(_) and inquiry.reading_of(line) is none) {
    lots = before.lots.map(lot => Lot { ..lot, purity: max(lot.purity, 999.9) })
    fine = Worksheet { ..before, basis: :pure, lots }
    sheets += [fine, Worksheet { ..fine, basis: :pure_rounded }]
    if reweighed(fine, unit) is some(rounded) { sheets.push(rounded) }
  }

  sheets + sheets.flat_map(sheet => with_other_ounces(inquiry, sheet))
}

// Whether one line is enough to show that `change` was made in `before`, and nothing else like it.
pub fn is_singled_out(
  inquiry: Inquiry,
  before: Worksheet,
  change: Change,
  reading: Reading,
) -> Bool {
  inquiry.contradicts(before, reading)
    and not inquiry.contradicts(changed(before, change), reading)
    and rivals(inquiry, before, change, reading)
      .all(rival => not inquiry.prints_roughly(rival, reading))
}
