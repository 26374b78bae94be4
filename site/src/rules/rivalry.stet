// An invoice prints figures, and not how they were reached. These are the other ways in which a
// line could have come to say what it does, which have to be ruled out before one way is called a
// fact.
import ./mix_ups { Change, change_to, changed }
import ./paperwork { Inquiry, Line, Reading }
import ./worksheet { Basis, Conversion, Worksheet }

// The worksheet with a line's figure just as it's printed.
pub fn as_printed(inquiry: Inquiry, sheet: Worksheet, line: Line) -> Worksheet {
  reading = inquiry.reading_of(line) else return sheet
  changed(sheet, change_to(reading, inquiry.their_total) else return sheet)
}

// Whether a line that was worked out by `other` would make it untrue to name `method`. One that
// only rounds further wouldn't.
table is_basis_rival(method: Basis, other: Basis) -> Bool {
  :pure | :pure_rounded => false
  _     | _             => method != other
}

table is_conversion_rival(method: Conversion, other: Conversion) -> Bool {
  :three_places | :two_places => false
  _             | _           => method != other
}

// The worksheets that they may have had in place of `before` with `change` made in it. `reading` is
// of the line that's changed.
pub fn rivals(
  inquiry: Inquiry,
  before: Worksheet,
  change: Change,
  reading: Reading,
) -> List<Worksheet> {
  // Another size of ounce is always a rival, on the weight as it's printed too.
  claim if change is :conversion(conversion) {
    every other: Conversion {
      if other.grams != conversion.grams {
        result.has(changed(before, :conversion(other)))
          and result.has(changed(as_printed(inquiry, before, :priced_weight), :conversion(other)))
      }
    }
  }

  // Gross and pure are always each other's rivals.
  claim if change == :basis(:gross) {
    result.has(changed(before, :basis(:pure)))
      and result.has(changed(before, :basis(:pure_rounded)))
  }

  claim if change is :basis(basis) and basis != :gross {
    result.has(changed(before, :basis(:gross)))
  }

  // A figure that isn't the one on the paper has that one for its rival.
  claim if change is not :basis(_) | :conversion(_) {
    result.is_empty() == inquiry.is_printed(changed(before, change), reading)
  }

  match change {
    :basis(basis) => {
      others = Basis.all.filter(other => is_basis_rival(basis, other))
      others.map(other => changed(before, :basis(other)))
    }
    :conversion(conversion) => {
      others = Conversion.all.filter(other => is_conversion_rival(conversion, other))
      printed = as_printed(inquiry, before, :priced_weight)
      prove every other: Conversion {
        if other.grams != conversion.grams { others.has(other) }
      }

      others.map(other => changed(before, :conversion(other)))
        + others.map(other => changed(printed, :conversion(other)))
    }
    else => if inquiry.is_printed(changed(before, change), reading) {
      []
    } else {
      [as_printed(inquiry, before, reading.line)]
    }
  }
}

// Whether one line is enough to show that `change` was made in `before`, and nothing else like it.
pub fn is_singled_out(
  inquiry: Inquiry,
  before: Worksheet,
  change: Change,
  reading: Reading,
) -> Bool {
  inquiry.contradicts(before, reading)
    and not inquiry.contradicts(changed(before, change), reading)
    and rivals(inquiry, before, change, reading).all(rival => not inquiry.is_near(rival, reading))
}
