// The parcel that most tests of the rules start from.
import ./figures
import ./paperwork { Inquiry, Line, Reading }
import ./worksheet { Mass, Sum, Unit, Worksheet }

// A kilobar of 995 gold at 4,000 dollars an ounce, which comes to AED 469,932.99.
pub fn kilobar() -> Worksheet {
  Worksheet {
    terms: :ounces_in_dirhams,
    weight: Mass { amount: 1000, unit: :gram },
    purity: 995,
    price: 4000,
  }
}

pub fn billed(their_total: Sum, readings: List<Reading> = []) -> Inquiry {
  Inquiry { ours: kilobar(), their_total, readings }
}

pub fn reads(line: Line, text: Str, unit: Unit = :gram) -> Reading {
  Reading { line, written: figures.read(text) else panic("that isn't a figure"), unit }
}
