// The parcels that tests start from, and the helpers that tests of the rules share.
import ./catalog
import ./figures
import ./findings { Findings }
import ./mix_ups { Change, MixUp }
import ./paperwork { Inquiry, Line, Reading }
import ./weights { Gross, Unit, Weight }
import ./worksheet { Lot, Lots, Purity, Sum, Worksheet }

pub fn lot(amount: Weight, purity: Purity, unit: Unit = :gram) -> Lot {
  Lot { weight: Gross(amount, unit), purity }
}

// The lots at 4,000 dollars an ounce on their pure weight, paid in dirhams at the peg.
pub fn parcel(lots: Lots) -> Worksheet {
  Worksheet { terms: :ounces_in_dirhams, lots, price: 4000 }
}

// A kilobar of 995 gold, which comes to AED 469,932.99.
pub fn kilobar() -> Worksheet { parcel([lot(1000, 995)]) }

// Three lots of scrap, which come to AED 1,030,286.83.
pub fn three_lots() -> Worksheet {
  parcel([lot(1250.43, 916), lot(830.21, 875), lot(412.83, 750)])
}

// What's known of a bill for our kilobar, or for another parcel if that's given.
pub fn billed(
  their_total: Sum,
  readings: List<Reading> = [],
  ours: Worksheet = kilobar(),
) -> Inquiry {
  Inquiry { ours, their_total, readings }
}

pub fn reads(line: Line, text: Str, unit: Unit = :gram) -> Reading {
  Reading { line, written: figures.read(text) else panic("that isn't a figure"), unit }
}

pub const one_lot_lines: List<Line> = billed(1).lines()

// Readings of their lines from the top, with the weights in grams.
pub fn invoice(lines: [Str]) -> List<Reading> {
  List.filled_by(lines.size, at => reads(one_lot_lines[at], lines[at]))
}

// An invoice with no weight priced, whose lines below the ounces are those of our kilobar.
pub fn straight_to_ounces(ours: Worksheet, ounces: Str, their_total: Sum) -> Inquiry {
  (weight, purity, sum) = ("{ours.lots[0].weight.amount}", "{ours.lots[0].purity}", "{their_total}")
  lines = invoice([weight, purity, "0", ounces, "4000", "0", "3.6725", "0", "0", sum])
  readings = lines.filter(it => it.line != :priced_weight)
  Inquiry { ours, their_total, readings, missing: [:priced_weight] }
}

// The supplier rounded the pure weight and then the ounces, which makes 224.015 of our 224.01551.
// So does 31.1035 g to the ounce, which they never used.
pub fn twice_rounded() -> Inquiry {
  Inquiry {
    ours: Worksheet {
      terms: :ounces_in_dollars,
      lots: [lot(7636.63, 912.4)],
      price: 4326.33,
      premium: -4,
      charges: 150,
    },
    their_total: 970_649.38,
    readings: invoice(["7,636.63", "912.4", "6,967.66", "224.015", "4,335.85", "-4"])
      + [reads(:charges, "250"), reads(:vat, "0")],
  }
}

pub type Pick = Int where 0 <= it < 1000

pub fn odd_parcel() -> Worksheet {
  Worksheet { ..kilobar(), lots: [lot(1243.5, 916)], price: 4012.35, premium: 1.5, charges: 120 }
}

// Makes up a supplier, who makes up to three of the mix-ups in the catalog.
pub fn planted(picks: [Pick]) -> List<MixUp> {
  inquiry = Inquiry { ours: odd_parcel(), their_total: 0, price_day_before: 4031.2 }
  options = catalog.mix_ups_for(inquiry)
  var chosen = List<MixUp>()
  for pick in picks {
    mix_up = options[pick % options.size]
    if chosen.all(other => other.line() != mix_up.line()) { chosen.push(mix_up) }
  }

  chosen.sorted_by(mix_up => mix_up.line().position())
}

pub fn changes(mix_ups: [MixUp]) -> List<Change> { mix_ups.map(mix_up => mix_up.change) }

// Where things stood before a question, or at the end.
pub data Turn { inquiry: Inquiry, findings: Findings }
pub type Turns = List<Turn> where it.size >= 1

// Answers each question from their invoice, which may lack some lines.
pub fn interview(take inquiry: Inquiry, lines: [Reading]) -> Turns {
  var turns = List<Turn>()
  loop {
    findings = Findings(inquiry)
    turns.push(Turn { inquiry, findings })
    line = findings.next_line else return turns
    match lines.first_where(it => it.line == line) {
      some(reading) => inquiry.readings.push(reading)
      none => inquiry.missing.push(line)
    }
  }
}

pub fn outcome(turns: Turns) -> Turn { turns[turns.size - 1] }
