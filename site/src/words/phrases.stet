// How lots and lines are named, and how a list of them reads.
import ../rules/mix_ups { MixUp }
import ../rules/paperwork { Inquiry, Line }
import ../rules/worksheet { LotAt }

pub fn list(items: [Text]) -> Text {
  if items.size < 2 { return items.join("") }
  "{items[..items.size - 1].join(", ")} and {items[items.size - 1]}"
}

// A label loses its capital in the middle of a sentence.
pub fn mid_sentence(label: Str) -> Text {
  if label.starts_with("VAT") { return label }
  first = label.first_bytes(1)
  "{first.lower_ascii()}{label[first.size..]}"
}

// Lots are numbered from 1, as in "lot 2" or "lots 1 and 3".
pub fn lot_numbers(lots: [LotAt]) -> Text {
  "{if lots.size == 1 { "lot" } else { "lots" }} {list(lots.map(lot => "{lot + 1}"))}"
}

pub fn lots_of(parts: [MixUp]) -> Text { lot_numbers(parts.filter_map(part => part.line().lot())) }

// An only lot has no number.
pub fn of_lot(label: Str, lot: LotAt?, lot_count: Int) -> Text {
  if lot is some(at) and lot_count > 1 { "{label} of {lot_numbers([at])}" } else { label }
}

pub fn label_of(line: Line, lot_count: Int) -> Text {
  of_lot(line.heading().label, line.lot(), lot_count)
}

pub fn name_of(line: Line, lot_count: Int) -> Text { mid_sentence(label_of(line, lot_count)) }

// Names each of the lines once, from the top, with several lots' together.
pub fn names_of(lines: [Line], inquiry: Inquiry) -> List<Text> {
  ordered = inquiry.lines().filter(line => lines.has(line))
  ordered.chunks_by(line => line.heading()).map(alike => match alike {
    [only] => "the {name_of(only, inquiry.ours.lots.size)}"
    else => "the {plural_of(alike[0])} of {lot_numbers(alike.filter_map(line => line.lot()))}"
  })
}

pub fn plural_of(lot_line: Line) -> Str {
  if lot_line.is_weight() { "gross weights" } else { "purities" }
}
