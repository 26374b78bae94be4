// The words of the interview.
import ../rules/bridge { Bridge, Step }
import ../rules/confirmation
import ../rules/findings { Findings }
import ../rules/paperwork { Inquiry, Line, comes_to }
import ../rules/questions
import ../rules/ranking { Explanation }
import ../rules/worksheet { Worksheet }
import ./phrases
import ./quoting

// A lot is named with our figures, so that she can find it on their invoice.
pub fn question(line: Line, ours: Worksheet) -> Text {
  if line.lot() is some(lot) and ours.lots.size > 1 {
    figures = quoting.lot_figures(ours.lots[lot])
    return "For {phrases.lot_numbers([lot])} (our {figures}), {phrases.mid_sentence(plain_question(line))}"
  }

  plain_question(line)
}

table plain_question(line: Line) -> Str {
  :weight(_)     => "What gross weight does their paperwork show?"
  :purity(_)     => "What purity do they use?"
  :priced_weight => "What weight do they put the price on?"
  :ounces        => "How many ounces do they make it?"
  :price         => "What gold price do they use?"
  :premium       => "What premium do they add?"
  :rate          => "What exchange rate do they use?"
  :charges       => "What other charges do they add?"
  :vat           => "What rate of VAT do they charge?"
  :sum           => "What do their lines add up to?"
}

pub table hint(line: Line) -> Str {
  :weight(_)     => "This is the weight on the scale. Give it in their unit."
  :purity(_)     => "It may be headed fineness or touch."
  :priced_weight => "It's usually headed pure or fine weight. Give it in their unit."
  :ounces        => "Give every decimal place that they print."
  :price         => "Leave out any premium. If they quote in other units, say that it isn't there."
  :premium       => "A making charge counts, and a discount is negative. If they add none, give 0."
  :rate          => "This is in dirhams to the dollar."
  :charges       => "Add up any lump sums, such as assay or delivery. If there are none, give 0."
  :vat           => "If they charge none, give 0."
  :sum           => "Add up the amounts above their total, or read the total in words."
}

// What's said of a figure that does or doesn't fit our worksheet. The sum is only compared with
// their own total, so it says nothing about ours.
pub table remark(line: Line, fits: Bool) -> Str {
  :sum | true  => "their total"
  :sum | false => "not their total"
  _    | true  => "agrees"
  _    | false => "differs"
}

// Why the line is worth looking for.
pub fn reason(inquiry: Inquiry, findings: Findings, line: Line) -> Text {
  standing = findings.standing
  groups = questions.outcomes(inquiry, standing, line).count(outcome => outcome.count > 0)
  if findings.next_line != line { return "You chose this line." }
  if groups > 1 {
    return "No unread line tells them apart better. They expect {groups} different figures here."
  }

  if standing.is_empty() {
    return "Nothing matches yet, so we're going down their lines in turn."
  }

  if questions.is_needed(inquiry, standing, line) {
    return "The likeliest possibility can't be confirmed without this line."
  }

  "This is a cross-check, which could still rule out what's left."
}

pub fn headline(findings: Findings) -> Text {
  claim if findings.verdict == :possible { result.ends_with("not yet confirmed") }

  match findings.verdict {
    :agreed => if findings.leading.remainder == 0 {
      "The totals agree"
    } else {
      "The totals agree, but for rounding"
    }
    :confirmed => "Their paperwork confirms the explanation"
    :possible =>
      "{findings.standing.size.with_noun("possibility", "possibilities")}, not yet confirmed"
    :unexplained => "No combination explains the whole gap"
  }
}

// What to say once there's nothing left to ask.
pub fn conclusion(inquiry: Inquiry, findings: Findings) -> Text {
  match findings.verdict {
    :agreed => "There's nothing to query."
    :confirmed => "{cause(inquiry, findings.leading)} That shows where the figures part, and not whose are right."
    :possible => "Their paperwork has no more to tell us. The query below asks them for the rest."
    :unexplained =>
      "Their paperwork has no more to tell us. The query below asks for their working."
  }
}

// A line may differ and cost nothing, as the purity does when the gross weight is priced.
fn cause(inquiry: Inquiry, found: Explanation) -> Text {
  built = Bridge(inquiry, found.mix_ups)
  if comes_to(built.ours, built.theirs) {
    return "The totals agree, but the figures differ in {lines_of(inquiry, built.steps)}."
  }

  "The gap comes from {lines_of(inquiry, built.steps.filter(step => step.amount != 0))}."
}

fn lines_of(inquiry: Inquiry, steps: [Step]) -> Text {
  var left_out = List<Text>(), lines = List<Line>()
  for part in steps.flat_map(step => step.mix_up.parts(inquiry)) {
    match part.change {
      :left_out(lot) => left_out.push("{phrases.lot_numbers([lot])} being left out")
      else => lines.push(part.line())
    }
  }

  phrases.list(left_out + phrases.names_of(lines, inquiry))
}

pub fn bridge_caption(inquiry: Inquiry, shown: Explanation) -> Str {
  claim (result == "Every step is shown on their paperwork.") == shown.is_confirmed
  claim if result.starts_with("Their paperwork gives") {
    every mix_up in shown.mix_ups { confirmation.is_shown(inquiry, shown.mix_ups, mix_up) }
  }

  if shown.is_confirmed { return "Every step is shown on their paperwork." }
  match (confirmation.is_match(inquiry, shown.mix_ups), shown.mix_ups.is_empty()) {
    (true, true) => "No step is needed between the two totals."
    (true, false) => "This is only a possibility. The numbers match, but their paperwork hasn't confirmed every step."
    (false, true) => "No step has been found between the two totals."
    (false, false) => if shown.mix_ups.all(
      it => confirmation.is_shown(inquiry, shown.mix_ups, it)
    ) {
      "Their paperwork gives these steps, and the rest of the gap is unexplained."
    } else {
      "Not every step is confirmed, and the rest of the gap is unexplained."
    }
  }
}
