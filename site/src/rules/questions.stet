// Which line of their paperwork to ask for next.
import ./confirmation { witnesses }
import ./mix_ups { applied }
import ./paperwork { Inquiry, Line, Reading }
import ./ranking { Explanation }

// What each of the explanations expects a line to say.
pub fn expectations(inquiry: Inquiry, standing: [Explanation], line: Line) -> List<Reading> {
  standing.map(found => inquiry.expected(applied(inquiry.ours, found.mix_ups), line))
}

// Counts the pairs of explanations that expect different figures on a line, taking each pair both
// ways round. Reading the line tells those pairs apart.
pub fn separation(inquiry: Inquiry, standing: [Explanation], line: Line) -> Int {
  // A line scores just when it could tell two of them apart.
  spec figures = expectations(inquiry, standing, line)
  claim (result > 0) == any one in figures {
    any other in figures { one != other }
  }

  expected = expectations(inquiry, standing, line)
  expected.sum(one => expected.count(other => other != one))
}

pub fn is_open(inquiry: Inquiry, line: Line) -> Bool {
  inquiry.may_have(line) and inquiry.reading_of(line) is none and not inquiry.missing.has(line)
}

// Whether the likeliest explanation can't be confirmed without the line.
pub fn is_needed(inquiry: Inquiry, standing: [Explanation], line: Line) -> Bool {
  likeliest = standing.first() else return false
  parts = likeliest.mix_ups.flat_map(mix_up => mix_up.parts(inquiry))
  parts.any(part => witnesses(inquiry, part).has(line))
}

// Returns the open line that best separates the explanations. Of those that do equally well, it
// prefers one that the likeliest explanation needs, and then the first on the page.
pub fn best_line(inquiry: Inquiry, standing: [Explanation]) -> Line? {
  claim (result is none) == (every line: Line { not is_open(inquiry, line) })
  claim if result is some(best) {
    every line: Line {
      if is_open(inquiry, line) {
        separation(inquiry, standing, line) <= separation(inquiry, standing, best)
      }
    }
  }

  // The clerk is never sent to look for a line twice, or for one that such an invoice can't have.
  claim if result is some(best) {
    (every reading in inquiry.readings { reading.line != best })
      and not inquiry.missing.has(best)
      and best.applies_to(inquiry.ours)
      and not (best is :purity(lot) and inquiry.readings.has(Reading.unlisted(lot)))
  }

  open = inquiry.lines().filter(line => is_open(inquiry, line))
  open.max_by(
    line => (
      separation(inquiry, standing, line),
      is_needed(inquiry, standing, line),
      -line.position(),
    )
  )
}

// One of the figures that a line is expected to have, and how many explanations expect it.
pub data Outcome { reading: Reading, count: Int, is_ours: Bool }

// The figures that a line may turn out to have, with ours first, even if nothing expects it.
pub fn outcomes(inquiry: Inquiry, standing: [Explanation], line: Line) -> List<Outcome> {
  ours = inquiry.expected(inquiry.ours, line)
  var counts = Map<Reading, Int>()
  counts[ours] = 0
  for reading in expectations(inquiry, standing, line) { counts.get_or_insert(reading, 0) += 1 }
  counts.map((reading, count) => Outcome { reading, count, is_ours: reading == ours })
}
