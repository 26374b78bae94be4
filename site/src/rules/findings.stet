// Where an inquiry stands. The page draws its conclusions from nothing but this.
import ./confirmation { explains }
import ./mix_ups { MixUp, applied }
import ./paper_trail
import ./paperwork { Inquiry, Line, Reading }
import ./questions
import ./ranking { Explanation }
import ./search

pub type Verdict = agreed | confirmed | possible | unexplained

// An explanation that stood until `reading` contradicted it.
pub data Dropped { mix_ups: List<MixUp>, reading: Reading }

// `leading` is the first of `standing`. If there are none, it's as much as the paperwork shows.
pub data Findings {
  verdict: Verdict,
  standing: List<Explanation>,
  leading: Explanation,
  next_line: Line?,
}

export fn Findings.new(inquiry: Inquiry) -> Findings {
  claim result.standing == search.explanations(inquiry)
  claim if result.standing.first() is some(first) { result.leading == first }
  claim (result.verdict == :confirmed) == result.leading.is_confirmed

  // Each verdict is given just when it's true.
  spec is_agreed = explains(inquiry, inquiry.ours)
  spec is_borne_out = any found in result.standing { found.is_confirmed }
  claim (result.verdict == :agreed) == is_agreed
  claim (result.verdict == :confirmed) == is_borne_out
  claim (result.verdict == :possible)
    == (not result.standing.is_empty() and not is_agreed and not is_borne_out)
  claim (result.verdict == :unexplained) == result.standing.is_empty()

  // She's never told that there's nothing to query while the totals or any line are apart.
  claim if result.verdict == :agreed {
    -0.50 <= inquiry.their_total - inquiry.ours.total() <= 0.50
      and every reading in inquiry.readings { not inquiry.contradicts(inquiry.ours, reading) }
  }

  // Nor is she told that the gap is unexplained beside a bridge that explains it.
  claim (result.verdict == :unexplained)
    == not explains(inquiry, applied(inquiry.ours, result.leading.mix_ups))

  // Even when nothing stands, no steps are drawn that contradict a confirmed figure. They may
  // only fall short of a sum that their total is the rounding of, which leaves a remainder.
  claim result.leading.mix_ups.is_empty() or every reading in inquiry.readings {
    not inquiry.contradicts(applied(inquiry.ours, result.leading.mix_ups), reading)
      or (inquiry.is_rounded_off(reading)
        and applied(inquiry.ours, result.leading.mix_ups).slip == 0)
  }

  claim if result.verdict is :agreed | :confirmed { result.next_line is none }
  claim if result.verdict is :possible | :unexplained {
    result.next_line == questions.best_line(inquiry, result.standing)
  }

  standing = search.explanations(inquiry)
  leading = standing.first() else ranking.assess(inquiry, paper_trail.differences(inquiry))
  verdict = verdict_on(leading.is_confirmed, not standing.is_empty(), leading.mix_ups.is_empty())
  is_settled = verdict is :agreed | :confirmed
  next_line = if is_settled { none } else { questions.best_line(inquiry, standing) }
  Findings { verdict, standing, leading, next_line }
}

table verdict_on(is_confirmed: Bool, is_match: Bool, is_unchanged: Bool) -> Verdict {
  true  | _     | _     => :confirmed
  false | false | _     => :unexplained
  false | true  | true  => :agreed
  false | true  | false => :possible
}

// Goes through the interview again, and returns what each reading ruled out, the latest first.
export fn dropped(inquiry: Inquiry) -> List<Dropped> {
  claim every gone in result {
    inquiry.readings.has(gone.reading)
      and inquiry.contradicts(applied(inquiry.ours, gone.mix_ups), gone.reading)
  }

  var all = List<Dropped>(), earlier = Inquiry { ..inquiry, readings: [] }
  var known: List<List<MixUp>>? = none
  for reading in inquiry.readings {
    matches = known.take() else search.simplest_matches(earlier)
    all = dropped_by(reading, inquiry, ranking.standing_among(earlier, copy matches)) + all
    earlier.readings.push(reading)

    // A search of five lots is too slow to make again for every answer.
    if only_rules_out(inquiry, reading) {
      known = matches.filter(mix_ups => earlier.agrees_throughout(applied(inquiry.ours, mix_ups)))
    }
  }

  all
}

// A given figure that's just as we have it, in our unit, raises no new match. A fitted price
// depends on the price and the sum, though.
fn only_rules_out(inquiry: Inquiry, reading: Reading) -> Bool {
  if reading.line is :priced_weight | :ounces | :price | :sum { return false }
  ours = inquiry.expected(inquiry.ours, reading.line)
  reading.written.figure == ours.written.figure and reading.unit == ours.unit
}

fn dropped_by(reading: Reading, inquiry: Inquiry, stood: [Explanation]) -> List<Dropped> {
  claim every gone in result {
    gone.reading == reading and inquiry.contradicts(applied(inquiry.ours, gone.mix_ups), reading)
  }

  stood
    .filter(found => is_dropped_by(reading, inquiry, found.mix_ups))
    .map(found => Dropped { mix_ups: found.mix_ups, reading })
}

fn is_dropped_by(reading: Reading, inquiry: Inquiry, mix_ups: [MixUp]) -> Bool {
  match inquiry.agreement(applied(inquiry.ours, mix_ups), reading) {
    :agrees => false

    // A fitted price is just fitted again, to make up what's left.
    :leaves_remainder => mix_ups.all(mix_up => mix_up.cause != :fitted_price)
    :differs => true
  }
}
