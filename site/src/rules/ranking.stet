// Which of the search's matches are listed, and in what order.
import ./confirmation { explains, is_confirmed, is_match }
import ./figures { Figure, Money }
import ./mix_ups { MixUp, applied, remainder_after }
import ./paper_trail
import ./paperwork { Inquiry }

// The mix-ups are in the order of their lines. With none, the totals agree as they stand.
pub data Explanation { mix_ups: List<MixUp>, remainder: Money, is_confirmed: Bool }

pub fn assess(inquiry: Inquiry, mix_ups: [MixUp]) -> Explanation {
  claim result.mix_ups == mix_ups and result.remainder == remainder_after(inquiry, mix_ups)
  claim result.is_confirmed == is_confirmed(inquiry, mix_ups)

  Explanation {
    mix_ups,
    remainder: remainder_after(inquiry, mix_ups),
    is_confirmed: is_confirmed(inquiry, mix_ups),
  }
}

// The explanations, given the simplest matches.
pub fn standing_among(inquiry: Inquiry, take proposed: List<List<MixUp>>) -> List<Explanation> {
  claim every found in result {
    inquiry.agrees_throughout(applied(inquiry.ours, found.mix_ups))
  }

  claim every found in result {
    found.mix_ups.is_empty()
      or (old proposed).has(found.mix_ups)
      or found.mix_ups == paper_trail.differences(inquiry)
  }

  claim every found in result { is_match(inquiry, found.mix_ups) }
  claim if explains(inquiry, applied(inquiry.ours, paper_trail.differences(inquiry))) {
    not result.is_empty()
      or any mix_ups in old proposed { not explains(inquiry, applied(inquiry.ours, mix_ups)) }
  }

  claim every mix_ups in old proposed {
    if explains(inquiry, applied(inquiry.ours, mix_ups)) and not explains(inquiry, inquiry.ours) {
      any found in result { found.mix_ups == mix_ups }
    }
  }

  if explains(inquiry, inquiry.ours) { return [assess(inquiry, [])] }

  // A guess that happens to match mustn't hide what their paperwork confirms.
  if not proposed.any(mix_ups => is_confirmed(inquiry, mix_ups)) {
    on_paper = paper_trail.differences(inquiry)
    if proposed.is_empty() or is_confirmed(inquiry, on_paper) { proposed.push(on_paper) }
  }

  // The search only proposes, and this decides.
  proposed.retain(mix_ups => explains(inquiry, applied(inquiry.ours, mix_ups)))
  ranked(inquiry, proposed)
}

// Puts those that are confirmed first, and otherwise keeps their order.
fn ranked(inquiry: Inquiry, matches: [List<MixUp>]) -> List<Explanation> {
  claim every found in result {
    matches.has(found.mix_ups) and found == assess(inquiry, found.mix_ups)
  }

  claim every mix_ups in matches {
    any found in result { found.mix_ups == mix_ups }
  }

  claim if result.first() is some(first) {
    first.is_confirmed == any found in result { found.is_confirmed }
  }

  matches.map(mix_ups => assess(inquiry, mix_ups)).sorted_by(found => not found.is_confirmed)
}

// A part is always less rare than the whole, so it has been met by the time that it's needed.
pub fn with_nothing_spare(matches: [List<MixUp>]) -> List<List<MixUp>> {
  claim every kept in result { matches.has(kept) }
  claim every mix_ups in matches {
    any kept in result { is_within(kept, mix_ups) }
  }

  var simplest = List<List<MixUp>>()
  for mix_ups in matches {
    if not simplest.any(part => is_within(part, mix_ups)) { simplest.push(mix_ups) }
  }

  simplest
}

pub fn is_within(part: [MixUp], whole: [MixUp]) -> Bool {
  claim if result {
    every mix_up in part {
      whole.has(mix_up) or mix_up.cause is :fitted_price | :lost_fils
    }
  }

  part.all(mix_up => whole.any(other => is_alike(mix_up, other)))
}

// A fitted price can make up for almost anything, so they all count as the same mix-up. So do fils
// that were left off, however many.
fn is_alike(a: MixUp, b: MixUp) -> Bool {
  a == b or (a.cause is :fitted_price | :lost_fils and a.cause == b.cause and a.line() == b.line())
}

// Of the matches that would print the same figures, keeps the first that has the fewest steps.
pub fn unalike(inquiry: Inquiry, matches: [List<MixUp>]) -> List<List<MixUp>> {
  claim every kept in result { matches.has(kept) }
  claim every mix_ups in matches {
    any kept in result { paper_of(inquiry, kept) == paper_of(inquiry, mix_ups) }
  }

  var papers = Map<List<Figure>, List<MixUp>>()
  for at, mix_ups in matches {
    invariant every paper, kept in papers { matches.has(kept) and paper_of(inquiry, kept) == paper }
    invariant every earlier in matches[..at] { papers.has(paper_of(inquiry, earlier)) }

    paper = paper_of(inquiry, mix_ups)
    if papers.get(paper) is some(kept) and kept.size <= mix_ups.size { continue }
    papers[paper] = mix_ups
  }

  papers.values()
}

pub fn paper_of(inquiry: Inquiry, mix_ups: [MixUp]) -> List<Figure> {
  claim every at, line in inquiry.lines() {
    result.get(at) == inquiry.figure_on(applied(inquiry.ours, mix_ups), line, :gram)
  }

  sheet = applied(inquiry.ours, mix_ups)
  inquiry.lines().map(line => inquiry.figure_on(sheet, line, :gram))
}
