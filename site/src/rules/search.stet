// The search for combinations of mix-ups that turn our total into theirs.
import ./catalog
import ./confirmation { explains, is_confirmed, is_match }
import ./figures { Figure, Money }
import ./mix_ups { MixUp, applied, changed, remainder_after }
import ./paper_trail
import ./paperwork { Inquiry, Line }
import ./worksheet { Price, Worksheet }

pub const most_mix_ups = 3

// How far, in percent, the price is allowed to have moved if all that we have to go on is the gap.
pub const price_swing = 3

// The mix-ups are in the order of their lines. With none, the totals agree as they stand.
pub data Explanation { mix_ups: List<MixUp>, remainder: Money, is_confirmed: Bool }

// Returns the explanations that are still standing, with the likeliest first.
pub fn explanations(inquiry: Inquiry) -> List<Explanation> {
  // An explanation that contradicts a confirmed figure is dropped.
  claim every found in result {
    every reading in inquiry.readings {
      not inquiry.contradicts(applied(inquiry.ours, found.mix_ups), reading)
    }
  }

  claim every found in result { is_match(inquiry, found.mix_ups) }
  claim every found in result { explains(inquiry, applied(inquiry.ours, found.mix_ups)) }
  claim every found in result { found == assess(inquiry, found.mix_ups) }

  // No mix-up is looked for if none is needed, and what's confirmed comes first.
  claim if explains(inquiry, inquiry.ours) { result == [assess(inquiry, [])] }
  claim if result.first() is some(first) {
    first.is_confirmed == any found in result { found.is_confirmed }
  }

  // Nothing is called unexplained if their paperwork alone explains it.
  claim if explains(inquiry, applied(inquiry.ours, paper_trail.differences(inquiry))) {
    not result.is_empty()
  }

  if explains(inquiry, inquiry.ours) { return [assess(inquiry, [])] }
  var proposed = simplest_matches(inquiry)

  // A guess that happens to match mustn't hide what their paperwork confirms.
  if not proposed.any(mix_ups => is_confirmed(inquiry, mix_ups)) {
    on_paper = paper_trail.differences(inquiry)
    if proposed.is_empty() or is_confirmed(inquiry, on_paper) { proposed.push(on_paper) }
  }

  // The search only proposes, and this decides.
  var standing = List<Explanation>()
  for mix_ups in proposed {
    if explains(inquiry, applied(inquiry.ours, mix_ups)) { standing.push(assess(inquiry, mix_ups)) }
  }

  standing.sort_by(found => not found.is_confirmed)
  standing
}

pub fn assess(inquiry: Inquiry, mix_ups: [MixUp]) -> Explanation {
  claim result.mix_ups == mix_ups and result.remainder == remainder_after(inquiry, mix_ups)
  claim result.is_confirmed == is_confirmed(inquiry, mix_ups)

  Explanation {
    mix_ups,
    remainder: remainder_after(inquiry, mix_ups),
    is_confirmed: is_confirmed(inquiry, mix_ups),
  }
}

// The matches that have nothing spare in them, and of those that would look alike on paper, only
// the likeliest.
fn simplest_matches(inquiry: Inquiry) -> List<List<MixUp>> {
  claim every mix_ups in result { explains(inquiry, applied(inquiry.ours, mix_ups)) }

  var matches = List<List<MixUp>>()
  options = catalog.mix_ups_for(inquiry).filter(mix_up => not is_hopeless(inquiry, mix_up))
  extend(inquiry, inquiry.ours, [], options, edit matches)
  matches.retain(mix_ups => explains(inquiry, applied(inquiry.ours, mix_ups)))
  matches.sort_by(mix_ups => mix_ups.sum(mix_up => mix_up.cause.rarity))

  // A part is always less rare than the whole, so it has been met by the time that it's needed.
  var simplest = List<List<MixUp>>(), papers = Map<List<Figure>, List<MixUp>>()
  for mix_ups in matches {
    if simplest.any(part => is_within(part, mix_ups)) { continue }
    simplest.push(copy mix_ups)
    _ = papers.get_or_insert(paper_of(inquiry, mix_ups), copy mix_ups)
  }

  papers.values()
}

fn is_within(part: [MixUp], whole: [MixUp]) -> Bool {
  part.all(mix_up => whole.any(other => is_alike(mix_up, other)))
}

// No other mix-up can rescue one that contradicts a figure which is simply given on their
// paperwork.
fn is_hopeless(inquiry: Inquiry, mix_up: MixUp) -> Bool {
  reading = inquiry.reading_of(mix_up.line()) else return false
  not reading.line.is_worked_out()
    and inquiry.contradicts(changed(inquiry.ours, mix_up.change), reading)
}

// A fitted price can make up for almost anything, so they all count as the same mix-up.
fn is_alike(a: MixUp, b: MixUp) -> Bool {
  a == b or (a.cause == :fitted_price and b.cause == :fitted_price)
}

fn paper_of(inquiry: Inquiry, mix_ups: [MixUp]) -> List<Figure> {
  sheet = applied(inquiry.ours, mix_ups)
  Line.all.map(line => inquiry.figure_on(sheet, line, :gram))
}

// Adds to `matches` each match that begins with `chosen` and goes on with some of `options`, at
// most one to a line. `sheet` is our worksheet with `chosen` made in it.
fn extend(
  inquiry: Inquiry,
  sheet: Worksheet,
  chosen: [MixUp],
  options: [MixUp],
  edit matches: List<List<MixUp>>,
) {
  if explains(inquiry, sheet) { return matches.push(chosen) }
  if chosen.size == most_mix_ups { return }
  if fitted_price(inquiry, sheet) is some(fitted) {
    matches.push((chosen + [fitted]).sorted_by(mix_up => Int(mix_up.line())))
  }

  for mix_up in options {
    later = options.partition_point(other => Int(other.line()) <= Int(mix_up.line()))
    extend(
      inquiry,
      changed(sheet, mix_up.change),
      chosen + [mix_up],
      options[later..],
      edit matches,
    )
  }
}

// Their price may be one that we never saw. This works back from their total to the shortest price
// that gives it, if that's near ours.
fn fitted_price(inquiry: Inquiry, sheet: Worksheet) -> MixUp? {
  if inquiry.reading_of(:price) is not none or sheet.price != inquiry.ours.price { return none }
  swing = try sheet.price.mul_div(price_swing, 100, :half_up)
  low = try Price.of(sheet.price - swing)
  high = try Price.of(sheet.price + swing)
  least = Worksheet { ..sheet, price: low }.total()
  most = Worksheet { ..sheet, price: high }.total()
  if not (least <= inquiry.their_total <= most) { return none }

  // The total rises with the price in a straight line.
  exact =
    low + (try (high - low).mul_div_decimal(inquiry.their_total - least, most - least, :half_up))
  for places in 2..=figures.most_places {
    price = try Price.of(figures.rounded(exact, places))
    if explains(inquiry, Worksheet { ..sheet, price }) {
      return MixUp { change: :price(price), cause: :fitted_price }
    }
  }

  none
}
