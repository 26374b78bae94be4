// The search for combinations of mix-ups that turn our total into theirs.
import ./catalog
import ./confirmation { explains, is_confirmed, is_match }
import ./figures { Figure, Money }
import ./mix_ups { MixUp, applied, changed, has_idle_ounce, remainder_after }
import ./paper_trail
import ./paperwork { Inquiry, Reading, is_past_mending }
import ./worksheet { Price, Worksheet }

pub const most_mix_ups = 3

// How far, in percent, the price is allowed to have moved if all that we have to go on is the gap.
pub const price_swing = 3

// The mix-ups are in the order of their lines. With none, the totals agree as they stand.
pub data Explanation { mix_ups: List<MixUp>, remainder: Money, is_confirmed: Bool }

// Returns the explanations that are still standing, with the likeliest first.
pub fn explanations(inquiry: Inquiry) -> List<Explanation> {
  // An explanation that contradicts a confirmed figure is dropped.
  claim every found in result {
    every reading in inquiry.readings {
      not inquiry.contradicts(applied(inquiry.ours, found.mix_ups), reading)
    }
  }

  claim every found in result { is_match(inquiry, found.mix_ups) }
  claim every found in result { explains(inquiry, applied(inquiry.ours, found.mix_ups)) }
  claim every found in result { found == assess(inquiry, found.mix_ups) }

  // No mix-up is looked for if none is needed, and what's confirmed comes first.
  claim if explains(inquiry, inquiry.ours) { result == [assess(inquiry, [])] }
  claim if result.first() is some(first) {
    first.is_confirmed == any found in result { found.is_confirmed }
  }

  // Nothing is missed. Whichever ordinary mix-ups fit what's known, something stands for them.
  claim every whole: List<MixUp> {
    if is_ordinary(inquiry, whole) and explains(inquiry, applied(inquiry.ours, whole)) {
      has_idle_part(inquiry, whole)
        or any found in result { stands_for(inquiry, found.mix_ups, whole) }
    }
  }

  // It guesses no more than three mix-ups at a time.
  claim every found in result {
    found.mix_ups.size <= 3 or found.mix_ups == paper_trail.differences(inquiry)
  }

  // It never guesses at another size of ounce where no weight is converted.
  claim every found in result {
    not has_idle_ounce(inquiry, found.mix_ups) or found.mix_ups == paper_trail.differences(inquiry)
  }

  // Nothing is called unexplained if their paperwork alone explains it.
  claim if explains(inquiry, applied(inquiry.ours, paper_trail.differences(inquiry))) {
    not result.is_empty()
  }

  standing_among(inquiry, simplest_matches(inquiry))
}

// The explanations, given the simplest matches.
pub fn standing_among(inquiry: Inquiry, take proposed: List<List<MixUp>>) -> List<Explanation> {
  claim every found in result {
    inquiry.agrees_throughout(applied(inquiry.ours, found.mix_ups))
  }

  claim every found in result {
    found.mix_ups.is_empty()
      or (old proposed).has(found.mix_ups)
      or found.mix_ups == paper_trail.differences(inquiry)
  }

  claim every found in result { is_match(inquiry, found.mix_ups) }
  claim if explains(inquiry, applied(inquiry.ours, paper_trail.differences(inquiry))) {
    not result.is_empty()
      or any mix_ups in old proposed { not explains(inquiry, applied(inquiry.ours, mix_ups)) }
  }

  claim every mix_ups in old proposed {
    if explains(inquiry, applied(inquiry.ours, mix_ups)) and not explains(inquiry, inquiry.ours) {
      any found in result { found.mix_ups == mix_ups }
    }
  }

  if explains(inquiry, inquiry.ours) { return [assess(inquiry, [])] }

  // A guess that happens to match mustn't hide what their paperwork confirms.
  if not proposed.any(mix_ups => is_confirmed(inquiry, mix_ups)) {
    on_paper = paper_trail.differences(inquiry)
    if proposed.is_empty() or is_confirmed(inquiry, on_paper) { proposed.push(on_paper) }
  }

  // The search only proposes, and this decides.
  proposed.retain(mix_ups => explains(inquiry, applied(inquiry.ours, mix_ups)))
  ranked(inquiry, proposed)
}

// Puts those that are confirmed first, and otherwise keeps their order.
fn ranked(inquiry: Inquiry, matches: [List<MixUp>]) -> List<Explanation> {
  claim every found in result {
    matches.has(found.mix_ups) and found == assess(inquiry, found.mix_ups)
  }

  claim every mix_ups in matches {
    any found in result { found.mix_ups == mix_ups }
  }

  claim if result.first() is some(first) {
    first.is_confirmed == any found in result { found.is_confirmed }
  }

  matches.map(mix_ups => assess(inquiry, mix_ups)).sorted_by(found => not found.is_confirmed)
}

// Up to three mix-ups from the catalog, in the order of their lines, and at most one to a figure.
// The last may be the fils that were left off what the others come to.
pub spec fn is_ordinary(inquiry: Inquiry, mix_ups: [MixUp]) -> Bool {
  mix_ups.size <= 3 and goes_down_the_page(mix_ups) and every at in 0..mix_ups.size {
    catalog.mix_ups_for(inquiry).has(mix_ups[at]) or loses_fils_at(inquiry, mix_ups, at)
  }
}

spec fn loses_fils_at(inquiry: Inquiry, mix_ups: [MixUp], at: Int) -> Bool {
  at >= 0
    and at == mix_ups.size - 1
    and catalog.lost_fils(inquiry, applied(inquiry.ours, mix_ups[..at])) == mix_ups[at]
}

spec fn goes_down_the_page(mix_ups: [MixUp]) -> Bool {
  every later in 0..mix_ups.size {
    every earlier in 0..later { mix_ups[later].can_follow(mix_ups[earlier]) }
  }
}

// `listed` would print the same figures as `whole`, or as a part of it that's enough by itself.
spec fn stands_for(inquiry: Inquiry, listed: [MixUp], whole: [MixUp]) -> Bool {
  any part: List<MixUp> {
    is_within(part, whole) and paper_of(inquiry, part) == paper_of(inquiry, listed)
  }
}

// `whole`, or a part of it that's enough by itself, has a size of ounce that converts nothing.
spec fn has_idle_part(inquiry: Inquiry, whole: [MixUp]) -> Bool {
  any part: List<MixUp> {
    is_within(part, whole)
      and explains(inquiry, applied(inquiry.ours, part))
      and has_idle_ounce(inquiry, part)
  }
}

pub fn assess(inquiry: Inquiry, mix_ups: [MixUp]) -> Explanation {
  claim result.mix_ups == mix_ups and result.remainder == remainder_after(inquiry, mix_ups)
  claim result.is_confirmed == is_confirmed(inquiry, mix_ups)

  Explanation {
    mix_ups,
    remainder: remainder_after(inquiry, mix_ups),
    is_confirmed: is_confirmed(inquiry, mix_ups),
  }
}

// The matches that have nothing spare in them, and of those that would look alike on paper, only
// the shortest and likeliest.
pub fn simplest_matches(inquiry: Inquiry) -> List<List<MixUp>> {
  claim every mix_ups in result { not has_idle_ounce(inquiry, mix_ups) }
  claim every mix_ups in result { mix_ups.size <= 3 }
  claim every mix_ups in result { explains(inquiry, applied(inquiry.ours, mix_ups)) }
  claim every whole: List<MixUp> {
    if is_ordinary(inquiry, whole) and explains(inquiry, applied(inquiry.ours, whole)) {
      has_idle_part(inquiry, whole) or any listed in result { stands_for(inquiry, listed, whole) }
    }
  }

  matches = all_matches(inquiry)
  simplest = with_nothing_spare(matches)

  // An ounce that converts nothing only stops the rounding, and the full troy ounce is there for
  // that. It's dropped last, so that it still rules out the longer matches that it's a part of.
  listed = unalike(inquiry, simplest.filter(mix_ups => not has_idle_ounce(inquiry, mix_ups)))
  prove every whole: List<MixUp> {
    if is_ordinary(inquiry, whole) and explains(inquiry, applied(inquiry.ours, whole)) {
      has_idle_part(inquiry, whole) or any kept in listed { stands_for(inquiry, kept, whole) }
    }
  } by {
    // A part of `whole` was found, a part of that was kept, and its like on paper is listed.
    if matches.first_where(it => is_within(it, whole)) is some(found)
        and simplest.first_where(it => is_within(it, found)) is some(part) {
      is_within_too(part, found, whole)
    }
  }

  listed
}

proof fn is_within_too(part: [MixUp], middle: [MixUp], whole: [MixUp]) {
  require is_within(part, middle) and is_within(middle, whole)
  claim is_within(part, whole)
}

// Returns the matches, with the likeliest first.
fn all_matches(inquiry: Inquiry) -> List<List<MixUp>> {
  claim every mix_ups in result { mix_ups.size <= 3 }
  claim every mix_ups in result { explains(inquiry, applied(inquiry.ours, mix_ups)) }
  claim every whole: List<MixUp> {
    if is_ordinary(inquiry, whole) and explains(inquiry, applied(inquiry.ours, whole)) {
      any part in result { is_within(part, whole) }
    }
  }

  var matches = List<List<MixUp>>()
  options = catalog.mix_ups_for(inquiry).filter(mix_up => not is_hopeless(inquiry, mix_up))
  prove every whole: List<MixUp> {
    if is_ordinary(inquiry, whole) and explains(inquiry, applied(inquiry.ours, whole)) {
      is_ahead(inquiry, [], options, whole)
    }
  } by {
    prove every mix_up in whole { not is_hopeless(inquiry, mix_up) } by {
      is_never_hopeless(inquiry, whole, mix_up)
    }
  }

  extend(inquiry, inquiry.ours, [], options, edit matches)
  matches.retain(mix_ups => explains(inquiry, applied(inquiry.ours, mix_ups)))
  matches.sort_by(mix_ups => mix_ups.sum(mix_up => mix_up.cause.rarity))
  matches
}

// A part is always less rare than the whole, so it has been met by the time that it's needed.
fn with_nothing_spare(matches: [List<MixUp>]) -> List<List<MixUp>> {
  claim every kept in result { matches.has(kept) }
  claim every mix_ups in matches {
    any kept in result { is_within(kept, mix_ups) }
  }

  var simplest = List<List<MixUp>>()
  for mix_ups in matches {
    if not simplest.any(part => is_within(part, mix_ups)) { simplest.push(mix_ups) }
  }

  simplest
}

// Of the matches that would print the same figures, keeps the first that has the fewest steps.
fn unalike(inquiry: Inquiry, matches: [List<MixUp>]) -> List<List<MixUp>> {
  claim every kept in result { matches.has(kept) }
  claim every mix_ups in matches {
    any kept in result { paper_of(inquiry, kept) == paper_of(inquiry, mix_ups) }
  }

  var papers = Map<List<Figure>, List<MixUp>>()
  for at, mix_ups in matches {
    invariant every paper, kept in papers { matches.has(kept) and paper_of(inquiry, kept) == paper }
    invariant every earlier in matches[..at] { papers.has(paper_of(inquiry, earlier)) }

    paper = paper_of(inquiry, mix_ups)
    if papers.get(paper) is some(kept) and kept.size <= mix_ups.size { continue }
    papers[paper] = mix_ups
  }

  papers.values()
}

fn is_within(part: [MixUp], whole: [MixUp]) -> Bool {
  claim if result {
    every mix_up in part {
      whole.has(mix_up) or mix_up.cause is :fitted_price | :lost_fils
    }
  }

  part.all(mix_up => whole.any(other => is_alike(mix_up, other)))
}

// No other mix-up can rescue one that contradicts a figure which is simply given on their
// paperwork. With no slip, though, the sum may agree once the other lines come to it, and a lot
// that's left out has a purity of 0.
fn is_hopeless(inquiry: Inquiry, mix_up: MixUp) -> Bool {
  inquiry.readings.any(reading => is_against(inquiry, mix_up, reading))
}

fn is_against(inquiry: Inquiry, mix_up: MixUp, reading: Reading) -> Bool {
  is_given = match reading.line {
    :priced_weight | :ounces => false
    :purity(lot) => inquiry.ours.lists(lot) and not reading.agrees_with(0)
    else => mix_up.change != :slip(0)
  }

  is_given
    and mix_up.touches(reading.line)
    and inquiry.contradicts_for_good(changed(inquiry.ours, mix_up.change), reading)
}

// No mix-up is undone by those on the lines below it.
proof fn stays_made(sheet: Worksheet, whole: [MixUp], mix_up: MixUp) {
  require goes_down_the_page(whole) and whole.has(mix_up)
  claim changed(applied(sheet, whole), mix_up.change) == applied(sheet, whole)

  if whole[whole.size - 1] != mix_up { stays_made(sheet, whole[..whole.size - 1], mix_up) }
}

proof fn is_never_hopeless(inquiry: Inquiry, whole: [MixUp], mix_up: MixUp) {
  require goes_down_the_page(whole) and whole.has(mix_up)
  require inquiry.agrees_throughout(applied(inquiry.ours, whole))
  claim not is_hopeless(inquiry, mix_up)

  stays_made(inquiry.ours, whole, mix_up)
  prove every reading in inquiry.readings { not is_against(inquiry, mix_up, reading) } by {
    is_not_against(inquiry, applied(inquiry.ours, whole), mix_up, reading)
  }
}

proof fn is_not_against(inquiry: Inquiry, sheet: Worksheet, mix_up: MixUp, reading: Reading) {
  require changed(sheet, mix_up.change) == sheet and sheet.lots.size == inquiry.ours.lots.size
  require not inquiry.contradicts(sheet, reading)
  claim not is_against(inquiry, mix_up, reading)
}

// The mix-ups from `whole[at]` on make no difference to what a line above them rules out.
proof fn leaves_above(inquiry: Inquiry, whole: [MixUp], at: Int, reading: Reading) {
  require goes_down_the_page(whole) and 0 <= at < whole.size
  require reading.line.position() < whole[at].line().position()
  claim is_past_mending(inquiry, applied(inquiry.ours, whole), reading)
    == is_past_mending(inquiry, applied(inquiry.ours, whole[..at]), reading)

  last = whole.size - 1
  one_leaves_above(inquiry, applied(inquiry.ours, whole[..last]), whole[last], reading)
  if at < last { leaves_above(inquiry, whole[..last], at, reading) }
}

proof fn one_leaves_above(inquiry: Inquiry, sheet: Worksheet, mix_up: MixUp, reading: Reading) {
  require reading.line.position() < mix_up.line().position()
  claim is_past_mending(inquiry, changed(sheet, mix_up.change), reading)
    == is_past_mending(inquiry, sheet, reading)
}

// A fitted price can make up for almost anything, so they all count as the same mix-up. So do fils
// that were left off, however many.
fn is_alike(a: MixUp, b: MixUp) -> Bool {
  a == b or (a.cause is :fitted_price | :lost_fils and a.cause == b.cause and a.line() == b.line())
}

fn paper_of(inquiry: Inquiry, mix_ups: [MixUp]) -> List<Figure> {
  claim every at, line in inquiry.lines() {
    result.get(at) == inquiry.figure_on(applied(inquiry.ours, mix_ups), line, :gram)
  }

  sheet = applied(inquiry.ours, mix_ups)
  inquiry.lines().map(line => inquiry.figure_on(sheet, line, :gram))
}

// Adds to `matches` each match that begins with `chosen` and goes on with some of `options`, at
// most one to a figure. `sheet` is our worksheet with `chosen` made in it.
fn extend(
  inquiry: Inquiry,
  sheet: Worksheet,
  chosen: [MixUp],
  options: [MixUp],
  edit matches: List<List<MixUp>>,
) {
  proved require sheet == applied(inquiry.ours, chosen) and chosen.size <= 3
  proved require catalog.is_in_order(options)
  proved require every found in matches { found.size <= 3 }
  claim every found in matches { found.size <= 3 }
  claim every kept in old matches { matches.has(kept) }
  claim every whole: List<MixUp> {
    if is_ahead(inquiry, chosen, options, whole) { has_part_of(inquiry, matches, whole) }
  }

  if explains(inquiry, sheet) { return matches.push(chosen) }
  if chosen.size == most_mix_ups { return }
  if fitted_price(inquiry, sheet) is some(fitted) {
    matches.push((chosen + [fitted]).sorted_by(mix_up => mix_up.line().position()))
  }

  if catalog.lost_fils(inquiry, sheet) is some(lost) { matches.push(chosen + [lost]) }

  contradicted = inquiry.readings.filter(reading => inquiry.contradicts_for_good(sheet, reading))
  prove every reading in contradicted { inquiry.readings.has(reading) }
  prove every reading in contradicted {
    is_past_mending(inquiry, applied(inquiry.ours, chosen), reading)
  }

  prove every whole: List<MixUp> {
    if is_ahead(inquiry, chosen, options, whole) and whole.size > chosen.size {
      can_come_next(whole[chosen.size], chosen, contradicted)
    }
  } by {
    comes_next(inquiry, chosen, whole, contradicted)
  }

  for at, mix_up in options {
    invariant every whole: List<MixUp> {
      if is_ahead(inquiry, chosen, options, whole)
          and whole.size > chosen.size
          and options[..at].has(whole[chosen.size]) {
        has_part_of(inquiry, matches, whole)
      }
    }

    if not can_come_next(mix_up, chosen, contradicted) { continue }
    later = options.partition_point(other => other.line().position() <= mix_up.line().position())
    extend(
      inquiry,
      changed(sheet, mix_up.change),
      chosen + [mix_up],
      options[later..],
      edit matches,
    )
  }
}

// It's no use passing a line that rules the sheet out, since no step below it can put that right.
fn can_come_next(mix_up: MixUp, chosen: [MixUp], contradicted: [Reading]) -> Bool {
  chosen.all(earlier => mix_up.can_follow(earlier))
    and contradicted.all(reading => mix_up.line().position() <= reading.line.position())
}

proof fn comes_next(inquiry: Inquiry, chosen: [MixUp], whole: [MixUp], contradicted: [Reading]) {
  require chosen.size < whole.size and whole[..chosen.size] == chosen
  require goes_down_the_page(whole) and explains(inquiry, applied(inquiry.ours, whole))
  require every reading in contradicted { inquiry.readings.has(reading) }
  require every reading in contradicted {
    is_past_mending(inquiry, applied(inquiry.ours, chosen), reading)
  }

  claim can_come_next(whole[chosen.size], chosen, contradicted)

  next = whole[chosen.size].line().position()
  prove every reading in contradicted { next <= reading.line.position() } by {
    if reading.line.position() < next { leaves_above(inquiry, whole, chosen.size, reading) }
  }
}

// `whole` is a match that begins with `chosen`, and goes on with some of `options`.
spec fn is_ahead(inquiry: Inquiry, chosen: [MixUp], options: [MixUp], whole: [MixUp]) -> Bool {
  chosen.size <= whole.size <= 3
    and whole[..chosen.size] == chosen
    and (every at in chosen.size..whole.size {
      options.has(whole[at]) or loses_fils_at(inquiry, whole, at)
    })
    and goes_down_the_page(whole)
    and explains(inquiry, applied(inquiry.ours, whole))
}

spec fn has_part_of(inquiry: Inquiry, matches: [List<MixUp>], whole: [MixUp]) -> Bool {
  any part in matches {
    is_within(part, whole) and explains(inquiry, applied(inquiry.ours, part))
  }
}

// Their price may be one that we never saw. This works back from their total to the shortest price
// that gives it, if that's near ours.
fn fitted_price(inquiry: Inquiry, sheet: Worksheet) -> MixUp? {
  if inquiry.reading_of(:price) is not none or sheet.price != inquiry.ours.price { return none }
  swing = try sheet.price.mul_div(price_swing, 100, :half_up)
  low = try Price.of(sheet.price - swing)
  high = try Price.of(sheet.price + swing)
  least = Worksheet { ..sheet, price: low }.total()
  most = Worksheet { ..sheet, price: high }.total()

  // The sum may have fils that were rounded off their total.
  target = inquiry.reading_of(:sum)?.sum().map(sum => sum + sheet.slip) else inquiry.their_total
  if not (least <= target <= most) { return none }

  // The total rises with the price in a straight line.
  exact = low + (try (high - low).mul_div_decimal(target - least, most - least, :half_up))
  for places in 2..=figures.most_places {
    price = try Price.of(figures.rounded(exact, places))
    if explains(inquiry, Worksheet { ..sheet, price }) {
      return MixUp { change: :price(price), cause: :fitted_price }
    }
  }

  none
}
