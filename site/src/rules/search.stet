// The search for combinations of mix-ups that turn our total into theirs. completeness.stet has
// the words and the lemmas for its claims that nothing is missed.
import ./catalog
import ./completeness {
  comes_next, has_idle_part, has_part_of, is_ahead, is_never_hopeless, is_ordinary, is_within_too,
  stands_for,
}
import ./confirmation { explains, is_match }
import ./fitting { fitted_price }
import ./mix_ups { MixUp, applied, changed, has_idle_ounce }
import ./paper_trail
import ./paperwork { Inquiry, Reading, is_past_mending }
import ./ranking { Explanation, assess, is_within, standing_among, unalike, with_nothing_spare }
import ./worksheet { Worksheet }

pub const most_mix_ups = 3

// Returns the explanations that are still standing, with the likeliest first.
pub fn explanations(inquiry: Inquiry) -> List<Explanation> {
  // An explanation that contradicts a confirmed figure is dropped.
  claim every found in result {
    every reading in inquiry.readings {
      not inquiry.contradicts(applied(inquiry.ours, found.mix_ups), reading)
    }
  }

  claim every found in result { is_match(inquiry, found.mix_ups) }
  claim every found in result { explains(inquiry, applied(inquiry.ours, found.mix_ups)) }
  claim every found in result { found == assess(inquiry, found.mix_ups) }

  // No mix-up is looked for if none is needed, and what's confirmed comes first.
  claim if explains(inquiry, inquiry.ours) { result == [assess(inquiry, [])] }
  claim if result.first() is some(first) {
    first.is_confirmed == any found in result { found.is_confirmed }
  }

  // Nothing is missed. Whichever ordinary mix-ups fit what's known, something stands for them.
  claim every whole: List<MixUp> {
    if is_ordinary(inquiry, whole) and explains(inquiry, applied(inquiry.ours, whole)) {
      has_idle_part(inquiry, whole)
        or any found in result { stands_for(inquiry, found.mix_ups, whole) }
    }
  }

  // It guesses no more than three mix-ups at a time.
  claim every found in result {
    found.mix_ups.size <= 3 or found.mix_ups == paper_trail.differences(inquiry)
  }

  // It never guesses at another size of ounce where no weight is converted.
  claim every found in result {
    not has_idle_ounce(inquiry, found.mix_ups) or found.mix_ups == paper_trail.differences(inquiry)
  }

  // Nothing is called unexplained if their paperwork alone explains it.
  claim if explains(inquiry, applied(inquiry.ours, paper_trail.differences(inquiry))) {
    not result.is_empty()
  }

  standing_among(inquiry, simplest_matches(inquiry))
}

// The matches that have nothing spare in them, and of those that would look alike on paper, only
// the shortest and likeliest.
pub fn simplest_matches(inquiry: Inquiry) -> List<List<MixUp>> {
  claim every mix_ups in result { not has_idle_ounce(inquiry, mix_ups) }
  claim every mix_ups in result { mix_ups.size <= 3 }
  claim every mix_ups in result { explains(inquiry, applied(inquiry.ours, mix_ups)) }
  claim every whole: List<MixUp> {
    if is_ordinary(inquiry, whole) and explains(inquiry, applied(inquiry.ours, whole)) {
      has_idle_part(inquiry, whole) or any listed in result { stands_for(inquiry, listed, whole) }
    }
  }

  matches = all_matches(inquiry)
  simplest = with_nothing_spare(matches)

  // An ounce that converts nothing only stops the rounding, and the full troy ounce is there for
  // that. It's dropped last, so that it still rules out the longer matches that it's a part of.
  listed = unalike(inquiry, simplest.filter(mix_ups => not has_idle_ounce(inquiry, mix_ups)))
  prove every whole: List<MixUp> {
    if is_ordinary(inquiry, whole) and explains(inquiry, applied(inquiry.ours, whole)) {
      has_idle_part(inquiry, whole) or any kept in listed { stands_for(inquiry, kept, whole) }
    }
  } by {
    // A part of `whole` was found, a part of that was kept, and its like on paper is listed.
    if matches.first_where(it => is_within(it, whole)) is some(found)
        and simplest.first_where(it => is_within(it, found)) is some(part) {
      is_within_too(part, found, whole)
    }
  }

  listed
}

// Returns the matches, with the likeliest first.
fn all_matches(inquiry: Inquiry) -> List<List<MixUp>> {
  claim every mix_ups in result { mix_ups.size <= 3 }
  claim every mix_ups in result { explains(inquiry, applied(inquiry.ours, mix_ups)) }
  claim every whole: List<MixUp> {
    if is_ordinary(inquiry, whole) and explains(inquiry, applied(inquiry.ours, whole)) {
      any part in result { is_within(part, whole) }
    }
  }

  var matches = List<List<MixUp>>()
  options = catalog.mix_ups_for(inquiry).filter(mix_up => not is_hopeless(inquiry, mix_up))
  prove every whole: List<MixUp> {
    if is_ordinary(inquiry, whole) and explains(inquiry, applied(inquiry.ours, whole)) {
      is_ahead(inquiry, [], options, whole)
    }
  } by {
    prove every mix_up in whole { not is_hopeless(inquiry, mix_up) } by {
      is_never_hopeless(inquiry, whole, mix_up)
    }
  }

  extend(inquiry, inquiry.ours, [], options, edit matches)
  matches.retain(mix_ups => explains(inquiry, applied(inquiry.ours, mix_ups)))
  matches.sort_by(mix_ups => mix_ups.sum(mix_up => mix_up.cause.rarity))
  matches
}

// Adds to `matches` each match that begins with `chosen` and goes on with some of `options`, at
// most one to a figure. `sheet` is our worksheet with `chosen` made in it.
fn extend(
  inquiry: Inquiry,
  sheet: Worksheet,
  chosen: [MixUp],
  options: [MixUp],
  edit matches: List<List<MixUp>>,
) {
  proved require sheet == applied(inquiry.ours, chosen) and chosen.size <= 3
  proved require catalog.is_in_order(options)
  proved require every found in matches { found.size <= 3 }
  claim every found in matches { found.size <= 3 }
  claim every kept in old matches { matches.has(kept) }
  claim every whole: List<MixUp> {
    if is_ahead(inquiry, chosen, options, whole) { has_part_of(inquiry, matches, whole) }
  }

  if explains(inquiry, sheet) { return matches.push(chosen) }
  if chosen.size == most_mix_ups { return }
  if fitted_price(inquiry, sheet) is some(fitted) {
    matches.push((chosen + [fitted]).sorted_by(mix_up => mix_up.line().position()))
  }

  if catalog.lost_fils(inquiry, sheet) is some(lost) { matches.push(chosen + [lost]) }

  contradicted = inquiry.readings.filter(reading => inquiry.contradicts_for_good(sheet, reading))
  prove every reading in contradicted { inquiry.readings.has(reading) }
  prove every reading in contradicted {
    is_past_mending(inquiry, applied(inquiry.ours, chosen), reading)
  }

  prove every whole: List<MixUp> {
    if is_ahead(inquiry, chosen, options, whole) and whole.size > chosen.size {
      can_come_next(whole[chosen.size], chosen, contradicted)
    }
  } by {
    comes_next(inquiry, chosen, whole, contradicted)
  }

  for at, mix_up in options {
    invariant every whole: List<MixUp> {
      if is_ahead(inquiry, chosen, options, whole)
          and whole.size > chosen.size
          and options[..at].has(whole[chosen.size]) {
        has_part_of(inquiry, matches, whole)
      }
    }

    if not can_come_next(mix_up, chosen, contradicted) { continue }
    later = options.partition_point(other => other.line().position() <= mix_up.line().position())
    extend(
      inquiry,
      changed(sheet, mix_up.change),
      chosen + [mix_up],
      options[later..],
      edit matches,
    )
  }
}

// No other mix-up can rescue one that contradicts a figure which is simply given on their
// paperwork. With no slip, though, the sum may agree once the other lines come to it, and a lot
// that's left out has a purity of 0.
pub fn is_hopeless(inquiry: Inquiry, mix_up: MixUp) -> Bool {
  inquiry.readings.any(reading => is_against(inquiry, mix_up, reading))
}

pub fn is_against(inquiry: Inquiry, mix_up: MixUp, reading: Reading) -> Bool {
  is_given = match reading.line {
    :priced_weight | :ounces => false
    :purity(lot) => inquiry.ours.lists(lot) and not reading.agrees_with(0)
    else => mix_up.change != :slip(0)
  }

  is_given
    and mix_up.touches(reading.line)
    and inquiry.contradicts_for_good(changed(inquiry.ours, mix_up.change), reading)
}

// It's no use passing a line that rules the sheet out, since no step below it can put that right.
pub fn can_come_next(mix_up: MixUp, chosen: [MixUp], contradicted: [Reading]) -> Bool {
  chosen.all(earlier => mix_up.can_follow(earlier))
    and contradicted.all(reading => mix_up.line().position() <= reading.line.position())
}
