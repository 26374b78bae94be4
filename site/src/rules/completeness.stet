// What it means for the search to miss nothing, and the lemmas which prove that it doesn't. None of
// this is ever run.
import ./catalog
import ./confirmation { explains }
import ./mix_ups { MixUp, applied, changed, has_idle_ounce }
import ./paperwork { Inquiry, Reading, is_past_mending }
import ./ranking { is_within, paper_of }
import ./search { can_come_next, is_against, is_hopeless }
import ./worksheet { Worksheet }

// What is promised

// Up to three mix-ups from the catalog, in the order of their lines, and at most one to a figure.
// The last may be the fils that were left off what the others come to.
pub spec fn is_ordinary(inquiry: Inquiry, mix_ups: [MixUp]) -> Bool {
  mix_ups.size <= 3 and goes_down_the_page(mix_ups) and every at in 0..mix_ups.size {
    catalog.mix_ups_for(inquiry).has(mix_ups[at]) or loses_fils_at(inquiry, mix_ups, at)
  }
}

spec fn loses_fils_at(inquiry: Inquiry, mix_ups: [MixUp], at: Int) -> Bool {
  at >= 0
    and at == mix_ups.size - 1
    and catalog.lost_fils(inquiry, applied(inquiry.ours, mix_ups[..at])) == mix_ups[at]
}

spec fn goes_down_the_page(mix_ups: [MixUp]) -> Bool {
  every later in 0..mix_ups.size {
    every earlier in 0..later { mix_ups[later].can_follow(mix_ups[earlier]) }
  }
}

// `listed` would print the same figures as `whole`, or as a part of it that's enough by itself.
pub spec fn stands_for(inquiry: Inquiry, listed: [MixUp], whole: [MixUp]) -> Bool {
  any part: List<MixUp> {
    is_within(part, whole) and paper_of(inquiry, part) == paper_of(inquiry, listed)
  }
}

// `whole`, or a part of it that's enough by itself, has a size of ounce that converts nothing. The
// full troy ounce prints the same there, but it may make the step to troy ounces spare, and what's
// then listed prints as no part of `whole` does. search.tests has such a parcel.
pub spec fn has_idle_part(inquiry: Inquiry, whole: [MixUp]) -> Bool {
  any part: List<MixUp> {
    is_within(part, whole)
      and explains(inquiry, applied(inquiry.ours, part))
      and has_idle_ounce(inquiry, part)
  }
}

pub proof fn is_within_too(part: [MixUp], middle: [MixUp], whole: [MixUp]) {
  require is_within(part, middle) and is_within(middle, whole)
  claim is_within(part, whole)
}

// What the search has still to find

// `whole` is a match that begins with `chosen`, and goes on with some of `options`.
pub spec fn is_ahead(inquiry: Inquiry, chosen: [MixUp], options: [MixUp], whole: [MixUp]) -> Bool {
  chosen.size <= whole.size <= 3
    and whole[..chosen.size] == chosen
    and (every at in chosen.size..whole.size {
      options.has(whole[at]) or loses_fils_at(inquiry, whole, at)
    })
    and goes_down_the_page(whole)
    and explains(inquiry, applied(inquiry.ours, whole))
}

pub spec fn has_part_of(inquiry: Inquiry, matches: [List<MixUp>], whole: [MixUp]) -> Bool {
  any part in matches {
    is_within(part, whole) and explains(inquiry, applied(inquiry.ours, part))
  }
}

// No hopeless mix-up is in a match

pub proof fn is_never_hopeless(inquiry: Inquiry, whole: [MixUp], mix_up: MixUp) {
  require goes_down_the_page(whole) and whole.has(mix_up)
  require inquiry.agrees_throughout(applied(inquiry.ours, whole))
  claim not is_hopeless(inquiry, mix_up)

  stays_made(inquiry.ours, whole, mix_up)
  prove every reading in inquiry.readings { not is_against(inquiry, mix_up, reading) } by {
    is_not_against(inquiry, applied(inquiry.ours, whole), mix_up, reading)
  }
}

// No mix-up is undone by those on the lines below it.
proof fn stays_made(sheet: Worksheet, whole: [MixUp], mix_up: MixUp) {
  require goes_down_the_page(whole) and whole.has(mix_up)
  claim changed(applied(sheet, whole), mix_up.change) == applied(sheet, whole)

  if whole[whole.size - 1] != mix_up { stays_made(sheet, whole[..whole.size - 1], mix_up) }
}

proof fn is_not_against(inquiry: Inquiry, sheet: Worksheet, mix_up: MixUp, reading: Reading) {
  require changed(sheet, mix_up.change) == sheet and sheet.lots.size == inquiry.ours.lots.size
  require not inquiry.contradicts(sheet, reading)
  claim not is_against(inquiry, mix_up, reading)
}

// No match passes a line that contradicts it for good

pub proof fn comes_next(
  inquiry: Inquiry,
  chosen: [MixUp],
  whole: [MixUp],
  contradicted: [Reading],
) {
  require chosen.size < whole.size and whole[..chosen.size] == chosen
  require goes_down_the_page(whole) and explains(inquiry, applied(inquiry.ours, whole))
  require every reading in contradicted { inquiry.readings.has(reading) }
  require every reading in contradicted {
    is_past_mending(inquiry, applied(inquiry.ours, chosen), reading)
  }

  claim can_come_next(whole[chosen.size], chosen, contradicted)

  next = whole[chosen.size].line().position()
  prove every reading in contradicted { next <= reading.line.position() } by {
    if reading.line.position() < next { leaves_above(inquiry, whole, chosen.size, reading) }
  }
}

// The mix-ups from `whole[at]` on make no difference to what a line above them rules out.
proof fn leaves_above(inquiry: Inquiry, whole: [MixUp], at: Int, reading: Reading) {
  require goes_down_the_page(whole) and 0 <= at < whole.size
  require reading.line.position() < whole[at].line().position()
  claim is_past_mending(inquiry, applied(inquiry.ours, whole), reading)
    == is_past_mending(inquiry, applied(inquiry.ours, whole[..at]), reading)

  last = whole.size - 1
  one_leaves_above(inquiry, applied(inquiry.ours, whole[..last]), whole[last], reading)
  if at < last { leaves_above(inquiry, whole[..last], at, reading) }
}

proof fn one_leaves_above(inquiry: Inquiry, sheet: Worksheet, mix_up: MixUp, reading: Reading) {
  require reading.line.position() < mix_up.line().position()
  claim is_past_mending(inquiry, changed(sheet, mix_up.change), reading)
    == is_past_mending(inquiry, sheet, reading)
}
