// When mix-ups match their total, and when their paperwork confirms that they really happened.
import ./catalog
import ./mix_ups { MixUp, applied, changed, remainder_after }
import ./paperwork { Inquiry, Line, Reading }
import ./rivalry { is_singled_out, rivals, rivals_for_total }
import ./worksheet { LotAt, Worksheet }

pub fn is_match(inquiry: Inquiry, mix_ups: [MixUp]) -> Bool {
  inquiry.is_matched_by(applied(inquiry.ours, mix_ups))
}

// Whether a worksheet gives their total, and agrees with every confirmed figure.
pub fn explains(inquiry: Inquiry, sheet: Worksheet) -> Bool {
  // Its own lines come to any sum that has been read, to within five fils if that has fils.
  spec lines = (sheet.total().units - sheet.slip.units) * 10_000_000
  claim every reading in inquiry.readings {
    if result and reading.line == :sum {
      (lines - reading.written.figure.units).abs()
        <= if reading.written.figure % 1 == 0 { 500_000_000 } else { 50_000_000 }
    }
  }

  inquiry.is_matched_by(sheet) and inquiry.agrees_throughout(sheet)
}

// The lines that have to be seen to confirm a mix-up in one figure. A figure that's worked out says
// nothing about how it was worked out, until the figures that went into it have been seen too.
pub fn witnesses(inquiry: Inquiry, mix_up: MixUp) -> List<Line> {
  spec is_skipped = inquiry.skips_priced_weight()
  claim result.has(mix_up.judged_by(inquiry))
  claim if mix_up.line() == :ounces and not is_skipped { result.has(:priced_weight) }
  claim if mix_up.line() == :priced_weight {
    every line in inquiry.lot_lines() {
      result.has(line) or (line is :purity(_) and mix_up.change == :basis(:gross))
    }
  }

  claim if not mix_up.line().is_worked_out() { result == [mix_up.line()] }

  // Nobody is asked for a line that others stand in for.
  claim if is_skipped { not result.has(:priced_weight) }

  if mix_up.line().is_worked_out() and inquiry.skips_priced_weight() {
    return [Line.ounces] + inquiry.lot_lines()
  }

  match mix_up.change {
    :basis(:gross) => [Line.priced_weight] + inquiry.lot_lines().filter(it => it is :weight(_))
    :basis(_) | :stated_weight(_) => [Line.priced_weight] + inquiry.lot_lines()
    :conversion(_) | :stated_ounces(_) => [:ounces, :priced_weight]
    else => [mix_up.line()]
  }
}

// Whether every line has been read. Until then, an unread line could be what makes their total come
// out. The sum of the lines may be missing, since many invoices have just the total, and so may the
// weight priced, if the ounces are there.
fn is_read_through(inquiry: Inquiry) -> Bool {
  claim result == every line: Line {
    if inquiry.may_have(line) and inquiry.reading_of(line) is none {
      (line == :sum and inquiry.missing.has(:sum))
        or (line == :priced_weight and inquiry.skips_priced_weight())
    }
  }

  unread = inquiry.lines().filter(line => inquiry.reading_of(line) is none)
  unread.all(line => match line {
    :sum => inquiry.missing.has(line)
    :priced_weight => inquiry.skips_priced_weight()
    else => false
  })
}

// Their worksheet as an explanation has it, but for one of its mix-ups. If the figure that shows it
// is then taken as printed, that goes too, since it would hide how the figure was reached.
fn without(inquiry: Inquiry, mix_ups: [MixUp], mix_up: MixUp) -> Worksheet {
  line = mix_up.judged_by(inquiry)
  applied(inquiry.ours, mix_ups.filter(other => {
    other != mix_up and not (other.cause == :as_printed and other.line() == line)
  }))
}

// Whether their paperwork shows one of the mix-ups, so that it can be put to them as a fact. Each
// figure that it changes has to be shown by its own line.
pub fn is_shown(inquiry: Inquiry, mix_ups: [MixUp], mix_up: MixUp) -> Bool {
  claim result
    == (not mix_up.parts(inquiry).is_empty() and every part in mix_up.parts(inquiry) {
      is_figure_shown(inquiry, mix_ups.flat_map(it => it.parts(inquiry)), part)
    })

  // A difference is never put on a lot as a fact until that lot's own line has been answered.
  spec ours = inquiry.ours.lots
  spec made = changed(inquiry.ours, mix_up.change).lots
  claim every lot: LotAt {
    if result and lot < ours.size and made[lot].weight != ours[lot].weight {
      inquiry.reading_of(:weight(lot)) is not none
    }
  }

  claim every lot: LotAt {
    if result and lot < ours.size and made[lot].purity != ours[lot].purity {
      inquiry.reading_of(:purity(lot)) is not none or inquiry.readings.has(Reading.unlisted(lot))
    }
  }

  parts = mix_up.parts(inquiry)

  // A purity that's changed is one of the parts, unless they don't list its lot.
  prove every lot: LotAt {
    if lot < ours.size and made[lot].purity != ours[lot].purity and inquiry.may_have(:purity(lot)) {
      any part in parts { part.line() == :purity(lot) }
    }
  }

  all_parts = mix_ups.flat_map(it => it.parts(inquiry))
  not parts.is_empty() and parts.all(part => is_figure_shown(inquiry, all_parts, part))
}

// Whether their paperwork shows one of the mix-ups, which are each in one figure. To agree with it
// isn't enough, since a rounded figure agrees with many things. Its line has to rule out the
// explanation without it, and each of its rivals. What's too fine for the line to show is left to
// their total, but only once every line has been read.
fn is_figure_shown(inquiry: Inquiry, mix_ups: [MixUp], mix_up: MixUp) -> Bool {
  spec plain = without(inquiry, mix_ups, mix_up)
  spec made = changed(plain, mix_up.change)
  spec is_settled = is_read_through(inquiry) and explains(inquiry, made)

  claim if result {
    every line in witnesses(inquiry, mix_up) {
      inquiry.reading_of(line) is some(reading) and not inquiry.contradicts(made, reading)
    }
  }

  claim if result {
    any reading in inquiry.readings { bears_out(reading, inquiry, mix_ups, mix_up) }
  }

  // A line that isn't there confirms nothing. Only the weight priced can be done without, once
  // she has said that it isn't there, and has read the ounces and every lot's lines.
  spec is_stood_in_for =
    mix_up.line().is_worked_out() and inquiry.reading_of(:priced_weight) is none
  claim if result and not is_stood_in_for { inquiry.reading_of(mix_up.line()) is not none }
  claim if result and is_stood_in_for {
    inquiry.missing.has(:priced_weight)
      and inquiry.reading_of(:ounces) is not none
      and every line in inquiry.lot_lines() { inquiry.reading_of(line) is not none }
  }

  // If the line agrees just as well without the mix-up, then it has the mix-up's very figure, and
  // their total can't be reached without that.
  claim if result and inquiry.reading_of(mix_up.judged_by(inquiry)) is some(reading) {
    inquiry.contradicts(plain, reading)
      or (inquiry.prints_exactly(made, reading) and is_settled and not explains(inquiry, plain))
  }

  // Nothing is put to them as a fact while their paperwork leaves room for another way to get it.
  claim if result and inquiry.reading_of(mix_up.judged_by(inquiry)) is some(reading) {
    every rival in rivals(inquiry, plain, mix_up.change, reading) {
      not inquiry.prints_roughly(rival, reading) or (is_settled and not explains(inquiry, rival))
    }
  }

  // What only their total shows isn't a fact if a mix-up in a given figure would do in its place.
  claim if result and inquiry.reading_of(mix_up.judged_by(inquiry)) is some(reading) {
    inquiry.contradicts(plain, reading) or every other in catalog.mix_ups_for(inquiry) {
      other.line() == mix_up.line()
        or other.line().is_worked_out()
        or not explains(inquiry, changed(plain, other.change))
    }
  }

  // A figure that's plainly there, and isn't ours, needs no other line.
  claim if inquiry.reading_of(mix_up.line()) is some(reading) and not reading.line.is_worked_out() {
    if inquiry.prints_exactly(made, reading) and inquiry.contradicts(plain, reading) {
      result == bears_out(reading, inquiry, mix_ups, mix_up)
    }
  }

  reading = inquiry.reading_of(mix_up.judged_by(inquiry)) else return false
  if inquiry.contradicts(applied(inquiry.ours, mix_ups), reading) { return false }
  before = without(inquiry, mix_ups, mix_up)
  after = changed(before, mix_up.change)
  is_witnessed = witnesses(inquiry, mix_up).all(line => {
    inquiry.reading_of(line) is some(seen) and not inquiry.contradicts(after, seen)
  })

  if not is_witnessed { return false }
  if is_singled_out(inquiry, before, mix_up.change, reading) { return true }
  if not is_read_through(inquiry) or not explains(inquiry, after) { return false }

  // Their total proves nothing if it only comes out with the help of another guess.
  if mix_ups.any(other => other != mix_up and is_unprinted(inquiry, other)) { return false }

  // A line that agrees just as well without the mix-up has to have its very figure.
  if not inquiry.contradicts(before, reading) and not inquiry.prints_exactly(after, reading) {
    return false
  }

  not could_give_total(
    inquiry,
    rivals_for_total(inquiry, before, mix_up.change, reading),
    reading.line,
  )
}

// Whether a mix-up is in a given figure, and their paperwork doesn't have that very figure.
fn is_unprinted(inquiry: Inquiry, mix_up: MixUp) -> Bool {
  if mix_up.line().is_worked_out() { return false }
  reading = inquiry.reading_of(mix_up.line()) else return true
  not inquiry.prints_exactly(changed(inquiry.ours, mix_up.change), reading)
}

// Whether one of the sheets could be behind their total after all. It may have lost its fils, or
// have a mix-up that the paperwork is too rough to rule out, in a given figure that's not on
// `line`.
fn could_give_total(inquiry: Inquiry, sheets: [Worksheet], line: Line) -> Bool {
  hidden =
    catalog.mix_ups_for(inquiry).filter(it => it.line() != line and not it.line().is_worked_out())
  sheets.any(sheet => {
    explains(inquiry, sheet)
      or is_cut_short(inquiry, sheet)
      or hidden.any(mix_up => explains(inquiry, changed(sheet, mix_up.change)))
  })
}

fn is_cut_short(inquiry: Inquiry, sheet: Worksheet) -> Bool {
  (inquiry.their_total - sheet.slip) % 1 == 0
    and 0 <= sheet.total() - inquiry.their_total < 1
    and inquiry.agrees_throughout(sheet)
}

// The reading is of the line that the mix-up is judged by, and agrees with the explanation.
pub spec fn bears_out(reading: Reading, inquiry: Inquiry, mix_ups: [MixUp], mix_up: MixUp) -> Bool {
  reading.line == mix_up.judged_by(inquiry)
    and not inquiry.contradicts(applied(inquiry.ours, mix_ups), reading)
}

pub fn is_confirmed(inquiry: Inquiry, mix_ups: [MixUp]) -> Bool {
  claim result
    == (not mix_ups.is_empty()
      and is_match(inquiry, mix_ups)
      and inquiry.agrees_throughout(applied(inquiry.ours, mix_ups))
      and (every mix_up in mix_ups { is_shown(inquiry, mix_ups, mix_up) }))

  // However well the numbers match, nothing is confirmed while a line that it's about is unseen.
  claim if inquiry.readings.is_empty() { not result }
  claim if result {
    every mix_up in mix_ups {
      not mix_up.parts(inquiry).is_empty() and every part in mix_up.parts(inquiry) {
        any reading in inquiry.readings { bears_out(reading, inquiry, mix_ups, part) }
      }
    }
  }

  // Nor is anything confirmed while more than half a dirham is unexplained.
  claim if result { -0.50 <= remainder_after(inquiry, mix_ups) <= 0.50 }

  not mix_ups.is_empty()
    and mix_ups.all(mix_up => is_shown(inquiry, mix_ups, mix_up))
    and is_match(inquiry, mix_ups)
    and inquiry.agrees_throughout(applied(inquiry.ours, mix_ups))
}
