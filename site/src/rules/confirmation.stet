// When mix-ups match their total, and when their paperwork confirms that they really happened.
import ./figures { Money }
import ./mix_ups { MixUp, applied, remainder_after }
import ./paperwork { Inquiry, Line }

// How far apart rounding alone can put two totals. A total with no fils may have been rounded off
// to the dirham, and any other can only be out by the rounding of its lines.
pub fn tolerance(their_total: Money) -> Money {
  claim 0 <= result <= 0.50

  if their_total.units % 100 == 0 { 0.50 } else { 0.05 }
}

pub fn is_match(inquiry: Inquiry, mix_ups: [MixUp]) -> Bool {
  remainder_after(inquiry, mix_ups).abs() <= tolerance(inquiry.their_total)
}

// The lines that have to be seen to confirm a mix-up. A figure that's worked out says nothing about
// how it was worked out, until the figures that went into it have been seen too.
pub fn witnesses(mix_up: MixUp) -> List<Line> {
  claim result.has(mix_up.line())

  match mix_up.change {
    :basis(:gross) => [:priced_weight, :weight]
    :basis(_) | :stated_weight(_) => [:priced_weight, :weight, :purity]
    :conversion(_) | :stated_ounces(_) => [:ounces, :priced_weight]
    else => [mix_up.line()]
  }
}

// Whether their paperwork shows one of the mix-ups. To agree with it isn't enough, since a rounded
// figure may agree just as well without it. The line has to have the very figure that the mix-up
// gives, or else rule out the same explanation without the mix-up.
pub fn is_shown(inquiry: Inquiry, mix_ups: [MixUp], mix_up: MixUp) -> Bool {
  claim if result {
    every line in witnesses(mix_up) { inquiry.reading_of(line) is not none }
  }

  claim if result {
    any reading in inquiry.readings { bears_out(reading, inquiry, mix_ups, mix_up) }
  }

  if witnesses(mix_up).any(line => inquiry.reading_of(line) is none) { return false }
  reading = inquiry.reading_of(mix_up.line()) else return false
  figure = inquiry.figure_on(applied(inquiry.ours, mix_ups), reading.line, reading.unit)
  if figure == reading.written.figure { return true }
  without = applied(inquiry.ours, mix_ups.filter(other => other != mix_up))
  reading.agrees_with(figure) and inquiry.contradicts(without, reading)
}

// The reading is of the mix-up's own line, and agrees with the explanation.
pub spec fn bears_out(
  reading: paperwork.Reading,
  inquiry: Inquiry,
  mix_ups: [MixUp],
  mix_up: MixUp,
) -> Bool {
  reading.line == mix_up.line() and not inquiry.contradicts(applied(inquiry.ours, mix_ups), reading)
}

pub fn is_confirmed(inquiry: Inquiry, mix_ups: [MixUp]) -> Bool {
  claim result
    == (not mix_ups.is_empty()
      and is_match(inquiry, mix_ups)
      and inquiry.allows(applied(inquiry.ours, mix_ups))
      and (every mix_up in mix_ups { is_shown(inquiry, mix_ups, mix_up) }))

  // However well the numbers match, nothing is confirmed while a line that it's about is unseen.
  claim if inquiry.readings.is_empty() { not result }
  claim if result {
    every mix_up in mix_ups {
      any reading in inquiry.readings { bears_out(reading, inquiry, mix_ups, mix_up) }
    }
  }

  // Nor is anything confirmed while more than half a dirham is unexplained.
  claim if result { -0.50 <= remainder_after(inquiry, mix_ups) <= 0.50 }

  not mix_ups.is_empty()
    and mix_ups.all(mix_up => is_shown(inquiry, mix_ups, mix_up))
    and is_match(inquiry, mix_ups)
    and inquiry.allows(applied(inquiry.ours, mix_ups))
}
