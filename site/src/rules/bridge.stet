// The bridge from our total to theirs, which makes one mix-up at a time.
import ./figures { Money }
import ./mix_ups { MixUp, applied, remainder_after }
import ./paperwork { Inquiry }

// `reaches` is the running total once the step has been taken.
pub data Step { mix_up: MixUp, amount: Money, reaches: Money }

pub type Bridge {
  pub readonly ours: Money,
  pub readonly steps: List<Step>,
  pub readonly remainder: Money,
  pub readonly theirs: Money,
}
  // The steps and the unexplained remainder add up exactly to the difference.
  claim @steps.sum(step => step.amount) + @remainder == @theirs - @ours

  // Each step starts where the last ended, and so does the remainder.
  claim every i in 1..@steps.size {
    @steps[i].reaches - @steps[i].amount == @steps[i - 1].reaches
  }
  claim if @steps.last() is some(last) { last.reaches + @remainder == @theirs }

pub fn Bridge.new(inquiry: Inquiry, mix_ups: [MixUp]) -> Bridge {
  claim result.ours == inquiry.ours.total() and result.theirs == inquiry.their_total
  claim result.steps.size == mix_ups.size

  // Each step is worth just what its mix-up does to the total, so no step can hide a remainder.
  claim every i, step in result.steps { is_step(step, inquiry, mix_ups, i) }
  claim result.remainder == remainder_after(inquiry, mix_ups)

  ours = inquiry.ours.total()
  var steps = List<Step>(), running = ours
  for i, mix_up in mix_ups {
    reaches = applied(inquiry.ours, mix_ups[..i + 1]).total()
    steps.push(Step { mix_up, amount: reaches - running, reaches })
    running = reaches
  }

  Bridge { ours, steps, remainder: inquiry.their_total - running, theirs: inquiry.their_total }
}

spec fn is_step(step: Step, inquiry: Inquiry, mix_ups: [MixUp], i: Int) -> Bool {
  0 <= i < mix_ups.size
    and step.mix_up == mix_ups[i]
    and step.reaches == applied(inquiry.ours, mix_ups[..i + 1]).total()
    and step.amount == step.reaches - applied(inquiry.ours, mix_ups[..i]).total()
}
