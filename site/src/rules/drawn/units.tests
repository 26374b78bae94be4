// Drawn suppliers who weigh, or print their weights, in another unit than ours.
import random
import ../bridge { Bridge }
import ../confirmation { is_shown }
import ../figures { Money, Written }
import ../findings { Findings }
import ../mix_ups { applied }
import ../paperwork { Inquiry, Line, Reading }
import ../parcels { Turn, outcome }
import ../weights { Unit }
import ../worksheet { Worksheet }
import ./disputes { Dispute, expect_an_orderly_list }
import ./suppliers {
  FewLots, converting_our_weights, grams_against_kilograms, on_other_scales, with_own_ounce,
}

fn in_the_other_unit(reading: Reading) -> Reading {
  Written { figure, places } = reading.written
  if reading.unit == :kilogram {
    Reading { ..reading, written: Written { figure: figure * 1000, places: 2 }, unit: :gram }
  } else {
    written = Written { figure: figure.div(1000, :down), places: places + 3 }
    Reading { ..reading, written, unit: :kilogram }
  }
}

fn amounts_by_line(inquiry: Inquiry) -> List<(Line, Money)> {
  Bridge(inquiry, Findings(inquiry).leading.mix_ups).steps.map(it => (it.mix_up.line(), it.amount))
}

test "grams against kilograms has only true steps, and the same ones in either unit" (
  seed: u64,
  lot_count: FewLots,
) {
  set_time_limit(600s)
  dispute = grams_against_kilograms(seed, lot_count) else return
  turns = dispute.interview()
  dispute.expect_no_guess_as_fact(turns)
  dispute.expect_an_end(turns)
  unpriced = Dispute { ..dispute, lines: dispute.lines.filter(it => it.line != :priced_weight) }
  unpriced.expect_no_guess_as_fact(unpriced.interview())

  read = Inquiry { ..dispute.opened(), readings: dispute.lines }
  readings = dispute.lines.map(it => if it.line is :weight(_) { in_the_other_unit(it) } else { it })
  expect amounts_by_line(Inquiry { ..read, readings }) == amounts_by_line(read)
}

test "a step in the gross weight rounds the pure weight in our kilograms, or else in grams" (
  seed: u64,
  lot_count: FewLots,
) {
  set_time_limit(300s)
  dispute = on_other_scales(seed, lot_count) else return
  (ours, theirs) = (dispute.ours, dispute.theirs)
  inquiry = Inquiry { ..dispute.opened(), readings: dispute.lines }
  for step in Findings(inquiry).leading.mix_ups.filter(it => dispute.is_true(it)) {
    :weight(at, _) = step.change else continue
    is_own = theirs.unit == ours.unit or theirs.lots[at].weight == ours.lots[at].weight
    unit = if is_own { theirs.unit } else if ours.unit == :kilogram { ours.unit } else { Unit.gram }
    lot = applied(inquiry.ours, [step]).lots[at]
    expect Worksheet { ..inquiry.ours, lots: [lot] }.priced_in(:gram) == theirs.pure_grams(at, unit)
  }
}

test "a supplier with other scales is told of no step that they didn't take" (
  seed: u64,
  lot_count: FewLots,
) {
  set_time_limit(600s)
  dispute = on_other_scales(seed, lot_count) else return
  turns = dispute.interview()
  dispute.expect_no_guess_as_fact(turns)

  Turn { inquiry, findings } = outcome(turns)
  if dispute.shows_its_working() { expect findings.verdict != :unexplained }

  // Their scales may be too rough to tell apart two gross weights that give their total, and the
  // rounding of several lots may cancel out.
  steps = findings.leading.mix_ups
  is_doubtful = steps.any(it => it.line() is :weight(_) and not is_shown(inquiry, steps, it))
  if lot_count == 1 and not is_doubtful { dispute.expect_an_end(turns) }
}

// Few suppliers' rounding looks like another method, so each run tries many, without the interview.
test "a whole invoice from other scales shows no step that they didn't take" (seed: u64) {
  set_time_limit(600s)
  for more in 0..10 {
    dispute = on_other_scales(seed +% u64(more), 1) else continue
    read = Inquiry { ..dispute.opened(), readings: dispute.lines }
    dispute.expect_no_guess_as_fact([Turn { inquiry: read, findings: Findings(read) }])
  }
}

test "no true weight drops what really happened, in whichever unit it's printed" (
  seed: u64,
  lot_count: FewLots,
) {
  set_time_limit(600s)
  var rng = random.new(seed)
  more = rng.below(3)
  dispute = (with_own_ounce(edit rng, lot_count, more) else return).reprinted(edit rng, true)
  weights = dispute.lines.filter(it => it.line.is_weight())
  for readings in [weights[..1], weights[weights.size - 1..], dispute.lines[..]] {
    inquiry = Inquiry { ..dispute.opened(), readings }
    findings = Findings(inquiry)
    dispute.expect_it_among(inquiry, findings.standing)
    expect_an_orderly_list(inquiry, findings)
  }
}

test "a weight priced in another unit leads to no step that they didn't take" (
  seed: u64,
  lot_count: FewLots,
) {
  set_time_limit(600s)
  var rng = random.new(seed)
  more = rng.below(6)
  dispute = (with_own_ounce(edit rng, lot_count, more) else return).reprinted(edit rng, false)
  dispute.expect_no_guess_as_fact(dispute.interview())
}

// README.md's limits let such a weight be called different, so long as it's just what they print.
test "a gross weight that's converted and rounded brings no false step with it" (
  seed: u64,
  lot_count: FewLots,
  has_weight_priced: Bool,
) {
  set_time_limit(600s)
  var dispute = converting_our_weights(seed, lot_count) else return
  if not has_weight_priced { dispute.lines.retain(it => it.line != :priced_weight) }
  read = Inquiry { ..dispute.opened(), readings: dispute.lines }
  for step in dispute.false_facts(dispute.interview()) {
    expect step.change is :weight(lot, weight)
      and read.reading_of(:weight(lot))?.mass() is some(printed)
      and printed.weighs(weight.mass())
  }
}
