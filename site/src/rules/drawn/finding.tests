// What a drawn supplier really did is found, and stays standing.
import ../figures { Money }
import ../findings { Findings }
import ../paperwork { Inquiry }
import ../parcels { Turn }
import ../worksheet { Sum }
import ./disputes { expect_an_orderly_list }
import ./suppliers { SeveralLots, ordinary, ordinary_in_lots, unruly }

test "up to three mix-ups are found from the total alone, unless fewer will do" (seed: u64) {
  set_time_limit(300s)
  (ordinary(seed) else return).expect_it_found()
}

// At a tenth of an ounce, their purity is rounded away, and the pure weight prints as the gross.
test "mix-ups are found by a likelier one that prints the same as a part of them" {
  (ordinary(407_430_055_050_451_400) else panic("that's a small total")).expect_it_found()
}

test "no true figure drops what really happened, even if their total is rounded off" (seed: u64) {
  set_time_limit(300s)
  var dispute = ordinary(seed) else return
  if dispute.total == dispute.theirs.total() {
    dispute.total = Sum.of(dispute.total.round(0, :half_up) else return) else return
  }

  for reading in dispute.lines { dispute.expect_it_found(readings: [reading]) }
}

test "up to three mix-ups are never left unexplained, or put down to a guess" (seed: u64) {
  set_time_limit(300s)
  dispute = ordinary(seed) else return
  turns = dispute.interview()
  expect turns.all(turn => turn.findings.verdict != :unexplained)
  dispute.expect_no_guess_as_fact(turns)
  dispute.expect_an_end(turns)
}

test "up to three mix-ups in several lots stand at every turn, once, until they're confirmed" (
  seed: u64,
  lot_count: SeveralLots,
) {
  set_time_limit(600s)
  dispute = ordinary_in_lots(seed, lot_count) else return
  turns = dispute.interview()
  for Turn { inquiry, findings } in turns {
    dispute.expect_it_among(inquiry, findings.standing)
    expect_an_orderly_list(inquiry, findings)
  }

  dispute.expect_no_guess_as_fact(turns)
  dispute.expect_an_end(turns)
}

test "a total that has lost its fils is explained, beside up to two other mix-ups" (
  seed: u64,
  has_sum: Bool,
) {
  set_time_limit(300s)
  var dispute = ordinary(seed, most: 2) else return
  dispute.total = Money.units(dispute.theirs.total().units / 100 * 100)
  if not has_sum { dispute.lines.retain(it => it.line != :sum) }
  turns = dispute.interview()
  dispute.expect_no_guess_as_fact(turns)
  for turn in turns { dispute.expect_it_found(readings: turn.inquiry.readings) }
  if has_sum { dispute.expect_an_end(turns) }
}

test "rounding off a total that can't be explained neither adds a step nor loses one" (seed: u64) {
  set_time_limit(300s)
  dispute = unruly(seed) else return
  sum = dispute.theirs.total() + Money.units(25_000 + Int(seed % 100))
  their_total = Sum.of(sum.round(0, :half_up) else return) else return
  readings = dispute.lines.filter(it => it.line != :sum)
  unsummed = Inquiry { ..dispute.opened(), their_total, readings, missing: [:sum] }
  summed = Inquiry { ..unsummed, readings: readings + [parcels.reads(:sum, "{sum}")], missing: [] }
  expect Findings(summed).leading.mix_ups.all(it => it.line() != :sum)
  if Findings(unsummed).verdict == :unexplained {
    expect Findings(summed).leading.mix_ups == Findings(unsummed).leading.mix_ups
  }
}
