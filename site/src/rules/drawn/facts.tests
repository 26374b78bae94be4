// A step is on paper only if the drawn supplier really took it.
import random
import ../paperwork { Inquiry, Line }
import ../parcels { Turn }
import ./disputes { expect_an_orderly_list, expect_no_method_shown }
import ./suppliers { SeveralLots, by_another_way, ordinary, unruly, written_differently }

test "whatever a supplier does, a step that's on paper is one that they took" (seed: u64) {
  set_time_limit(300s)
  dispute = unruly(seed) else return
  turns = dispute.interview()
  dispute.expect_no_guess_as_fact(turns)
  dispute.expect_an_end(turns)
}

test "whatever a supplier does with several lots, a step that's on paper is one that they took" (
  seed: u64,
  lot_count: SeveralLots,
  gaps: List<Line>,
) {
  set_time_limit(600s)
  var dispute = unruly(seed, lot_count: lot_count) else return
  left_off = gaps.first_items(gaps.size % 3)
  dispute.lines.retain(it => it.line == :sum or not left_off.has(it.line))
  turns = dispute.interview()
  for Turn { inquiry, findings } in turns { expect_an_orderly_list(inquiry, findings) }
  dispute.expect_no_guess_as_fact(turns)
  if left_off.is_empty() { dispute.expect_an_end(turns) }
}

// The sum is left in, since the clerk can always add up the lines herself.
test "an invoice with lines left off it has no guess put as a fact" (seed: u64, gaps: List<Line>) {
  set_time_limit(300s)
  var dispute = unruly(seed) else return
  left_off = gaps[..min(gaps.size, 4)]
  dispute.lines.retain(it => it.line == :sum or not left_off.has(it.line))
  dispute.expect_no_guess_as_fact(dispute.interview())
}

test "a supplier who works as we do isn't told that they round differently" (seed: u64) {
  set_time_limit(300s)
  var rng = random.new(seed)
  for _ in 0..10 {
    inquiry = written_differently(edit rng) else continue
    expect_no_method_shown(inquiry)
    readings = inquiry.readings.filter(it => it.line != :priced_weight)
    expect_no_method_shown(Inquiry {
      ..inquiry,
      readings,
      missing: inquiry.missing + [:priced_weight],
    })
  }
}

test "an invoice with no weight priced is confirmed by its ounces, and only truly" (seed: u64) {
  set_time_limit(300s)
  for drawn in [ordinary(seed), unruly(seed), by_another_way(seed)] {
    var dispute = copy (drawn else continue)
    dispute.lines.retain(it => it.line != :priced_weight)
    turns = dispute.interview()
    dispute.expect_no_guess_as_fact(turns)
    if dispute.ours.terms != :grams_in_dirhams { dispute.expect_an_end(turns) }
  }
}

test "with no weight priced, no method is on paper while one of three lines is unread" (seed: u64) {
  set_time_limit(300s)
  dispute = by_another_way(seed) else return
  for unread in [Line.weight(0), :purity(0), :ounces] {
    missing: List<Line> = [:priced_weight, unread]
    readings = dispute.lines.filter(it => not missing.has(it.line))
    inquiry = Inquiry { ..dispute.opened(), readings, missing }
    expect_no_method_shown(inquiry)
  }
}

test "the ounces truly show the weight priced when the first lot isn't listed" {
  var dispute = unruly(916_000_000_001, lot_count: 3) else panic("that's a small total")
  dispute.lines.retain(it => it.line != :priced_weight)
  dispute.expect_no_guess_as_fact(dispute.interview())
}
