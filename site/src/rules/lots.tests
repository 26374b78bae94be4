// Parcels of several lots. The totals were worked out separately.
import ./bridge { Bridge }
import ./confirmation { is_shown }
import ./figures { Money }
import ./findings { Findings }
import ./mix_ups { Cause, MixUp }
import ./paperwork { Inquiry, Reading }
import ./parcels { billed, changes, lot, reads, three_lots }
import ./questions
import ./ranking { Explanation }
import ./worksheet { Worksheet }

fn causes(found: Explanation) -> List<Cause> { found.mix_ups.map(mix_up => mix_up.cause) }

fn step_amounts(inquiry: Inquiry, found: Explanation) -> List<Money> {
  Bridge(inquiry, found.mix_ups).steps.map(step => step.amount)
}

// Each lot's gross weight and purity, just as we have them.
fn lots_as_ours() -> List<Reading> {
  inquiry = billed(1, ours: three_lots())
  inquiry.lot_lines().map(line => inquiry.expected(three_lots(), line))
}

test "two lots that are alike are told apart only by their own lines" {
  ours = Worksheet { ..three_lots(), lots: [lot(500, 916), lot(500, 916)] }
  var inquiry = Inquiry { ours, their_total: 422_939.70 }
  both = Findings(inquiry).standing[..2]
  expect both.map(found => changes(found.mix_ups)) == [[:purity(0, 875)], [:purity(1, 875)]]
  expect both.all(found => step_amounts(inquiry, found) == [-9682.03])
  inquiry.readings.push(reads(:purity(0), "916"))
  expect changes(Findings(inquiry).leading.mix_ups) == [:purity(1, 875)]
  expect Findings(inquiry).verdict == :possible
  inquiry.readings.push(reads(:purity(1), "875"))
  expect Findings(inquiry).verdict == :confirmed
}

test "a method needs every lot's lines, and the gross weight priced needs just their weights" {
  gross = MixUp { change: :basis(:gross), cause: :trade_practice }
  twice = MixUp { change: :basis(:purity_twice), cause: :oddity }
  for (mix_up, priced) in [(gross, "2,493.47"), (twice, "1,917.03")] {
    all = lots_as_ours() + [reads(:priced_weight, priced)]
    expect is_shown(billed(1, readings: all, ours: three_lots()), [mix_up], mix_up)
    for unread in lots_as_ours() {
      inquiry = billed(1, readings: all.filter(it => it != unread), ours: three_lots())
      expect is_shown(inquiry, [mix_up], mix_up) == (mix_up == gross and unread.line is :purity(_))
    }
  }
}

test "it takes every lot's lines to stand in for the weight priced" {
  gross = MixUp { change: :basis(:gross), cause: :trade_practice }
  readings = lots_as_ours() + [reads(:ounces, "80.167")]
  whole = Inquiry { ..billed(1, readings: readings, ours: three_lots()), missing: [:priced_weight] }
  expect is_shown(whole, [gross], gross)
  for unread in readings {
    inquiry = Inquiry { ..whole, readings: readings.filter(it => it != unread) }
    expect not is_shown(inquiry, [gross], gross)
  }
}

test "a lot is confirmed as left out only when she says that they don't list it" {
  inquiry = billed(884_053.83, ours: three_lots())
  found = Findings(inquiry).leading
  expect changes(found.mix_ups) == [:left_out(2)] and step_amounts(inquiry, found) == [-146_233]
  expect Findings(Inquiry { ..inquiry, missing: [:weight(2), :purity(2)] }).leading == found
  expect not found.is_confirmed
  expect Findings(Inquiry { ..inquiry, readings: [Reading.unlisted(2)] }).leading
    == Explanation { ..found, is_confirmed: true }
}

test "either figure of a lot on their paperwork drops leaving it out" {
  for reading in [reads(:weight(2), "412.83"), reads(:purity(2), "750")] {
    standing = Findings(billed(884_053.83, readings: [reading], ours: three_lots())).standing
    expect not standing.any(found => changes(found.mix_ups).has(:left_out(2)))
  }
}

test "the purity of a lot that they don't list is neither asked for nor needed" {
  readings = lots_as_ours().filter(it => it.line.lot() != 2)
    + [Reading.unlisted(2), reads(:priced_weight, "1,684.81")]
  inquiry = billed(1, readings: readings, ours: three_lots())
  found = Findings(inquiry).leading
  expect changes(found.mix_ups) == [:left_out(2), :basis(:purity_twice)]
  expect found.mix_ups.all(it => is_shown(inquiry, found.mix_ups, it))
  expect not questions.is_open(inquiry, :purity(2))
}

test "a swap is one step, which is confirmed once both purities have been read" {
  var inquiry = billed(1_022_149.66, ours: three_lots())
  for reading in [reads(:purity(0), "875"), reads(:purity(1), "916")] {
    found = Findings(inquiry).leading
    expect causes(found) == [:swapped] and step_amounts(inquiry, found) == [-8137.17]
    expect not found.is_confirmed
    inquiry.readings.push(reading)
  }

  // With the price unread, a fitted one can still make up for a third purity.
  expect Findings(inquiry).standing.map(it => (causes(it), it.is_confirmed))
    == [([:swapped], true), ([:one_purity, :trade_practice, :fitted_price], false)]
}

// Two figures from their paperwork are likelier than a swap, but they're two steps.
test "a swap of assays is listed once, in one step" {
  ours = Worksheet { ..three_lots(), lots: [lot(1000, 912.4), lot(500, 871.5)] }
  readings: List<Reading> = [reads(:purity(0), "871.5"), reads(:purity(1), "912.4")]
  findings = Findings(Inquiry { ours, their_total: 627_065.36, readings })
  expect findings.standing.map(causes) == [[:swapped]] and findings.verdict == :confirmed
}

test "a swap is one step of a bridge that only follows their paperwork, once both are read" {
  one = billed(1, readings: [reads(:purity(0), "875")], ours: three_lots())
  expect changes(Findings(one).leading.mix_ups) == [:purity(0, 875)]
  both = billed(
    1,
    readings: one.readings + [reads(:purity(1), "916"), reads(:purity(2), "740")],
    ours: three_lots(),
  )
  expect causes(Findings(both).leading) == [:swapped, :on_paper]
}

test "a mistaken unit is one step for all the lots, and needs every lot's weight" {
  var inquiry = billed(12_017_063.40, ours: three_lots())
  for at, text in ["1,250.43", "830.21", "412.83"] {
    expect causes(Findings(inquiry).leading) == [:wrong_unit]
    expect Findings(inquiry).verdict == :possible
    inquiry.readings.push(reads(:weight(at), text, unit: :tola))
  }

  expect Findings(inquiry).standing.map(it => (causes(it), it.is_confirmed))
    == [([:wrong_unit], true)]
}

test "one purity for all is confirmed without that of a lot that they don't list" {
  ours = Worksheet { ..three_lots(), lots: three_lots().lots + [lot(97.15, 585)] }
  readings: List<Reading> = [
    Reading.unlisted(1), reads(:purity(2), "916"), reads(:purity(3), "916"),
  ]
  found = Findings(Inquiry { ours, their_total: 761_591.62, readings }).leading
  expect found.is_confirmed and found.mix_ups.size == 2
  expect changes(found.mix_ups)[0] == :left_out(1) and causes(found)[1] == :one_purity
}

test "a mistaken unit and a transposed weight aren't guessed together, but can be confirmed" {
  ours = Worksheet { ..three_lots(), lots: [lot(10, 1000), lot(12, 1000)] }
  var inquiry = Inquiry { ours, their_total: 455_390, readings: [reads(:price, "4000")] }
  expect Findings(inquiry).verdict == :unexplained
  inquiry.readings.push(reads(:weight(0), "10", unit: :troy_ounce))
  inquiry.readings.push(reads(:weight(1), "21", unit: :troy_ounce))
  expect Findings(inquiry).verdict == :confirmed
}
