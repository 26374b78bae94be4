import random
import ./catalog
import ./parcels { Pick, billed, changes, interview, lot, odd_parcel, outcome, planted, reads }
import ./worksheet { Sum, Worksheet }

test "a match goes from possible to confirmed as the paperwork comes in" {
  expect Findings(billed(493_429.64)).verdict == :possible
  seen = Findings(billed(493_429.64, readings: [reads(:vat, "5")]))
  expect seen.verdict == :confirmed and seen.next_line is none
}

test "totals that agree need no interview" {
  findings = Findings(billed(469_932.99))
  expect findings.verdict == :agreed and findings.next_line is none
}

test "equal totals don't agree if a line of their paperwork differs" {
  expect Findings(billed(469_932.99, readings: [reads(:charges, "250")])).verdict == :possible
  readings: List<Reading> = [reads(:charges, "250"), reads(:price, "4000")]
  expect Findings(billed(469_932.99, readings: readings)).verdict == :unexplained
}

test "when nothing matches, only what the paperwork shows is bridged" {
  findings = Findings(billed(493_529.64, readings: [reads(:price, "4000"), reads(:vat, "5")]))
  expect findings.verdict == :unexplained and findings.standing.is_empty()
  expect changes(findings.leading.mix_ups) == [:vat(5)] and findings.leading.remainder == 100
  expect findings.next_line == Line.weight(0)
}

test "more than three differences are accepted if they're all on paper" {
  readings: List<Reading> = [
    reads(:vat, "5"), reads(:price, "4010"), reads(:charges, "100"), reads(:premium, "2"),
  ]
  findings = Findings(billed(495_014.93, readings: readings))
  expect findings.verdict == :confirmed
  expect changes(findings.leading.mix_ups) == [:price(4010), :premium(2), :charges(100), :vat(5)]
}

test "ounces that were cut short are confirmed once the weight behind them is seen" {
  ounces = reads(:ounces, "31.989")
  expect Findings(billed(469_918.41, readings: [ounces])).verdict == :possible
  findings = Findings(billed(469_918.41, readings: [ounces, reads(:priced_weight, "995")]))
  expect findings.verdict == :confirmed
    and changes(findings.leading.mix_ups) == [:stated_ounces(31.989)]
}

test "each dropped explanation is put down to the figure that ruled it out" {
  (price, priced) = (reads(:price, "4000"), reads(:priced_weight, "995"))
  gone = dropped(billed(472_294.47, readings: [price, priced]))
  expect gone.map(it => (it.mix_ups[0].line(), it.reading))
    == [(Line.priced_weight, priced), (Line.price, price)]
}

test "an explanation that one answer raised is listed when a later one drops it" {
  (charges, vat) = (reads(:charges, "250"), reads(:vat, "5"))
  raised = MixUp { change: :charges(250), cause: :on_paper }
  gone = dropped(billed(470_182.99, readings: [charges, vat]))
  expect gone.filter(it => it.reading == vat) == [Dropped { mix_ups: [raised], reading: vat }]
}

// Where things end if their invoice has every line of `theirs`. It's none if the total is too
// large.
fn findings_against(theirs: Worksheet) -> Findings? {
  their_total = try Sum.of(theirs.total())
  opened = Inquiry { ours: odd_parcel(), their_total, price_day_before: 4031.2 }
  outcome(interview(opened, opened.lines().map(line => opened.expected(theirs, line)))).findings
}

test "an interview confirms no line that isn't really different" (a: Pick, b: Pick, c: Pick) {
  set_time_limit(240s)
  truth = planted([a, b, c])
  findings = findings_against(applied(odd_parcel(), truth)) else return
  if findings.verdict == :confirmed {
    expect findings.leading.mix_ups.all(found => truth.any(real => real.line() == found.line()))
  }

  // Only rounding can be too fine for paperwork to show.
  expect findings.verdict == :confirmed or truth.any(real => real.cause == :rounding)
}

test "an interview gets to the bottom of figures that aren't in the catalog" {
  theirs = Worksheet {
    ..odd_parcel(),
    lots: [lot(1201.77, 916)],
    price: 4300.1,
    rate: 3.6712,
    charges: 55,
  }

  findings = findings_against(theirs) else panic("that's a Sum")
  expect findings.verdict == :confirmed
  expect changes(findings.leading.mix_ups)
    == [:weight(0, theirs.lots[0].weight), :price(4300.1), :rate(3.6712), :charges(55)]
}

// The pure weight of this bar is 49.995 g, so 50.00 may be the gross weight or a rounding.
test "a guess that matches doesn't hide what their paperwork confirms" {
  ours = Worksheet { ..parcels.kilobar(), lots: [lot(50, 999.9)] }
  readings = parcels.invoice(["50", "999.9", "50.00", "1.608", "4000", "0", "3.6725", "0", "0"])
  findings = Findings(Inquiry { ours, their_total: 23_614.72, readings, missing: [:sum] })
  expect findings.standing.map(found => (changes(found.mix_ups), found.is_confirmed))
    == [([:stated_weight(ours.lots[0].weight.mass())], true), ([:basis(:gross)], false)]
}

// With VAT, our lines come to AED 493,429.64.
test "lines that miss the sum aren't confirmed just because their total is a whole number" {
  readings: List<Reading> = [reads(:vat, "5"), reads(:sum, "493,430.10")]
  expect Findings(billed(493_430, readings: readings)).verdict == :possible
}

// 100 g is 3.215 troy ounces, and the gold in it is 3.215 ordinary ones.
test "where several ways lead to their ounces, only the printed ounces are confirmed" {
  ours = Worksheet { ..parcels.kilobar(), lots: [lot(100, 911.5)] }
  findings = Findings(parcels.straight_to_ounces(ours, "3.215", 47_228.35))
  expect findings.standing.map(found => (changes(found.mix_ups), found.is_confirmed))
    == [([:stated_ounces(3.215)], true), ([:basis(:gross), :conversion(:three_places)], false)]
}

test "the dropped explanations are those that a fresh search at each answer gives" (seed: u64) {
  set_time_limit(240s)
  var rng = random.new(seed)
  ours = Worksheet { ..odd_parcel(), lots: parcels.three_lots().lots[..rng.between(1, 2)] }
  var earlier = Inquiry { ours, their_total: 1 }, expected = List<Dropped>()
  theirs = applied(ours, rng.sample(catalog.mix_ups_for(earlier), 2))
  earlier.their_total = Sum.of(theirs.total().round(0, :down) else return) else return
  readings = rng.sample(earlier.lines(), 8).map(line => earlier.expected(theirs, line))
  inquiry = Inquiry { ..earlier, readings }
  for reading in readings {
    expected = dropped_by(reading, inquiry, search.explanations(earlier)) + expected
    earlier.readings.push(reading)
  }

  expect dropped(inquiry) == expected
}

// With charges of 250, our lines come to AED 470,182.99.
test "a rounded total is no step, even if lines that miss its sum would match it" {
  lines = ["1000", "995", "995", "31.98999", "4000", "0", "3.6725", "250", "0", "470,182.60"]
  found = Findings(billed(470_183, readings: parcels.invoice(lines)))
  expect found.verdict == :unexplained
  expect changes(found.leading.mix_ups) == [:charges(250)] and found.leading.remainder == 0.01
}
