import ./mix_ups { Change, MixUp }
import ./parcels { billed, reads }
import ./ranking

fn supposing(changes: [Change]) -> Explanation {
  ranking.assess(billed(1), changes.map(change => MixUp { change, cause: :oddity }))
}

fn rivals() -> List<Explanation> {
  [
    supposing([:basis(:gross), :vat(5)]),
    supposing([:purity(0, 999), :vat(5)]),
    supposing([:conversion(:at_31_1)]),
    supposing([:price(4010)]),
  ]
}

test "a line is scored by the pairs that it tells apart" {
  scores = parcels.one_lot_lines.map(line => separation(billed(1), rivals(), line) / 2)
  expect scores == [0, 3, 5, 6, 3, 0, 0, 0, 4, 0]
}

test "the best line is asked for, unless it has been read or isn't there" {
  expect best_line(billed(1), rivals()) == Line.ounces
  expect best_line(Inquiry { ..billed(1), missing: [:ounces] }, rivals()) == Line.priced_weight
  read = billed(1, readings: [reads(:priced_weight, "995")])
  expect best_line(Inquiry { ..read, missing: [:ounces] }, rivals()) == Line.vat
}

test "with one explanation left, the line that would confirm it is asked for" {
  expect best_line(billed(1), [supposing([:rate(3.675)])]) == Line.rate
}

test "with none left, the lines are asked for from the top, until there are no more" {
  expect best_line(billed(1), []) == Line.weight(0)
  expect best_line(Inquiry { ..billed(1), missing: parcels.one_lot_lines }, []) is none
}

test "the outcomes are counted, and ours is always among them" {
  found = outcomes(billed(1), rivals()[..2], :vat)
  expect found.map(it => (it.reading.written.figure, it.count, it.is_ours))
    == [(0, 0, true), (5, 2, false)]
}
