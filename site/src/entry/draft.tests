import ../rules/parcels { billed, reads }
import ./examples { Example }
import ./stored { Stored }

fn filled() -> Draft {
  var draft = Draft.blank()
  draft.type_in(:weight, 0, "1,000")
  draft.type_in(:purity, 0, "0.995")
  draft.type_in(:price, 0, "4000")
  draft.type_in(:their_total, 0, "470,000")
  draft
}

fn reloaded(draft: Draft) -> Draft { json.decode<Stored>(json.encode(Stored(draft))).draft() }

test "a blank draft says what it still wants" {
  expect Draft.blank().wanted().map(it => it.0) == [:weight, :purity, :price, :their_total]
  expect Draft.blank().inquiry() is none and Draft.blank().problem(:weight) is none
}

test "a filled draft is an inquiry" { expect filled().inquiry() == billed(470_000) }

test "a field that can't be read stops the inquiry, even if it may be left blank" (field: Field) {
  var draft = filled()
  draft.type_in(field, 0, "1,5")
  expect draft.wanted().map(it => it.0) == [field] and draft.inquiry() is none
}

test "the exchange rate doesn't matter unless there's an exchange" {
  var draft = Draft { ..filled(), terms: :ounces_in_dollars }
  draft.type_in(:rate, 0, "?")
  expect draft.inquiry()?.ours.total() == 127_959.97
}

test "a second answer replaces the first" {
  var draft = filled()
  draft.record(:price, "4010", :tola)
  draft.record(:vat, "5", :gram)
  draft.record(:price, "4020", :tola)
  draft.record(:vat, none, :gram)
  expect draft.inquiry()
    == Inquiry { ..billed(470_000, readings: [reads(:price, "4020")]), missing: [:vat] }
}

test "a price that was given in other terms is set aside" {
  var draft = filled()
  draft.record(:price, "4010", :gram)
  draft.record(:purity(0), "999", :gram)
  expect Draft { ..draft, terms: :grams_in_dirhams }.inquiry()?.readings
    == [reads(:purity(0), "999")]
}

test "each nearby price goes to its own day" {
  var draft = filled()
  draft.type_in(:price_day_before, 0, "3990")
  draft.type_in(:price_day_after, 0, "4010")
  expect draft.inquiry()
    == Inquiry { ..billed(470_000), price_day_before: 3990, price_day_after: 4010 }
}

test "an answer that's set aside comes back, even if its line was answered in the other terms" {
  var draft = filled()
  draft.record(:price, "4010", :gram)
  draft.terms = :grams_in_dirhams
  draft.record(:price, none, :gram)
  expect draft.inquiry()?.missing == [Line.price]
  draft.withdraw(:price)
  draft.terms = :ounces_in_dirhams
  expect draft.inquiry() == billed(470_000, readings: [reads(:price, "4010")])
}

fn with_lots(count: Int) -> Draft {
  var draft = filled()
  for lot in 1..count {
    draft.add_lot()
    draft.type_in(:weight, lot, "{lot}00")
    draft.type_in(:purity, lot, "750")
  }

  draft
}

test "a parcel has one to five lots, and waits until each is filled in" {
  var draft = filled()
  draft.remove_lot(0)
  expect draft == filled()
  draft.add_lot()
  draft.type_in(:weight, 1, "100")
  expect draft.wanted() == [(:purity, 1)] and draft.ours() is none and draft.inquiry() is none
  draft = with_lots(5)
  draft.add_lot()
  expect draft == with_lots(5) and draft.ours()?.lots.size == 5
}

test "a lot's purity is set aside for as long as they don't list the lot" {
  var draft = with_lots(2)
  draft.record(:purity(1), "750", :gram)
  draft.record_unlisted(1)
  expect draft.inquiry()?.readings == [Reading.unlisted(1)] and draft.inquiry()?.missing.size == 0
  draft.withdraw(:weight(1))
  expect draft.inquiry()?.readings == [reads(:purity(1), "750")]
}

test "an only lot isn't taken as left out, and a new answer replaces the one that said so" {
  var draft = with_lots(2)
  draft.record_unlisted(1)
  draft.remove_lot(0)
  expect draft.inquiry()?.readings.size == 0 and draft.inquiry()?.missing.size == 0
  draft.record(:weight(0), "100", :gram)
  expect draft.answers.size == 1
}

type Move = add | remove(LotAt) | answer(Line) | withdraw(Line) | save

// The model knows a lot by its weight, which no other has, and never by its number.
test "whatever she does, each answer stays with the lot or line that it was given for" (
  moves: List<Move>,
) {
  var draft = with_lots(3), weights: List<Int> = [1000, 100, 200]
  var model = Map<(Heading, Int?), Int>()
  for turn, move in moves.first_items(60) {
    match move {
      :add => if weights.size < 5 {
        draft.add_lot()
        draft.type_in(:weight, weights.size, "{2000 + turn}")
        draft.type_in(:purity, weights.size, "916")
        weights.push(2000 + turn)
      }
      :remove(lot) => {
        draft.remove_lot(lot)
        if weights.size == 1 or lot >= weights.size { continue }
        gone = weights.remove(lot)
        model.retain((key, _) => key.1 != gone)
      }
      :answer(line) | :withdraw(line) if (line.lot() else 0) >= weights.size => {}
      :answer(line) => {
        figure = turn + (if line is :purity(_) { 500 } else { 1 })
        draft.record(line, "{figure}", :gram)
        model[(line.heading(), line.lot().map(lot => weights[lot]))] = figure
      }
      :withdraw(line) => {
        draft.withdraw(line)
        _ = model.swap_remove((line.heading(), line.lot().map(lot => weights[lot])))
      }
      :save => draft = reloaded(draft)
    }

    inquiry = draft.inquiry() else panic("every field is filled in")
    expect inquiry.ours.lots.map(lot => lot.weight.amount.to_int(:down)) == weights
    expect model == Map.of(inquiry.readings, it => {
      ((it.line.heading(), it.line.lot().map(lot => weights[lot])), it.written.figure.to_int(:down))
    })
  }
}

// A figure that she types may happen to be an example's total.
type Edit = figure(Field, Example?) | total(Example?) | answer | supplier | reference | save

test "whatever she types, just an example's answers and names are lost, and only with its total" (
  start: Example?,
  edits: List<Edit>,
) {
  var draft = start?.draft() else Draft.blank(), example = start, has_answer = false
  var supplier: Text? = none, reference: Text? = none
  for turn, change in edits.first_items(30) {
    match change {
      :figure(:their_total, like) | :total(like) => {
        draft.type_in(:their_total, 0, like?.draft().text(:their_total) else "{turn}")
        if example is not none and like != example { (example, has_answer) = (none, false) }
      }
      :figure(field, like) => draft.type_in(field, 0, like?.draft().text(:their_total) else "1")
      :answer => {
        draft.record(:vat, "5", :gram)
        has_answer = true
      }
      :supplier => (draft.supplier, supplier) = ("Al Noor", "Al Noor")
      :reference => (draft.reference, reference) = ("AN-1", "AN-1")
      :save => draft = reloaded(draft)
    }

    expect examples.behind(draft) == example and draft.answers.is_empty() != has_answer
    expect draft.supplier == (supplier else example?.draft().supplier else "")
    expect draft.reference == (reference else example?.draft().reference else "")
  }
}
