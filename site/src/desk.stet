// The parcel that's on the clerk's desk. Only what she typed is kept, and the rest follows from it.
import storage
import widgets/toasts
import ./entry/draft { Draft, Field }
import ./entry/examples { Example }
import ./entry/stored { Stored }
import ./rules/currency { Currency }
import ./rules/findings { Findings }
import ./rules/paperwork { Inquiry, Line }
import ./rules/ranking { Explanation }
import ./rules/weights { Unit }
import ./rules/worksheet { Basis, Conversion, LotAt, Terms }

live saved = storage.slot("parcel", Stored(Example.scrap.draft()))

pub live parcel = @saved.value.draft()
pub live example = examples.behind(@parcel)
pub live inquiry = @parcel.inquiry()
pub live found = @inquiry.map(it => Findings(it))

pub live shown_in = @inquiry.map(it => Currency(it.ours, @parcel.is_in_dollars)) else :as_paid

pub live dropped = @inquiry.map(findings.dropped) else []

// The explanation that the clerk picked, and the facts that she picked it on. Once those change,
// the likeliest is shown again, so that a stale pick can't hide a confirmed one.
var pick: (Inquiry, Explanation)? = none

pub live shown: Explanation? = match @pick {
  some((facts, picked)) if @inquiry == facts => picked
  else => @found?.leading
}

pub fn show(explanation: Explanation) { @pick = @inquiry.map(facts => (facts, explanation)) }

fn change(make_change: pure fn(edit Draft)) {
  @saved.change(stored => {
    var draft = stored.draft()
    make_change(edit draft)
    stored = Stored(draft)
  })
}

pub fn type_in(field: Field, lot: LotAt, text: Str) { change(it => it.type_in(field, lot, text)) }

pub fn add_lot() { change(it => it.add_lot()) }

pub fn remove_lot(lot: LotAt) { change(it => it.remove_lot(lot)) }

pub fn set_terms(terms: Terms) { change(it => it.terms = terms) }

pub fn set_unit(unit: Unit) { change(it => it.unit = unit) }

pub fn set_basis(basis: Basis) { change(it => it.basis = basis) }

pub fn set_conversion(conversion: Conversion) { change(it => it.conversion = conversion) }

pub fn set_in_dollars(is_chosen: Bool) { change(it => it.is_in_dollars = is_chosen) }

pub fn set_supplier(name: Str) { change(it => it.supplier = name) }

pub fn set_reference(number: Str) { change(it => it.reference = number) }

pub fn set_signer(name: Str) { change(it => it.signer = name) }

// `text` is none if their paperwork has no such line.
pub fn answer(line: Line, text: Text?, unit: Unit) { change(it => it.record(line, text, unit)) }

pub fn answer_unlisted(lot: LotAt) { change(it => it.record_unlisted(lot)) }

pub fn withdraw(line: Line) { change(it => it.withdraw(line)) }

// Puts another parcel on the desk, and offers the last one back for a while. That goes for Undo
// too, since she may have begun on the new one.
pub action replace_with(next: Draft) {
  overlap if running

  last = @parcel
  signer = last.signer
  @saved.set(Stored(Draft { ..next, signer }))
  if is_worth_keeping(last)
      and await toasts.show_with_button("Your last parcel was cleared.", "Undo", duration: 30s) {
    replace_with(last)
  }
}

fn is_worth_keeping(parcel: Draft) -> Bool {
  unsigned = Draft { ..parcel, signer: "" }
  unsigned != Draft.blank() and Example.all.all(example => example.draft() != unsigned)
}
