// A parcel as the browser keeps it. Every version of the page has read and written this format, and
// nothing else needs to know it.
import json { Json }
import ../rules/weights { Unit }
import ../rules/worksheet { Basis, Conversion, LotAt, Terms }
import ./draft { Answer, Draft, Field, lot_fields }

type LaterLots = List<Map<Field, Text>> where it.size < worksheet.most_lots

// There was one lot to begin with, so the first lot's fields are in `typed` with the parcel's. A
// field that came later has a default, for the parcels that were saved without it.
pub data Stored {
  terms: Terms = :ounces_in_dirhams,
  unit: Unit = :gram,
  basis: Basis = :pure,
  conversion: Conversion = :exact,
  typed: Map<Field, Text>,
  later_lots: LaterLots = [],
  answers: List<Answer> = [],
  is_in_dollars: Bool = false,
  is_real: Bool = false,
  supplier: Text = "",
  reference: Text = "",
  signer: Text = "",
}

pub Stored is Json

pub fn Stored.new(draft: Draft) -> Stored {
  var typed = copy draft.typed
  for field in lot_fields {
    if draft.lots[0].get(field) is some(text) {
      typed[field] = text
    } else {
      _ = typed.swap_remove(field)
    }
  }

  Stored {
    terms: draft.terms,
    unit: draft.unit,
    basis: draft.basis,
    conversion: draft.conversion,
    typed,
    later_lots: draft.lots[1..],
    answers: draft.answers,
    is_in_dollars: draft.is_in_dollars,
    is_real: draft.is_real,
    supplier: draft.supplier,
    reference: draft.reference,
    signer: draft.signer,
  }
}

pub fn Stored.draft(self) -> Draft {
  var first = copy @typed, typed = copy @typed
  first.retain((field, _) => lot_fields.has(field))
  typed.retain((field, _) => not lot_fields.has(field))
  Draft {
    terms: @terms,
    unit: @unit,
    basis: @basis,
    conversion: @conversion,
    typed,
    lots: [first] + @later_lots,
    answers: @answers,
    is_in_dollars: @is_in_dollars,
    is_real: @is_real,
    supplier: @supplier,
    reference: @reference,
    signer: @signer,
  }
}

// Storing a parcel loses nothing. This also catches a new field of Draft that isn't stored.
pub proof fn comes_back(draft: Draft, field: Field, lot: LotAt) {
  spec back = Stored(draft).draft()
  claim back.lot_count() == draft.lot_count()
  claim back.text(field, lot: lot) == draft.text(field, lot: lot)
  claim Draft { ..back, typed: draft.typed, lots: draft.lots } == draft

  spec stored = Stored(draft)
  prove stored.typed.get(field)
    == (if lot_fields.has(field) { draft.lots[0].get(field) } else { draft.typed.get(field) })
  prove if lot_fields.has(field) {
    back.lots[0].get(field) == stored.typed.get(field)
  } else {
    back.typed.get(field) == stored.typed.get(field)
  }

  prove if 0 < lot < draft.lots.size { identical(back.lots[lot], draft.lots[lot]) }
}
