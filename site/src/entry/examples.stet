// Made-up parcels to try the page on, each with the invoice that its supplier sent.
import ./draft { Draft, Field, typed_lot }

pub table Example | title: Str {
  scrap           | "A lot of 22 karat scrap"
  kilobars        | "Three kilobars"
  tola_bars       | "Five ten-tola bars"
  bangles         | "A tray of bangles"
  old_jewellery   | "Four lots of old jewellery"
}

fn filled(fields: [(Field, Str)]) -> Map<Field, Text> {
  var typed = Draft.blank().typed
  for (field, text) in fields { typed[field] = text }
  typed
}

pub fn Example.draft(self) -> Draft {
  match self {
    :scrap => Draft {
      supplier: "Creekside Metals",
      reference: "CM-2041",
      lots: [typed_lot("2,487.60", "916")],
      typed: filled([
        (:price, "4,412.35"), (:premium, "-4.00"), (:price_day_before, "4,458.10"),
        (:price_day_after, "4,397.60"), (:their_total, "1,303,525.00"),
      ]),
    }
    :kilobars => Draft {
      supplier: "Falcon Gate Bullion",
      reference: "FG-0778",
      unit: :kilogram,
      lots: [typed_lot("3", "995")],
      typed: filled([(:price, "4,386.20"), (:premium, "1.50"), (:their_total, "1,555,117.31")]),
    }
    :tola_bars => Draft {
      supplier: "Dhow Wharf Trading",
      reference: "DW-315",
      terms: :ounces_in_dollars,
      unit: :tola,
      lots: [typed_lot("50", "999")],
      typed: filled([(:price, "4,401.75"), (:their_total, "90,644.69")]),
    }
    :bangles => Draft {
      supplier: "Wind Tower Jewellers",
      reference: "WT-1162",
      terms: :grams_in_dirhams,
      basis: :gross,
      lots: [typed_lot("186.42", "916")],
      typed: filled([
        (:price, "478.25"), (:premium, "18.00"), (:vat, "5"), (:their_total, "97,293.98"),
      ]),
    }
    :old_jewellery => Draft {
      supplier: "Spice Souk Refiners",
      reference: "SS-5209",
      lots: [
        typed_lot("1,184.27", "916"), typed_lot("642.58", "875"), typed_lot("309.14", "750"),
        typed_lot("96.73", "585"),
      ],
      typed: filled([
        (:price, "4,405.60"), (:premium, "-6.00"), (:price_day_before, "4,391.80"),
        (:their_total, "980,704.79"),
      ]),
    }
  }
}

// The headings and figures above the total.
pub fn Example.invoice(self) -> List<(Str, Str)> {
  match self {
    :scrap => [
      ("Gross weight", "2,478.60 g"), ("Purity", "916"), ("Weight priced", "2,478.60 g"),
      ("Ounces", "79.689"), ("Price, USD/oz", "4,458.10"), ("Premium, USD/oz", "-4.00"),
      ("Exchange rate", "3.6725"), ("VAT", "0%"),
    ]
    :kilobars => [
      ("Gross weight", "3,000.00 g"), ("Purity", "999.9"), ("Pure weight", "2,999.70 g"),
      ("Ounces", "96.443"), ("Price, USD/oz", "4,386.20"), ("Premium, USD/oz", "1.50"),
      ("Exchange rate", "3.6750"), ("VAT", "0%"),
    ]
    :tola_bars => [
      ("Gross weight", "50.00 tola"), ("Purity", "999.0"), ("Pure weight", "49.95 tola"),
      ("Ounces", "20.551"), ("Price, USD/oz", "4,410.75"), ("VAT", "0%"),
    ]
    :bangles => [
      ("Gross weight", "186.42 g"), ("Purity", "916"), ("Weight priced", "186.42 g"),
      ("Price, AED/g", "478.25"), ("Making, AED/g", "18.00"), ("Hallmarking", "150.00"),
      ("VAT", "5%"),
    ]
    :old_jewellery => [
      ("Lot 1, gross", "1,184.27 g"), ("Lot 1, purity", "916"),
      ("Lot 2, gross", "642.58 g"), ("Lot 2, purity", "750"),
      ("Lot 3, gross", "309.14 g"), ("Lot 3, purity", "875"),
      ("Lot 4, gross", "96.73 g"), ("Lot 4, purity", "585"),
      ("Pure weight", "1,893.81 g"), ("Ounces", "60.887"), ("Price, USD/oz", "4,391.80"),
      ("Premium, USD/oz", "-6.00"), ("Exchange rate", "3.6725"), ("VAT", "0%"),
    ]
  }
}

// The example whose invoice the draft is still about, if any.
pub fn behind(draft: Draft) -> Example? {
  if draft.is_real { return none }
  Example.all.first_where(example => example.draft().text(:their_total) == draft.text(:their_total))
}
