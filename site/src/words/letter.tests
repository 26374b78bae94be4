import random
import ../rules/catalog
import ../rules/drawn/books
import ../rules/findings { Findings }
import ../rules/mix_ups { changed }
import ../rules/parcels { Pick, billed, kilobar, lot, odd_parcel, planted, reads }
import ../rules/ranking
import ../rules/weights { Gross }
import ../rules/worksheet { Rate, Sum }

fn unsigned(inquiry: Inquiry) -> Text {
  body(inquiry, Findings(inquiry).leading, Names { supplier: " ", reference: "", signer: "" })
}

test "a possibility is put as one, and asks for what would settle it" {
  inquiry = billed(495_909.19, readings: [reads(:vat, "5")])
  names = Names { supplier: "Creekside Metals", reference: "CM-7", signer: "Mariam" }
  expect body(inquiry, Findings(inquiry).leading, names) == """
    Dear Creekside Metals,

    Thank you for your invoice CM-7. It comes to AED 495,909.19, and we make it AED 469,932.99, which is AED 25,976.20 less. We'd be grateful for your help in reconciling the two.

    We worked from 1,000.00 g at 995.0 fine, 4,000.00 USD/oz on the pure weight, an exchange rate of 3.6725 and no VAT.

    One possibility, which fits the numbers but which we haven't confirmed, is this:
    • Possibly gross weight priced as pure (the gross weight, where we use the pure weight): AED +2,361.48
    • A different VAT rate (5%, where we use 0%): AED +23,614.72
    • Unexplained remainder: AED 0.00

    Could you let us know the gross weight and the weight priced in your calculation? The slip may well be ours, and we'll gladly correct our records if so.

    With thanks and kind regards,
    Mariam
    """
}

test "a confirmed explanation isn't hedged" {
  text = unsigned(billed(493_429.64, readings: [reads(:vat, "5")]))
  expect text.contains("Your paperwork shows") and not text.lower_ascii().contains("possib")
  expect text.starts_with("Dear colleagues,\n\nThank you for your invoice. ")
  expect text.ends_with("kind regards,")
}

test "a remainder is owned up to" {
  text = unsigned(billed(493_529.64, readings: [reads(:price, "4000"), reads(:vat, "5")]))
  expect text.contains("only part of the way") and text.contains("remainder: AED +100.00")
  expect text.contains("send us the working")
}

test "with no explanation, none is offered" {
  text = unsigned(billed(469_832.99, readings: [reads(:price, "4000")]))
  expect text.contains("AED 100.00 more.") and text.contains("haven't been able to explain")
  expect not text.contains("•")
}

test "a line that was too rough to tell by is asked for again" {
  inquiry = billed(469_932.64, readings: [
    reads(:price, "4000"), reads(:priced_weight, "995"), reads(:ounces, "31.99"),
  ])
  expect unsigned(inquiry).contains("let us know the ounces in your calculation?")
}

test "our working has everything that went into our total" {
  ours = Worksheet { ..odd_parcel(), premium: -2, vat: 5, conversion: :three_places }
  expect working(ours)
    == "We worked from 1,243.50 g at 916.0 fine, 4,012.35 USD/oz on the pure "
      + "weight, ounces to 3 places, a discount of 2.00 USD/oz, an exchange rate of 3.6725, charges "
      + "of AED 120.00 and VAT at 5%."
  expect working(Worksheet { ..kilobar(), terms: :grams_in_dirhams, basis: :gross, price: 470 })
    == "We worked from 1,000.00 g at 995.0 fine, 470.00 AED/g on the gross weight and no VAT."
}

test "any inquiry at all gets a letter, whose steps add up" (inquiry: Inquiry) {
  set_time_limit(240s)
  shown = Findings(inquiry).leading
  rows = waterfall.spans(inquiry, shown.mix_ups).filter(row => row.kind != :theirs)
  expect rows.sum(row => row.amount()) == inquiry.their_total - inquiry.ours.total()
  text = body(inquiry, shown, Names { supplier: "", reference: "", signer: "" })
  expect text.contains("Your paperwork shows") == shown.is_confirmed
}

// The amount at the end of one of the letter's steps, in fils.
fn fils_in(item: Str) -> Int {
  amount = item.cut_last(' ').1 else panic("a step ends with its amount")
  amount.replace("−", "-").replace(",", "").replace(".", "").to_int() else panic("that's money")
}

test "the amounts that the supplier reads add up to the gap" (a: Pick, b: Pick, their_total: Sum) {
  inquiry = Inquiry { ours: odd_parcel(), their_total }
  shown = ranking.assess(inquiry, planted([a, b]))
  text = body(inquiry, shown, Names { supplier: "", reference: "", signer: "" })
  items = text.lines().filter(line => line.starts_with("•"))
  expect items.sum(item => fils_in(item)) == their_total.units - 53_994_783
  expect items.count(item => item.starts_with("• Possibly")) == items.size - 1
}

test "a weight is said to be taken in another unit only if their paperwork has that unit" {
  ours = Worksheet { ..kilobar(), lots: [lot(1, 995)] }
  inquiry = Inquiry { ours, their_total: 900_000.10 }  // No combination gives this.
  expect unsigned(Inquiry { ..inquiry, readings: [reads(:weight(0), "1", unit: :kilogram)] })
    .contains("• Weight taken as kilograms (")
  expect unsigned(Inquiry { ..inquiry, readings: [reads(:weight(0), "1,000")] })
    .contains("• A different gross weight, possibly taken as kilograms (")
}

// All that a figure which is simply given can show.
table plain_name(line: Line) -> Str? {
  :weight(0)                => "A different gross weight"
  :purity(0)                => "A different purity"
  :priced_weight or :ounces => none
  :price                    => "A different gold price"
  :premium                  => "A different premium"
  :rate                     => "A different exchange rate"
  :charges                  => "Different charges"
  :vat                      => "A different VAT rate"
  :sum                      => "A total that isn't the sum of its lines"
}

test "whyever a figure was tried, the query states only that it differs" (
  seed: u64,
  their_total: Sum,
  unit: weights.Unit,
) {
  var rng = random.new(seed)
  ours = books.drawn(edit rng).worksheet() else panic("a drawn parcel has one of the Conversions")
  opened = Inquiry { ours, their_total, price_day_before: 3990, price_day_after: 4010 }
  for mix_up in catalog.mix_ups_for(opened) {
    line = mix_up.line()
    name = plain_name(line) else continue
    figure = opened.figure_on(changed(ours, mix_up.change), line, unit)
    reading = paperwork.Reading { line, written: figures.Written { figure, places: 9 }, unit }
    inquiry = Inquiry { ..opened, readings: [reading] }
    step = account(inquiry, ranking.assess(inquiry, [mix_up]), :as_paid).lines()[1]
    if step.starts_with("• Possibly ") { continue }

    // A unit is the one cause that's printed with the figure.
    is_in_that_unit = mix_up.change == :weight(0, Gross(ours.lots[0].weight.amount, unit))
    stated = step.cut_text(" (").0.cut_text(", possibly ").0
    expect stated == if is_in_that_unit { "• Weight taken as {unit.plural}" } else { "• {name}" }
  }
}

test "the weight priced is asked for only if there are no ounces to stand in for it" {
  ours = Worksheet { ..kilobar(), lots: [lot(1000.97, 916)] }

  var inquiry = parcels.straight_to_ounces(ours, "29.479", 433_042.07)
  expect unsigned(inquiry).contains("let us know the ounces in your calculation?")
  inquiry.readings.retain(it => it.line != :ounces)
  inquiry.missing.push(:ounces)
  expect unsigned(inquiry).contains("let us know the weight priced in your calculation?")
}

fn on_three_lots(their_total: Sum, readings: List<paperwork.Reading> = []) -> Text {
  unsigned(Inquiry { ours: parcels.three_lots(), their_total, readings })
}

test "the query lists our lots, and says which lot's figure it's asking for" {
  expect on_three_lots(1_022_149.66, readings: [reads(:purity(0), "875")]).contains("""
    We have the parcel as 3 lots:
    Lot 1: 1,250.43 g at 916.0 fine
    Lot 2: 830.21 g at 875.0 fine
    Lot 3: 412.83 g at 750.0 fine

    We worked from those lots, 4,000.00 USD/oz on the pure weight, an exchange rate of 3.6725 and no VAT.

    One possibility, which fits the numbers but which we haven't confirmed, is this:
    • Possibly purities of lots 1 and 2 swapped (lot 1 at 875.0 fine, where we use 916.0; lot 2 at 916.0 fine, where we use 875.0): AED −8,137.17
    • Unexplained remainder: AED 0.00

    Could you let us know the purity of lot 2 in your calculation?
    """)
  expect on_three_lots(1_022_149.66).contains("let us know the purities of lots 1 and 2 in your")
}

test "a lot that's left out is given with our figures" {
  step = "ot 3 left out (not listed, where we have 412.83 g at 750.0 fine): AED −146,233.00"
  expect on_three_lots(884_053.83).contains("• Possibly l{step}")
  expect on_three_lots(884_053.83, readings: [paperwork.Reading.unlisted(2)]).contains("• L{step}")
}

test "the lots are said to be taken in another unit only if their paperwork has each in it" {
  ours = Worksheet { ..kilobar(), lots: [lot(1, 916), lot(2, 750)] }
  first = reads(:weight(0), "1", unit: :kilogram)
  inquiry = Inquiry { ours, their_total: 900_000.10 }  // No combination gives this.
  expect unsigned(Inquiry { ..inquiry, readings: [first, reads(:weight(1), "2", unit: :kilogram)] })
    .contains(
      "• Weights of lots 1 and 2 taken as kilograms (lot 1 at 1.000 kg, where we use 1.00 g;"
    )
  expect unsigned(Inquiry { ..inquiry, readings: [first, reads(:weight(1), "2,000")] })
    .contains("• Different gross weights in lots 1 and 2, possibly taken as kilograms (")
}

test "one purity isn't called the whole parcel's if a lot has another" {
  readings: List<paperwork.Reading> = [reads(:purity(1), "916"), reads(:purity(2), "916")]
  expect on_three_lots(1, readings: readings)
    .contains("• Different purities in lots 2 and 3, possibly one purity for the whole parcel (")
  expect on_three_lots(1, readings: readings + [reads(:purity(0), "900")])
    .contains("• Different purities in lots 2 and 3 (")
}

fn in_dollars(inquiry: Inquiry, shown: Explanation) -> Text {
  names = Names { supplier: "", reference: "", signer: "" }
  body(inquiry, shown, names, currency: Currency(inquiry.ours, true))
}

test "in dollars, the opening has both currencies, and a step's words stay in dirhams" {
  inquiry = billed(468_908.16, readings: [reads(:price, "3,990.00"), reads(:charges, "150.00")])
  expect in_dollars(inquiry, Findings(inquiry).leading) == """
    Dear colleagues,

    Thank you for your invoice. It comes to AED 468,908.16 (USD 127,680.91), and we make it AED 469,932.99 (USD 127,959.97), which is AED 1,024.83 (USD 279.06) more. Dollars are converted from dirhams at our exchange rate of 3.6725. We'd be grateful for your help in reconciling the two.

    We worked from 1,000.00 g at 995.0 fine, 4,000.00 USD/oz on the pure weight, an exchange rate of 3.6725 and no VAT.

    Your paperwork shows how to get from our total to yours:
    • A different gold price (3,990.00 USD/oz, where we use 4,000.00): USD −319.90
    • Different charges (AED 150.00, where we use 0.00): USD +40.84
    • Unexplained remainder: USD 0.00

    Could you let us know which figures we should both be using? The slip may well be ours, and we'll gladly correct our records if so.

    With thanks and kind regards,
    """
}

test "a query with no step or no gap still has its dollars and their rate" {
  rate = "Dollars are converted from dirhams at our exchange rate of 3.6725."
  no_step = billed(470_182.99, readings: [reads(:price, "4,000.00")])
  expect in_dollars(no_step, Findings(no_step).leading)
    .contains("which is AED 250.00 (USD 68.07) less. {rate}")
  no_gap = billed(469_932.99, readings: [reads(:purity(0), "999")])
  expect in_dollars(no_gap, Findings(no_gap).leading)
    .contains("We also make it AED 469,932.99 (USD 127,959.97), but by different figures. {rate}")
}

// The dollars in the opening's brackets, in cents.
fn cents_in_brackets(text: Str) -> List<i128> {
  text.split_text("(USD ").list()[1..].map(rest => cents_in(rest.cut(')').0))
}

fn cents_in(amount: Str) -> i128 {
  i128.parse(amount.replace("−", "-").replace("+", "").replace(",", "").replace(".", ""))
}

test "the dollars that the supplier reads add up to the gap in the opening, at any rate" (
  a: Pick,
  b: Pick,
  their_total: Sum,
  rate: Rate,
) {
  inquiry = Inquiry { ours: Worksheet { ..odd_parcel(), rate }, their_total }
  if inquiry.gap() == 0 { return }
  text = in_dollars(inquiry, ranking.assess(inquiry, planted([a, b])))
  [theirs, ours, gap] = cents_in_brackets(text) else panic("the opening has three amounts")
  items = text.lines().filter(line => line.starts_with("•"))
  expect items.sum(item => cents_in(item.cut_text(": USD ").1 else "")) == theirs - ours
  expect gap == (theirs - ours).abs()
}
