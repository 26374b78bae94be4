// The query to the supplier. It gives our working, says how sure we are, and blames nobody.
import ../rules/confirmation
import ../rules/currency { Currency }
import ../rules/figures { Cents, Money }
import ../rules/paperwork { Inquiry, Line }
import ../rules/ranking { Explanation }
import ../rules/worksheet { Terms, Worksheet }
import ./phrases
import ./quoting { money }
import ./waterfall { Span }

// Any of these may be blank.
pub data Names { supplier: Str, reference: Str, signer: Str }

pub fn subject(names: Names) -> Text { "A question about {invoice(names)}" }

fn invoice(names: Names) -> Text {
  if names.reference.is_blank() { "your invoice" } else { "your invoice {names.reference.trim()}" }
}

pub fn body(
  inquiry: Inquiry,
  shown: Explanation,
  names: Names,
  currency: Currency = :as_paid,
) -> Text {
  supplier = if names.supplier.is_blank() { "colleagues" } else { names.supplier.trim() }
  rate_note = if currency is :dollars(rate) { " {quoting.converted_at(rate)}" } else { "" }
  paragraphs: List<Text> = [
    "Dear {supplier},",
    "Thank you for {invoice(names)}. {comparison(inquiry, currency)}{rate_note} We'd be grateful for your help in reconciling the two.",
    working(inquiry.ours),
    account(inquiry, shown, currency),
    "{request(inquiry, shown)} The slip may well be ours, and we'll gladly correct our records if so.",
    "With thanks and kind regards,\n{names.signer.trim()}".trim(),
  ]

  paragraphs.join("\n\n")
}

fn comparison(inquiry: Inquiry, currency: Currency) -> Text {
  (terms, our_total, gap) = (inquiry.ours.terms, inquiry.ours.total(), inquiry.gap())
  theirs = with_dollars(inquiry.their_total, currency.total(inquiry.their_total), terms, currency)
  if gap == 0 { return "We also make it {theirs}, but by different figures." }
  direction = if gap > 0 { "less" } else { "more" }
  ours = with_dollars(our_total, currency.total(our_total), terms, currency)
  apart =
    with_dollars(gap.abs(), currency.change(our_total, inquiry.their_total).abs(), terms, currency)
  "It comes to {theirs}, and we make it {ours}, which is {apart} {direction}."
}

// An amount that's paid, and then in brackets what the bridge makes it, if that's in dollars.
fn with_dollars(paid: Money, converted: Cents, terms: Terms, currency: Currency) -> Text {
  if currency == :as_paid { return money(paid, terms) }
  "{money(paid, terms)} ({currency.code(terms)} {figures.show_cents(converted)})"
}

fn working(ours: Worksheet) -> Text {
  terms = ours.terms
  var parts: List<Text> = [
    if ours.lots is [only] { quoting.lot_figures(only) } else { "those lots" },
    "{quoting.figure(:price, ours.price, terms)} on {quoting.basis(ours.basis)}",
  ]

  if terms.is_by_the_ounce() and ours.conversion != :exact {
    parts.push(quoting.conversion(ours.conversion))
  }

  if ours.premium != 0 {
    kind = if ours.premium > 0 { "premium" } else { "discount" }
    parts.push("a {kind} of {quoting.figure(:premium, ours.premium.abs(), terms)}")
  }

  if terms.has_exchange() {
    parts.push("an exchange rate of {quoting.figure(:rate, ours.rate, terms)}")
  }

  if ours.charges != 0 { parts.push("charges of {money(ours.charges, terms)}") }
  parts.push(
    if ours.vat == 0 { "no VAT" } else { "VAT at {quoting.figure(:vat, ours.vat, terms)}" }
  )
  "{our_lots(ours)}We worked from {phrases.list(parts)}."
}

// An only lot needs no paragraph of its own.
fn our_lots(ours: Worksheet) -> Text {
  if ours.lots.size == 1 { return "" }
  rows = List.filled_by(ours.lots.size, at => "Lot {at + 1}: {quoting.lot_figures(ours.lots[at])}")
  "We have the parcel as {rows.size} lots:\n{rows.join("\n")}\n\n"
}

// The bridge, in words.
fn account(inquiry: Inquiry, shown: Explanation, currency: Currency) -> Text {
  if shown.mix_ups.is_empty() { return "We haven't been able to explain the difference." }
  steps =
    waterfall.between(inquiry, shown.mix_ups).map(row => item(row, inquiry.ours.terms, currency))
  "{opening(inquiry, shown)}\n{steps.join("\n")}"
}

fn opening(inquiry: Inquiry, shown: Explanation) -> Str {
  claim result.starts_with("Your paperwork shows") == shown.is_confirmed

  if shown.is_confirmed {
    return "Your paperwork shows how to get from our total to yours:"
  }

  if confirmation.is_match(inquiry, shown.mix_ups) {
    "One possibility, which fits the numbers but which we haven't confirmed, is this:"
  } else {
    "We can trace only part of the way from our total to yours:"
  }
}

fn item(row: Span, terms: Terms, currency: Currency) -> Text {
  claim if row.kind == :supposed { result.starts_with("• Possibly ") }
  claim result.ends_with(figures.show_change(row.amount_in(currency)))

  guess = if row.guess == "" { "" } else { ", {row.guess}" }
  detail = if row.detail == "" { "" } else { " ({row.detail})" }
  maybe = if row.kind == :supposed {
    "Possibly {phrases.mid_sentence(row.title)}"
  } else {
    row.title
  }

  "• {maybe}{guess}{detail}: {currency.code(terms)} {figures.show_change(row.amount_in(currency))}"
}

fn request(inquiry: Inquiry, shown: Explanation) -> Text {
  if shown.is_confirmed {
    return "Could you let us know which figures we should both be using?"
  }

  if shown.mix_ups.is_empty() or not confirmation.is_match(inquiry, shown.mix_ups) {
    return "Could you send us the working behind your total?"
  }

  wanted = phrases.names_of(lines_wanted(inquiry, shown), inquiry)
  "Could you let us know {phrases.list(wanted)} in your calculation?"
}

// The lines that would settle each step that's still in doubt. If they've all been read already,
// the line that it's judged by was too rough to tell, so we ask for it again.
fn lines_wanted(inquiry: Inquiry, shown: Explanation) -> List<Line> {
  doubtful = shown.mix_ups.filter(it => not confirmation.is_shown(inquiry, shown.mix_ups, it))
  doubtful.flat_map(mix_up => {
    parts = mix_up.parts(inquiry)
    unread = parts
      .flat_map(part => confirmation.witnesses(inquiry, part))
      .filter(line => inquiry.reading_of(line) is none)
    if unread.is_empty() { parts.map(part => part.judged_by(inquiry)) } else { unread }
  })
}
