// How figures and mix-ups are put into words. None of these says whose mistake a mix-up is.
import ../rules/confirmation
import ../rules/figures { Figure, Money, show }
import ../rules/mix_ups { MixUp, applied }
import ../rules/paperwork { Heading, Inquiry, Line, Reading }
import ../rules/ranking { Explanation }
import ../rules/weights { Mass, Unit }
import ../rules/worksheet { Basis, Conversion, Lot, LotAt, Rate, Terms, Worksheet }

pub fn money(amount: Money, terms: Terms) -> Text {
  "{terms.currency} {figures.show_money(amount)}"
}

// The bridge and the query both say this when they're in dollars.
pub fn converted_at(rate: Rate) -> Text {
  "Dollars are converted from dirhams at our exchange rate of {figure(:rate, rate, :ounces_in_dirhams)}."
}

table small_change(terms: Terms) -> Str {
  :ounces_in_dollars                      => "cents"
  :ounces_in_dirhams or :grams_in_dirhams => "fils"
}

pub fn mass(weight: Mass) -> Text {
  "{show(weight.amount, weight.unit.places)} {weight.unit.symbol}"
}

pub fn lot_figures(lot: Lot) -> Text { "{mass(lot.weight.mass())} at {show(lot.purity, 1)} fine" }

// The unit of a line that isn't a weight.
pub fn unit_of(heading: Heading, terms: Terms) -> Text {
  match heading {
    :weight | :priced_weight => ""
    :purity => "fine"
    :ounces => "oz"
    :price | :premium => "{terms.quoted_in}/{terms.per}"
    :rate => "AED/USD"
    :charges | :sum => terms.currency
    :vat => "%"
  }
}

pub fn figure(heading: Heading, value: Figure, terms: Terms) -> Text {
  with_unit(show(value, heading.places), heading, terms)
}

fn with_unit(number: Str, heading: Heading, terms: Terms) -> Text {
  match heading {
    :vat => "{number.strip_suffix(".0") else number}%"
    :rate => number
    :charges | :sum => "{terms.currency} {number}"
    else => "{number} {unit_of(heading, terms)}"
  }
}

pub fn reading(it: Reading, terms: Terms) -> Text {
  if it.is_unlisted() { return "not listed" }
  if it.line.is_weight() {
    return "{show(it.written.figure, it.written.places)} {it.unit.symbol}"
  }

  heading = it.line.heading()
  with_unit(show(it.written.figure, max(it.written.places, heading.places)), heading, terms)
}

// A label loses its capital in the middle of a sentence.
pub fn mid_sentence(label: Str) -> Text {
  if label.starts_with("VAT") { return label }
  first = label.first_bytes(1)
  "{first.lower_ascii()}{label[first.size..]}"
}

// Lots are numbered from 1, as in "lot 2" or "lots 1 and 3".
pub fn lot_numbers(lots: [LotAt]) -> Text {
  "{if lots.size == 1 { "lot" } else { "lots" }} {list(lots.map(lot => "{lot + 1}"))}"
}

// An only lot has no number.
pub fn of_lot(label: Str, lot: LotAt?, lot_count: Int) -> Text {
  if lot is some(at) and lot_count > 1 { "{label} of {lot_numbers([at])}" } else { label }
}

pub fn label_of(line: Line, lot_count: Int) -> Text {
  of_lot(line.heading().label, line.lot(), lot_count)
}

pub fn name_of(line: Line, lot_count: Int) -> Text { mid_sentence(label_of(line, lot_count)) }

// Names each of the lines once, from the top, with several lots' together.
pub fn names_of(lines: [Line], inquiry: Inquiry) -> List<Text> {
  ordered = inquiry.lines().filter(line => lines.has(line))
  ordered.chunks_by(line => line.heading()).map(alike => match alike {
    [only] => "the {name_of(only, inquiry.ours.lots.size)}"
    else => "the {plural_of(alike[0])} of {lot_numbers(alike.filter_map(line => line.lot()))}"
  })
}

fn plural_of(lot_line: Line) -> Str {
  if lot_line.is_weight() { "gross weights" } else { "purities" }
}

fn lots_of(parts: [MixUp]) -> Text { lot_numbers(parts.filter_map(part => part.line().lot())) }

pub fn list(items: [Text]) -> Text {
  if items.size < 2 { return items.join("") }
  "{items[..items.size - 1].join(", ")} and {items[items.size - 1]}"
}

// This is the only place where an explanation is called confirmed.
pub fn standing(found: Explanation) -> Str {
  claim (result == "Confirmed") == found.is_confirmed

  if found.is_confirmed { "Confirmed" } else { "Possibility" }
}

// What a step is called. `guess` is blank, or else is a cause that their paperwork can't show.
pub data Name { title: Text, guess: Text = "" }

// A step that's on paper is read as a fact, so it's named for just what differs. `steps` is the
// whole bridge.
pub fn step_name(mix_up: MixUp, inquiry: Inquiry, steps: [MixUp]) -> Name {
  claim if confirmation.is_shown(inquiry, steps, mix_up) {
    gives_no_cause(result.title, mix_up, inquiry, steps)
  }

  claim result.guess == "" or result.guess.starts_with("possibly ")

  plain = title(MixUp { ..mix_up, cause: :on_paper }, inquiry, steps)

  // It isn't the whole parcel if another step takes a lot away from that purity.
  if mix_up.cause == :one_purity and steps.count(step => step.line() is :purity(_)) > 1 {
    return Name { title: plain }
  }

  if is_cause_printed(mix_up, inquiry) or not confirmation.is_shown(inquiry, steps, mix_up) {
    return Name { title: title(mix_up, inquiry, steps) }
  }

  cause = guessed_cause(mix_up, inquiry.ours.terms) else return Name { title: plain }
  Name { title: plain, guess: "possibly {cause}" }
}

// Their paperwork may have the same weight in another unit, which says nothing of a mistaken one.
fn is_cause_printed(mix_up: MixUp, inquiry: Inquiry) -> Bool {
  match (mix_up.change, mix_up.cause) {
    (:weight(lot, weight), :wrong_unit) => inquiry.reading_of(:weight(lot))?.unit == weight.unit
    (:weights(all), :wrong_unit) => List
      .filled_by(all.size, lot => inquiry.reading_of(:weight(lot))?.unit == all[lot].unit)
      .all(is_same => is_same)
    (_, cause) => cause == :as_printed
  }
}

fn guessed_cause(mix_up: MixUp, terms: Terms) -> Text? {
  match (mix_up.change, mix_up.cause) {
    (_, :transposed) => "with its digits transposed"
    (_, :decimal_point) => "with its decimal point moved"
    (_, :lost_fils) => "with its {small_change(terms)} left off"
    (_, :day_before) => "the day before's"
    (_, :day_after) => "the day after's"
    (:weight(_, weight), :wrong_unit) => "taken as {weight.unit.plural}"
    (:weights(all), :wrong_unit) => "taken as {all[0].unit.plural}"
    (_, :swapped) => "swapped"
    (_, :one_purity) => "one purity for the whole parcel"
    (:premium(_), :oddity) => "with premium and discount swapped"
    else => none
  }
}

// The text is what the step would be called had nobody guessed at its figure. It may also say that
// the figure was taken as printed, or name the unit that their paperwork has.
pub spec fn gives_no_cause(text: Str, mix_up: MixUp, inquiry: Inquiry, steps: [MixUp]) -> Bool {
  text == title(MixUp { change: mix_up.change, cause: :on_paper }, inquiry, steps)
    or (text == title(mix_up, inquiry, steps) and match (mix_up.change, mix_up.cause) {
      (:weight(lot, weight), :wrong_unit) => inquiry.reading_of(:weight(lot))?.unit == weight.unit
      (:weights(all), :wrong_unit) => every lot: LotAt {
        lot >= all.size or inquiry.reading_of(:weight(lot))?.unit == all[lot].unit
      }
      (_, cause) => cause == :as_printed
    })
}

fn title(mix_up: MixUp, inquiry: Inquiry, steps: [MixUp]) -> Text {
  (ours, line) = (inquiry.ours, mix_up.line())
  (name, lots) = (name_of(line, ours.lots.size), lots_of(mix_up.parts(inquiry)))
  match (mix_up.change, mix_up.cause) {
    (:left_out(lot), _) => "Lot {lot + 1} left out"
    (:slip(_), :transposed) => "Digits transposed in the total"
    (:slip(_), :lost_fils) => "The {small_change(ours.terms)} left off the total"
    (:slip(_), _) => "A total that isn't the sum of its lines"
    (_, :as_printed) => "{label_of(line, ours.lots.size)} taken as printed"
    (_, :transposed) => "Digits transposed in the {name}"
    (_, :decimal_point) => "Decimal point moved in the {name}"
    (_, :day_before) => "The day before's price"
    (_, :day_after) => "The day after's price"
    (_, :fitted_price) => "A price that we haven't seen"
    (:weight(_, weight), :wrong_unit) => "Weight taken as {weight.unit.plural}"
    (:weights(all), :wrong_unit) => "Weights of {lots} taken as {all[0].unit.plural}"
    (:purities(all), :swapped) => "Purities of {lot_numbers(all.map(it => it.lot))} swapped"
    (_, :one_purity) => "The whole parcel at one purity"
    (:basis(basis), _) => basis_title(ours.basis, basis)
    (:conversion(it), _) if applied(ours, steps).converts() => conversion_title(ours.conversion, it)
    (:conversion(it), _) if it.places < ours.conversion.places => "Ounces rounded"
    (:conversion(_), _) => "Ounces to more places"
    (:stated_ounces(_), _) => "A different number of ounces"
    (:premium(_), :oddity) => "Premium and discount swapped"
    (:charges(_), _) => "Different charges"
    _ if mix_up.parts(inquiry).size > 1 => "Different {plural_of(line)} in {lots}"
    _ if line.lot() is not none and ours.lots.size > 1 => "A different {name_of(line, 1)} in {lots}"
    else => "A different {name}"
  }
}

table basis_title(ours: Basis, theirs: Basis) -> Str {
  :gross | :pure         => "Pure weight priced, not gross"
  :gross | :pure_rounded => "Rounded pure weight priced, not gross"
  _      | :pure         => "Pure weight to more places"
  _      | :pure_rounded => "Pure weight rounded"
  _      | :gross        => "Gross weight priced as pure"
  _      | :purity_twice => "Purity applied twice"
}

table conversion_title(ours: Conversion, theirs: Conversion) -> Str {
  _                            | :ordinary_ounce              => "Ordinary ounces, not troy"
  :exact                       | :at_31_1035 or :at_31_1      => "A shortened troy ounce"
  :exact or :three_places      | :three_places or :two_places => "Ounces rounded"
  :three_places or :two_places | :exact or :three_places      => "Ounces to more places"
  :three_places or :two_places | _                            => "Ounces converted differently"
  _                            | :three_places or :two_places => "Ounces converted differently"
  _                            | _                            => "A different size of ounce"
}

pub table basis(it: Basis) -> Str {
  :pure         => "the pure weight"
  :pure_rounded => "the pure weight after rounding"
  :gross        => "the gross weight"
  :purity_twice => "the pure weight times the purity again"
}

pub table conversion(it: Conversion) -> Str {
  :exact          => "31.1034768 g to the ounce"
  :three_places   => "ounces to 3 places"
  :two_places     => "ounces to 2 places"
  :at_31_1035     => "31.1035 g to the ounce"
  :at_31_1        => "31.1 g to the ounce"
  :ordinary_ounce => "28.3495 g to the ounce"
}

// Where no weight is converted, all that's left of a conversion is its rounding.
fn conversion_in(sheet: Worksheet, it: Conversion) -> Str {
  if sheet.converts() or it.places < figures.most_places {
    conversion(it)
  } else {
    "unrounded ounces"
  }
}

// The figures that a step of the bridge changes. A lot that's left out has no purity to change.
fn parts_in(mix_up: MixUp, inquiry: Inquiry, steps: [MixUp]) -> List<MixUp> {
  sheet = applied(inquiry.ours, steps)
  mix_up.parts(inquiry).filter(part => not (part.line() is :purity(lot) and not sheet.lists(lot)))
}

// What their worksheet would have, to follow a step's title. `steps` is the whole bridge.
pub fn theirs(mix_up: MixUp, inquiry: Inquiry, steps: [MixUp]) -> Text {
  if not is_across_lots(mix_up) { return their_figure(mix_up, inquiry, steps) }
  parts = parts_in(mix_up, inquiry, steps)
  alike = parts.chunks_by(part => their_figure(part, inquiry, steps))
  list(alike.map(run => "{their_figure(run[0], inquiry, steps)} in {lots_of(run)}"))
}

pub fn is_across_lots(mix_up: MixUp) -> Bool {
  mix_up.change is :weights(_) | :purities(_) or mix_up.cause == :one_purity
}

// What their worksheet would have on the mix-up's first line.
fn their_figure(mix_up: MixUp, inquiry: Inquiry, steps: [MixUp]) -> Text {
  terms = inquiry.ours.terms
  match mix_up.change {
    :weight(lot, weight) => mass(weight.quoted(inquiry.reading_of(:weight(lot))?.mass()))
    :stated_weight(weight) => mass(weight)
    :left_out(_) => "not listed"
    :basis(it) => basis(it)
    :conversion(it) => conversion_in(applied(inquiry.ours, steps), it)
    :price(price) => price_of(mix_up, price, inquiry.ours)
    else => {
      sheet = mix_ups.changed(inquiry.ours, mix_up.change)
      figure(mix_up.line().heading(), inquiry.figure_on(sheet, mix_up.line(), :gram), terms)
    }
  }
}

// What their worksheet would have, beside what ours has. `steps` is the whole bridge, since a
// figure that's worked out follows from the steps above it.
pub fn detail(mix_up: MixUp, inquiry: Inquiry, steps: [MixUp]) -> Text {
  if not is_across_lots(mix_up) { return figure_detail(mix_up, inquiry, steps) }
  parts = parts_in(mix_up, inquiry, steps)
  parts.map(part => "{lots_of([part])} at {figure_detail(part, inquiry, [])}").join("; ")
}

fn figure_detail(mix_up: MixUp, inquiry: Inquiry, steps: [MixUp]) -> Text {
  given = their_figure(mix_up, inquiry, steps)
  if mix_up.cause == :as_printed { return "{given}, with no more places" }

  (ours, line) = (inquiry.ours, mix_up.line())
  before = applied(ours, steps.filter(step => step.line().position() < line.position()))
  own: Text = match mix_up.change {
    :weight(lot, _) => mass(ours.lots[lot].weight.mass())
    :left_out(at) => return "{given}, where we have {lot_figures(ours.lots[at])}"
    :basis(_) => basis(ours.basis)
    :stated_weight(Mass { amount, unit }) => {
      priced = inquiry.own_figure_on(before, line, unit)
      "{show(told_apart(priced, amount, unit.places + 1), 0)} {unit.symbol}"
    }
    :conversion(_) => conversion_in(applied(ours, steps), ours.conversion)
    :stated_ounces(ounces) => show(told_apart(before.ounces(), ounces, 3), 3)
    :vat(_) => figure(:vat, ours.vat, ours.terms)
    :slip(_) => return "{figures.show_money(inquiry.their_total)} written for {given}"
    else => show(inquiry.figure_on(ours, line, :gram), line.heading().places)
  }

  is_ours = mix_up.change is :basis(_) | :conversion(_)
    or inquiry.figure_on(before, line, :gram) == inquiry.figure_on(ours, line, :gram)
  "{given}, where {if is_ours { "we use" } else { "the steps above make it" }} {own}"
}

// Rounds a figure to `least_places`, or to as many more as it takes to tell it from `other`.
fn told_apart(figure: Figure, other: Figure, least_places: Int) -> Figure {
  for places in least_places..figures.most_places {
    short = figures.rounded(figure, places)
    if short != figures.rounded(other, places) { return short }
  }

  figure
}

// With so many more places than usual, ordinary lots' pure weights are exact, and are seen to add
// up.
const more_places_for_lots = 4

pub fn worked_weight(ours: Worksheet) -> Text {
  more_places = if ours.lots.size == 1 { 1 } else { more_places_for_lots }
  worked_out(ours.priced_weight(), ours.priced_unit(), more_places)
}

pub fn pure_weight(lot: Lot, priced: Basis) -> Text {
  worked_out(lot.pure_weight(priced), lot.weight.unit, more_places_for_lots)
}

fn worked_out(weight: Figure, unit: Unit, more_places: Int) -> Text {
  "{show(figures.rounded(weight, unit.places + more_places), 0)} {unit.symbol}"
}

// A fitted price has more places than anyone would quote.
fn price_of(mix_up: MixUp, price: Figure, ours: Worksheet) -> Text {
  if mix_up.cause != :fitted_price { return figure(:price, price, ours.terms) }
  "about {figure(:price, told_apart(price, ours.price, 2), ours.terms)}"
}
