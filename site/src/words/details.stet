// The figures that follow a step's title. `steps` is always the whole bridge that the step is in.
import ../rules/figures { Figure, show }
import ../rules/mix_ups { MixUp, applied }
import ../rules/paperwork { Inquiry, Line }
import ../rules/weights { Mass }
import ../rules/worksheet { Conversion, Worksheet }
import ./phrases { list, lots_of }
import ./quoting

// What their worksheet would have, to follow a step's title.
pub fn theirs(mix_up: MixUp, inquiry: Inquiry, steps: [MixUp]) -> Text {
  if not is_across_lots(mix_up) { return their_figure(mix_up, inquiry, steps) }
  parts = parts_in(mix_up, inquiry, steps)
  alike = parts.chunks_by(part => their_figure(part, inquiry, steps))
  list(alike.map(run => "{their_figure(run[0], inquiry, steps)} in {lots_of(run)}"))
}

// What their worksheet would have, beside what ours has.
pub fn detail(mix_up: MixUp, inquiry: Inquiry, steps: [MixUp]) -> Text {
  if not is_across_lots(mix_up) { return figure_detail(mix_up, inquiry, steps) }
  parts = parts_in(mix_up, inquiry, steps)
  parts.map(part => part_detail(part, inquiry, steps)).join("; ")
}

pub fn is_across_lots(mix_up: MixUp) -> Bool {
  mix_up.change is :weights(_) | :purities(_) or mix_up.cause == :one_purity
}

// The figures that a step of the bridge changes. A lot that's left out has no purity to change.
fn parts_in(mix_up: MixUp, inquiry: Inquiry, steps: [MixUp]) -> List<MixUp> {
  sheet = applied(inquiry.ours, steps)
  mix_up.parts(inquiry).filter(part => not (part.line() is :purity(lot) and not sheet.lists(lot)))
}

// One lot's part in a step across lots. No step above it changes the same figure, so it's simply
// set beside ours.
fn part_detail(part: MixUp, inquiry: Inquiry, steps: [MixUp]) -> Text {
  (given, own) = (their_figure(part, inquiry, steps), our_figure(part.line(), inquiry))
  "{lots_of([part])} at {given}, where we use {own}"
}

// A figure that's worked out follows from the steps above it, so it may not be the one that we use.
fn figure_detail(mix_up: MixUp, inquiry: Inquiry, steps: [MixUp]) -> Text {
  given = their_figure(mix_up, inquiry, steps)
  if mix_up.cause == :as_printed { return "{given}, with no more places" }

  (ours, line) = (inquiry.ours, mix_up.line())
  before = applied(ours, steps.filter(step => step.line().position() < line.position()))
  own: Text = match mix_up.change {
    :left_out(at) => return "{given}, where we have {quoting.lot_figures(ours.lots[at])}"
    :basis(_) => quoting.basis(ours.basis)
    :stated_weight(Mass { amount, unit }) => {
      priced = inquiry.own_figure_on(before, line, unit)
      "{show(told_apart(priced, amount, unit.places + 1), 0)} {unit.symbol}"
    }
    :conversion(_) => conversion_in(applied(ours, steps), ours.conversion)
    :stated_ounces(ounces) => show(told_apart(before.ounces(), ounces, 3), 3)
    :vat(_) => quoting.figure(:vat, ours.vat, ours.terms)
    :slip(_) => return "{figures.show_money(inquiry.their_total)} written for {given}"
    else => our_figure(line, inquiry)
  }

  is_ours = mix_up.change is :basis(_) | :conversion(_)
    or inquiry.figure_on(before, line, :gram) == inquiry.figure_on(ours, line, :gram)
  "{given}, where {if is_ours { "we use" } else { "the steps above make it" }} {own}"
}

// What their worksheet would have on the mix-up's first line.
fn their_figure(mix_up: MixUp, inquiry: Inquiry, steps: [MixUp]) -> Text {
  terms = inquiry.ours.terms
  match mix_up.change {
    :weight(lot, weight) => quoting.mass(weight.quoted(inquiry.reading_of(:weight(lot))?.mass()))
    :stated_weight(weight) => quoting.mass(weight)
    :left_out(_) => "not listed"
    :basis(it) => quoting.basis(it)
    :conversion(it) => conversion_in(applied(inquiry.ours, steps), it)
    :price(price) => price_of(mix_up, price, inquiry.ours)
    else => {
      sheet = mix_ups.changed(inquiry.ours, mix_up.change)
      quoting.figure(mix_up.line().heading(), inquiry.figure_on(sheet, mix_up.line(), :gram), terms)
    }
  }
}

// A figure that's simply given in our worksheet. Only a weight needs its unit said again.
fn our_figure(line: Line, inquiry: Inquiry) -> Text {
  if line is :weight(lot) { return quoting.mass(inquiry.ours.lots[lot].weight.mass()) }
  show(inquiry.figure_on(inquiry.ours, line, :gram), line.heading().places)
}

// Where no weight is converted, all that's left of a conversion is its rounding.
fn conversion_in(sheet: Worksheet, it: Conversion) -> Str {
  if sheet.converts() or it.places < figures.most_places {
    quoting.conversion(it)
  } else {
    "unrounded ounces"
  }
}

// A fitted price has more places than anyone would quote.
fn price_of(mix_up: MixUp, price: Figure, ours: Worksheet) -> Text {
  if mix_up.cause != :fitted_price { return quoting.figure(:price, price, ours.terms) }
  "about {quoting.figure(:price, told_apart(price, ours.price, 2), ours.terms)}"
}

// Rounds a figure to `least_places`, or to as many more as it takes to tell it from `other`.
fn told_apart(figure: Figure, other: Figure, least_places: Int) -> Figure {
  for places in least_places..figures.most_places {
    short = figures.rounded(figure, places)
    if short != figures.rounded(other, places) { return short }
  }

  figure
}
