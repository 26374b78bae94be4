// Everything that the clerk has typed, as she typed it. This is what's saved.
import json { Json }
import ../rules/figures { Figure }
import ../rules/paperwork { Heading, Inquiry, Line, Reading }
import ../rules/worksheet {
  Basis, Conversion, Lot, LotAt, Mass, Percent, Premium, Price, Purity, Rate, Terms, Unit, Weight,
  Worksheet,
}
import ./typing

// A field is read as a line under its `heading` is.
pub table Field    | label: Str         | heading: Heading | is_required: Bool {
  weight           | "Gross weight"     | :weight          | true
  purity           | "Purity"           | :purity          | true
  price            | "Gold price"       | :price           | true
  premium          | "Premium"          | :premium         | false
  rate             | "Exchange rate"    | :rate            | true
  charges          | "Other charges"    | :charges         | false
  vat              | "VAT rate"         | :vat             | false
  price_day_before | "Price day before" | :price           | false
  price_day_after  | "Price day after"  | :price           | false
  their_total      | "Their total"      | :sum             | true
}

// What she found on a line of their paperwork, which is none if the line isn't there. `terms` are
// those that she was asked in. Only a gross weight or a purity uses `lot`.
pub data Answer { heading: Heading, lot: LotAt = 0, text: Text?, unit: Unit = :gram, terms: Terms }

pub data Draft {
  terms: Terms = :ounces_in_dirhams,
  unit: Unit = :gram,
  basis: Basis = :pure,
  conversion: Conversion = :exact,
  typed: Map<Field, Text>,
  answers: List<Answer> = [],
  supplier: Text = "",
  reference: Text = "",
  signer: Text = "",
}

pub Answer is Json { heading as "line" }
pub Draft is Json

pub fn Draft.blank() -> Draft {
  Draft { typed: Map.of([Field.rate], field => (field, "3.6725")) }
}

pub fn Draft.text(self, field: Field) -> Text { @typed.get(field) else "" }

fn Draft.figure(self, field: Field) -> Figure? {
  (typing.read(field.heading, @text(field)) catch _ { return none }).figure
}

// What's wrong with a field that has been filled in.
pub fn Draft.problem(self, field: Field) -> Text? {
  if @text(field).is_blank() { return none }
  _ = typing.read(field.heading, @text(field)) catch problem { return problem.message }
  none
}

// The fields that have to be filled in or put right before the totals can be compared.
pub fn Draft.wanted(self) -> List<Field> {
  Field.all.filter(field => {
    (field != :rate or @terms.has_exchange())
      and (if @text(field).is_blank() { field.is_required } else { @problem(field) is not none })
  })
}

// A field that may be left blank counts as zero. One that can't be read doesn't.
fn Draft.figure_or_zero(self, field: Field) -> Figure? {
  if @text(field).is_blank() { 0 } else { @figure(field) }
}

pub fn Draft.ours(self) -> Worksheet? {
  weight = Mass { amount: try Weight.of(try @figure(:weight)), unit: @unit }
  Worksheet {
    terms: @terms,
    lots: [Lot { weight, purity: try Purity.of(try @figure(:purity)) }],
    basis: @basis,
    conversion: @conversion,
    price: try Price.of(try @figure(:price)),
    premium: try Premium.of(try @figure_or_zero(:premium)),
    rate: if @terms.has_exchange() { try Rate.of(try @figure(:rate)) } else { 1 },
    charges: try typing.as_sum(try @figure_or_zero(:charges)),
    vat: try Percent.of(try @figure_or_zero(:vat)),
  }
}

fn Draft.nearby_price(self, field: Field) -> Price? { Price.of(try @figure(field)) }

pub fn Draft.inquiry(self) -> Inquiry? {
  if not @wanted().is_empty() { return none }
  answers = @answers.filter(answer => answer.holds_in(@terms))
  Inquiry {
    ours: try @ours(),
    their_total: try typing.as_sum(try @figure(:their_total)),
    price_day_before: @nearby_price(:price_day_before),
    price_day_after: @nearby_price(:price_day_after),
    readings: answers.filter_map(answer => answer.reading()),
    missing: answers.filter(answer => answer.text is none).map(answer => answer.line()),
  }
}

fn Answer.line(self) -> Line {
  match @heading {
    :weight => :weight(@lot)
    :purity => :purity(@lot)
    :priced_weight => :priced_weight
    :ounces => :ounces
    :price => :price
    :premium => :premium
    :rate => :rate
    :charges => :charges
    :vat => :vat
    :sum => :sum
  }
}

// A price in dollars an ounce says nothing about one in dirhams a gram. So when the terms change,
// an answer that depends on them is set aside, and comes back if they're changed back.
fn Answer.holds_in(self, terms: Terms) -> Bool {
  @terms == terms or @heading is :weight | :purity | :priced_weight | :vat
}

fn Answer.reading(self) -> Reading? {
  written = typing.read(@heading, try @text) catch _ { return none }
  Reading { line: @line(), written, unit: if @line().is_weight() { @unit } else { :gram } }
}

// A new answer takes the place of any earlier one for its line, unless that one is set aside.
pub fn Draft.record(edit self, line: Line, text: Text?, unit: Unit) {
  claim @answers.filter(answer => answer.line() == line and answer.holds_in(@terms))
    == [Answer { heading: line.heading(), lot: line.lot() else 0, text, unit, terms: @terms }]
  claim keeps_the_rest(old @answers, @answers, line, @terms)

  @withdraw(line)
  @answers.push(Answer {
    heading: line.heading(),
    lot: line.lot() else 0,
    text,
    unit,
    terms: @terms,
  })
}

pub fn Draft.withdraw(edit self, line: Line) {
  claim keeps_the_rest(old @answers, @answers, line, @terms)

  terms = @terms
  @answers.retain(answer => answer.line() != line or not answer.holds_in(terms))
}

// No answer is lost but the one that the clerk can see on the line.
spec fn keeps_the_rest(before: [Answer], after: [Answer], line: Line, terms: Terms) -> Bool {
  every answer in before {
    after.has(answer) or (answer.line() == line and answer.holds_in(terms))
  }
}
