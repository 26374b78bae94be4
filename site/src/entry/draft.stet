// Everything that the clerk has typed, as she typed it. stored.stet has how it's saved.
import json { Json }
import ../rules/figures { Figure }
import ../rules/paperwork { Heading, Inquiry, Line, Reading }
import ../rules/weights { Gross, Unit, Weight }
import ../rules/worksheet {
  Basis, Conversion, Lot, LotAt, Percent, Premium, Price, Purity, Rate, Terms, Worksheet,
}
import ./examples
import ./typing

// A field is read as a line under its `heading` is.
pub table Field    | label: Str         | heading: Heading | is_required: Bool {
  weight           | "Gross weight"     | :weight          | true
  purity           | "Purity"           | :purity          | true
  price            | "Gold price"       | :price           | true
  premium          | "Premium"          | :premium         | false
  rate             | "Exchange rate"    | :rate            | true
  charges          | "Other charges"    | :charges         | false
  vat              | "VAT rate"         | :vat             | false
  price_day_before | "Price day before" | :price           | false
  price_day_after  | "Price day after"  | :price           | false
  their_total      | "Their total"      | :sum             | true
}

pub const lot_fields: List<Field> = [:weight, :purity]

// What she found on a line of their paperwork. `text` is none if the line isn't there, or if they
// don't list the lot. `terms` are those that she was asked in, and only a lot's line uses `lot`.
pub data Answer {
  heading: Heading,
  lot: LotAt = 0,
  text: Text?,
  is_unlisted: Bool = false,
  unit: Unit = :gram,
  terms: Terms,
}

type TypedLots = List<Map<Field, Text>> where 1 <= it.size <= worksheet.most_lots

pub fn typed_lot(weight: Text, purity: Text) -> Map<Field, Text> {
  var typed = Map<Field, Text>()
  (typed[:weight], typed[:purity]) = (weight, purity)
  typed
}

// `typed` has the parcel's own fields, and each of `lots` has its `lot_fields`. A parcel `is_real`
// once she has typed their total, even if an example has the same one.
pub data Draft {
  terms: Terms = :ounces_in_dirhams,
  unit: Unit = :gram,
  basis: Basis = :pure,
  conversion: Conversion = :exact,
  typed: Map<Field, Text>,
  lots: TypedLots,
  answers: List<Answer> = [],
  is_in_dollars: Bool = false,
  is_real: Bool = false,
  supplier: Text = "",
  reference: Text = "",
  signer: Text = "",
}

pub Answer is Json { heading as "line" }

pub fn Draft.blank() -> Draft {
  Draft { typed: Map.of([Field.rate], field => (field, "3.6725")), lots: [Map()] }
}

pub fn Draft.lot_count(self) -> Int { @lots.size }

pub fn Draft.text(self, field: Field, lot: LotAt = 0) -> Text {
  (if lot_fields.has(field) { @lots.get(lot)?.get(field) } else { @typed.get(field) }) else ""
}

pub fn Draft.type_in(edit self, field: Field, lot: LotAt, text: Str) {
  spec example = examples.behind(old self)
  spec is_new_total = field == :their_total and text != old @text(:their_total)

  // Nothing that was made up outlasts an example's total.
  claim if is_new_total and example is some(gone) {
    @answers.is_empty()
      and @supplier == (if old @supplier == gone.draft().supplier { "" } else { old @supplier })
      and @reference == (if old @reference == gone.draft().reference { "" } else { old @reference })
  }

  // No other figure loses an answer or a name, and none makes an example of a real parcel.
  claim if not is_new_total or example is none {
    @answers == old @answers and @supplier == old @supplier and @reference == old @reference
  }

  claim @signer == old @signer
  claim examples.behind(self) == (if is_new_total { none } else { example })

  if field == :their_total and text != @text(:their_total) { @make_real() }
  if lot_fields.has(field) { @lots[lot][field] = text } else { @typed[field] = text }
}

// An example's answers came from its made-up invoice, and so did any name that she hasn't retyped.
fn Draft.make_real(edit self) {
  if examples.behind(self)?.draft() is some(made_up) {
    @answers.clear()
    if @supplier == made_up.supplier { @supplier = "" }
    if @reference == made_up.reference { @reference = "" }
  }

  @is_real = true
}

pub fn Draft.add_lot(edit self) {
  claim @lot_count() == min(old @lot_count() + 1, 5) and @answers == old @answers

  if @lot_count() < worksheet.most_lots { @lots.push(typed_lot("", "")) }
}

// The later lots close up, and take their answers with them. An only lot stays.
pub fn Draft.remove_lot(edit self, lot: LotAt) {
  spec is_removed = old @lot_count() > 1 and lot < old @lot_count()
  claim if is_removed { @lot_count() == old @lot_count() - 1 } else { identical(self, old self) }

  // Each lot that's left has the figures that it had, and just the answers that it had.
  claim every now: LotAt {
    every was: LotAt {
      if is_removed and now < @lot_count() and was == (if now < lot { now } else { now + 1 }) {
        is_same_lot(self, now, old self, was)
      }
    }
  }

  // No answer to one of the parcel's own lines is lost or gained.
  claim every answer: Answer {
    if answer.line().lot() is none { @answers.has(answer) == old @answers.has(answer) }
  }

  if @lot_count() == 1 or lot >= @lot_count() { return }
  @lots.remove(lot)
  @answers = @answers.filter(answer => answer.line().lot() != lot).map(answer => {
    if answer.line().lot() is some(at) and at > lot {
      Answer { ..answer, lot: at - 1 }
    } else {
      answer
    }
  })
}

spec fn is_same_lot(after: Draft, now: LotAt, before: Draft, was: LotAt) -> Bool {
  after.text(:weight, lot: now) == before.text(:weight, lot: was)
    and after.text(:purity, lot: now) == before.text(:purity, lot: was)
    and every answer: Answer {
      if answer.line().lot() == was {
        after.answers.has(Answer { ..answer, lot: now }) == before.answers.has(answer)
      }
    }
}

fn Draft.figure(self, field: Field, lot: LotAt = 0) -> Figure? {
  (typing.read(field.heading, @text(field, lot: lot)) catch _ { return none }).figure
}

// What's wrong with a field that has been filled in.
pub fn Draft.problem(self, field: Field, lot: LotAt = 0) -> Text? {
  text = @text(field, lot: lot)
  if text.is_blank() { return none }
  _ = typing.read(field.heading, text) catch problem { return problem.message }
  none
}

// The fields that have to be filled in or put right before the totals can be compared, each with
// its lot if it has one.
pub fn Draft.wanted(self) -> List<(Field, LotAt?)> {
  var all = List<(Field, LotAt?)>()
  for lot in 0..@lot_count() {
    for field in lot_fields { all.push((field, lot)) }
  }

  for field in Field.all.filter(it => not lot_fields.has(it)) { all.push((field, none)) }
  all.filter(((field, lot)) => @is_wanted(field, lot else 0))
}

fn Draft.is_wanted(self, field: Field, lot: LotAt) -> Bool {
  if field == :rate and not @terms.has_exchange() { return false }
  if @text(field, lot: lot).is_blank() { return field.is_required }
  @problem(field, lot: lot) is not none
}

// A field that may be left blank counts as zero. One that can't be read doesn't.
fn Draft.figure_or_zero(self, field: Field) -> Figure? {
  if @text(field).is_blank() { 0 } else { @figure(field) }
}

pub fn Draft.lot(self, at: LotAt) -> Lot? {
  Lot {
    weight: Gross(try Weight.of(try @figure(:weight, lot: at)), @unit),
    purity: try Purity.of(try @figure(:purity, lot: at)),
  }
}

pub fn Draft.ours(self) -> Worksheet? {
  var lots = List<Lot>()
  for at in 0..@lot_count() { lots.push(try @lot(at)) }
  Worksheet {
    terms: @terms,
    lots,
    basis: @basis,
    conversion: @conversion,
    price: try Price.of(try @figure(:price)),
    premium: try Premium.of(try @figure_or_zero(:premium)),
    rate: if @terms.has_exchange() { try Rate.of(try @figure(:rate)) } else { 1 },
    charges: try typing.as_sum(try @figure_or_zero(:charges)),
    vat: try Percent.of(try @figure_or_zero(:vat)),
  }
}

fn Draft.nearby_price(self, field: Field) -> Price? { Price.of(try @figure(field)) }

pub fn Draft.inquiry(self) -> Inquiry? {
  if not @wanted().is_empty() { return none }
  answers = @answers_in_force()
  Inquiry {
    ours: try @ours(),
    their_total: try typing.as_sum(try @figure(:their_total)),
    price_day_before: @nearby_price(:price_day_before),
    price_day_after: @nearby_price(:price_day_after),
    readings: answers.filter_map(answer => answer.reading()),
    missing: answers
      .filter(answer => answer.text is none and not answer.is_unlisted)
      .map(answer => answer.line()),
  }
}

// What stands, what's asked and what's confirmed all follow from the inquiry alone.
pub proof fn switch_leaves_the_inquiry(draft: Draft, is_in_dollars: Bool) {
  claim Draft { ..draft, is_in_dollars }.inquiry() == draft.inquiry()
}

// An answer is set aside while it makes no sense. An only lot can't have been left
// out, and a lot that they don't list has no purity.
fn Draft.answers_in_force(self) -> List<Answer> {
  held = @answers.filter(it => it.holds_in(@terms) and not (it.is_unlisted and @lot_count() == 1))
  held.filter(answer => not held.any(it => it.is_unlisted and answer.line() == :purity(it.lot)))
}

fn Answer.line(self) -> Line {
  match @heading {
    :weight => :weight(@lot)
    :purity => :purity(@lot)
    :priced_weight => :priced_weight
    :ounces => :ounces
    :price => :price
    :premium => :premium
    :rate => :rate
    :charges => :charges
    :vat => :vat
    :sum => :sum
  }
}

// A price in dollars an ounce says nothing about one in dirhams a gram. So when the terms change,
// an answer that depends on them is set aside, and comes back if they're changed back.
fn Answer.holds_in(self, terms: Terms) -> Bool {
  @terms == terms or @heading is :weight | :purity | :priced_weight | :vat
}

fn Answer.reading(self) -> Reading? {
  if @is_unlisted { return Reading.unlisted(@lot) }
  written = typing.read(@heading, try @text) catch _ { return none }
  Reading { line: @line(), written, unit: if @line().is_weight() { @unit } else { :gram } }
}

// A new answer takes the place of any earlier one for its line, unless that one is set aside.
pub fn Draft.record(edit self, line: Line, text: Text?, unit: Unit) {
  claim @answers.filter(answer => answer.line() == line and answer.holds_in(@terms))
    == [Answer { heading: line.heading(), lot: line.lot() else 0, text, unit, terms: @terms }]
  claim keeps_the_rest(old @answers, @answers, line, @terms)

  @withdraw(line)
  @answers.push(Answer {
    heading: line.heading(),
    lot: line.lot() else 0,
    text,
    unit,
    terms: @terms,
  })
}

// "They don't list this lot" is an answer to its gross weight.
pub fn Draft.record_unlisted(edit self, lot: LotAt) {
  claim keeps_the_rest(old @answers, @answers, :weight(lot), @terms)

  @withdraw(:weight(lot))
  @answers.push(Answer { heading: :weight, lot, text: none, is_unlisted: true, terms: @terms })
}

pub fn Draft.withdraw(edit self, line: Line) {
  claim keeps_the_rest(old @answers, @answers, line, @terms)

  terms = @terms
  @answers.retain(answer => answer.line() != line or not answer.holds_in(terms))
}

// No answer is lost but the one that the clerk can see on the line.
spec fn keeps_the_rest(before: [Answer], after: [Answer], line: Line, terms: Terms) -> Bool {
  every answer in before {
    after.has(answer) or (answer.line() == line and answer.holds_in(terms))
  }
}
