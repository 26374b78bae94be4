// The rows of the bridge as it's drawn, each with its words and its bar.
import ../rules/bridge { Bridge }
import ../rules/confirmation
import ../rules/currency { Currency }
import ../rules/figures { Cents, Money }
import ../rules/mix_ups { MixUp, applied, remainder_after }
import ../rules/paperwork { Inquiry }
import ./details
import ./titles

pub type Kind = ours | seen | supposed | remainder | theirs

// A row's bar goes `from` one total `to` another. That of their total spans the whole gap.
pub data Span {
  kind: Kind,
  title: Text,
  guess: Text = "",
  detail: Text = "",
  from: Money,
  to: Money,
}

pub fn Span.amount(self) -> Money { @to - @from }

pub fn Span.amount_in(self, currency: Currency) -> Cents { currency.change(@from, @to) }

// The whole bridge, as the page draws it.
pub fn spans(inquiry: Inquiry, mix_ups: [MixUp]) -> List<Span> {
  claim result.size == mix_ups.size + 3 and result[1..result.size - 1] == between(inquiry, mix_ups)
  claim result[0].kind == :ours and result[0].to == inquiry.ours.total()
  claim result.last() is some(last)
    and last.kind == :theirs
    and last.to == inquiry.their_total
    and last.amount() == inquiry.gap()

  (ours, theirs) = (inquiry.ours.total(), inquiry.their_total)
  [Span { kind: :ours, title: "Our total", from: ours, to: ours }]
    + between(inquiry, mix_ups)
    + [Span { kind: :theirs, title: "Their total", from: ours, to: theirs }]
}

// The rows between the two totals, which the page and the query share.
pub fn between(inquiry: Inquiry, mix_ups: [MixUp]) -> List<Span> {
  // They add up exactly to the difference, and each starts where the last ended.
  claim result.sum(row => row.amount()) == inquiry.their_total - inquiry.ours.total()
  claim result.size == mix_ups.size + 1 and result[0].from == inquiry.ours.total()
  claim every i in 1..result.size { result[i].from == result[i - 1].to }

  // Each mix-up has its own row, which is marked as seen just when their paperwork shows it.
  claim every i in 0..mix_ups.size { is_row_for(result[i], inquiry, mix_ups, i) }

  // Paperwork shows a figure, and not why it differs.
  claim every i in 0..mix_ups.size {
    if result[i].kind == :seen {
      titles.gives_no_cause(result[i].title, mix_ups[i], inquiry, mix_ups)
    }
  }

  // The remainder always has a row, even if it's nothing.
  claim result.last() is some(last)
    and last.kind == :remainder
    and last.amount() == remainder_after(inquiry, mix_ups)
    and last.to == inquiry.their_total

  built = Bridge(inquiry, mix_ups)
  var rows = built.steps.map(step => {
    name = titles.step_name(step.mix_up, inquiry, mix_ups)
    Span {
      kind: if confirmation.is_shown(inquiry, mix_ups, step.mix_up) { :seen } else { :supposed },
      title: name.title,
      guess: name.guess,
      detail: details.detail(step.mix_up, inquiry, mix_ups),
      from: step.reaches - step.amount,
      to: step.reaches,
    }
  })

  is_rounding = built.remainder != 0 and confirmation.is_match(inquiry, mix_ups)
  rows.push(Span {
    kind: :remainder,
    title: "Unexplained remainder",
    detail: if is_rounding { "small enough to be rounding" } else { "" },
    from: built.theirs - built.remainder,
    to: built.theirs,
  })

  rows
}

// In dollars too, the steps and the remainder add up exactly to the gap between the two totals.
pub proof fn adds_up_in(currency: Currency, inquiry: Inquiry, mix_ups: [MixUp]) {
  claim if between(inquiry, mix_ups) returns rows {
    rows.sum(row => row.amount_in(currency))
      == currency.total(inquiry.their_total) - currency.total(inquiry.ours.total())
  }

  if between(inquiry, mix_ups) returns rows { joined_rows_add_up(currency, rows) }
}

proof fn joined_rows_add_up(currency: Currency, rows: [Span]) {
  require rows.size >= 1 and every i in 1..rows.size { rows[i].from == rows[i - 1].to }
  claim rows.sum(row => row.amount_in(currency))
    == currency.total(rows[rows.size - 1].to) - currency.total(rows[0].from)

  if rows.size > 1 { joined_rows_add_up(currency, rows[..rows.size - 1]) }
}

spec fn is_row_for(row: Span, inquiry: Inquiry, mix_ups: [MixUp], i: Int) -> Bool {
  0 <= i < mix_ups.size
    and row.title == titles.step_name(mix_ups[i], inquiry, mix_ups).title
    and row.guess == titles.step_name(mix_ups[i], inquiry, mix_ups).guess
    and row.kind
      == (if confirmation.is_shown(inquiry, mix_ups, mix_ups[i]) { :seen } else { :supposed })
    and row.from == applied(inquiry.ours, mix_ups[..i]).total()
    and row.to == applied(inquiry.ours, mix_ups[..i + 1]).total()
}

// How far across the drawing a total is, in percent. The drawing covers only the totals that the
// bridge passes through, since a gap is usually tiny beside either end.
pub fn across(rows: [Span], total: Money) -> F64 {
  totals = rows.map(row => row.to)
  (low, high) = (totals.min() else total, totals.max() else total)
  if low == high { 0.0 } else { F64(total - low) / F64(high - low) * 100.0 }
}
