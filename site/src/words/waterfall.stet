// The rows of the bridge as it's drawn, each with its words and its bar.
import ../rules/bridge { Bridge }
import ../rules/confirmation
import ../rules/figures { Money }
import ../rules/mix_ups { MixUp }
import ../rules/paperwork { Inquiry }
import ./wording

pub type Kind = ours | seen | supposed | remainder | theirs

// A row's bar goes `from` one total `to` another. That of their total spans the whole gap.
pub data Span { kind: Kind, title: Text, detail: Text = "", from: Money, to: Money }

pub fn Span.amount(self) -> Money { @to - @from }

pub fn spans(inquiry: Inquiry, mix_ups: [MixUp]) -> List<Span> {
  built = Bridge(inquiry, mix_ups)
  (ours, remainder, theirs) = (built.ours, built.remainder, built.theirs)
  var rows: List<Span> = [Span { kind: :ours, title: "Our total", from: ours, to: ours }]
  for step in built.steps {
    rows.push(Span {
      kind: if confirmation.is_shown(inquiry, mix_ups, step.mix_up) { :seen } else { :supposed },
      title: wording.title(step.mix_up),
      detail: wording.detail(step.mix_up, inquiry),
      from: step.reaches - step.amount,
      to: step.reaches,
    })
  }

  is_rounding = remainder != 0 and confirmation.is_match(inquiry, mix_ups)
  rows.push(Span {
    kind: :remainder,
    title: "Unexplained remainder",
    detail: if is_rounding { "small enough to be rounding" } else { "" },
    from: theirs - remainder,
    to: theirs,
  })

  rows.push(Span { kind: :theirs, title: "Their total", from: ours, to: theirs })
  rows
}

// How far across the drawing a total is, in percent. The drawing covers only the totals that the
// bridge passes through, since a gap is usually tiny beside either end.
pub fn across(rows: [Span], total: Money) -> F64 {
  totals = rows.map(row => row.to)
  (low, high) = (totals.min() else total, totals.max() else total)
  if low == high { 0.0 } else { F64(total - low) / F64(high - low) * 100.0 }
}
