// The two totals, and the gap between them.
import ../rules/figures { Money }
import ../rules/paperwork { Inquiry }

pub view Totals(inquiry: Inquiry) {
  gap = inquiry.gap()
  currency = inquiry.ours.terms.currency

  <dl class="totals">
    <Total label="We make it" currency={currency} amount={inquiry.ours.total()}/>
    <Total label="They make it" currency={currency} amount={inquiry.their_total}/>
    <Total class="gap" label={gap_label(gap)} currency={currency} amount={gap.abs()}/>
  </dl>
}

fn gap_label(gap: Money) -> Str {
  if gap > 0 {
    "Theirs is higher by"
  } else if gap < 0 {
    "Theirs is lower by"
  } else {
    "The gap is"
  }
}

view Total(label: Str, currency: Str, amount: Money, ...div) {
  <div ...>
    <dt>{label}</dt>
    <dd><small>"{currency} "</small>{figures.show_money(amount)}</dd>
  </div>
}
