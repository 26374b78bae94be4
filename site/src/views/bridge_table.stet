// The bridge from our total to theirs, as a table with a waterfall down its middle.
import fields
import extra/data_table
import ../desk
import ../rules/currency { Currency }
import ../rules/figures
import ../rules/paperwork { Inquiry }
import ../rules/ranking { Explanation }
import ../words/asking
import ../words/quoting
import ../words/waterfall { Span }

data Row { position: Int }
Row is fields.Fields

pub view BridgeTable(inquiry: Inquiry, shown: Explanation, currency: Currency) {
  live spans = waterfall.spans(inquiry, shown.mix_ups)
  live rows = List.filled_by(@spans.size, position => Row { position })
  live code = currency.code(inquiry.ours.terms)
  live columns = [
    data_table.column("step", "Step", cell_class: "wrap", has_data: false),
    data_table.column("bar", "From our total", has_data: false),
    data_table.column("amount", "Change, {@code}", numeric: true, has_data: false),
    data_table.column("running", "Total, {@code}", numeric: true, has_data: false),
  ]
  live bridge = data_table.table(@rows, row => "{row.position}", @columns)

  <section class="sheet printed" aria-labelledby="bridge-title">
    <header>
      <h2 id="bridge-title">"The bridge"</h2>
      if inquiry.ours.terms.has_exchange() { <Switch is_in_dollars={currency != :as_paid}/> }
      <p class="caption">{asking.bridge_caption(inquiry, shown)}</p>
      if currency is :dollars(rate) { <p class="rate">{quoting.converted_at(rate)}</p> }
    </header>
    <data_table.Table class="bridge" table={@bridge} label="The bridge" cards={false}>
      view cell(row, field) {
        span = @spans.get(row.position) else return
        match field {
          "step" => <Step span={span}/>
          "bar" => <Bar spans={@spans} span={span}/>
          "amount" => if span.kind != :ours {
            <span class="amount" data-kind={span.kind}>
              {figures.show_change(span.amount_in(currency))}
            </span>
          }
          else => <span class="running" data-kind={span.kind}>
            {figures.show_cents(currency.total(span.to))}
          </span>
        }
      }
    </data_table.Table>
  </section>
}

view Switch(is_in_dollars: Bool) {
  <div class="segmented" role="group" aria-label="Currency of the bridge and the query">
    <button aria-pressed={not is_in_dollars} on.click={desk.set_in_dollars(false)}>"AED"</button>
    <button aria-pressed={is_in_dollars} on.click={desk.set_in_dollars(true)}>"USD"</button>
  </div>
}

view Step(span: Span) {
  <div class="step" data-kind={span.kind}>
    <div>
      <span class="title">{span.title}</span>
      if span.kind == :seen { <span class="badge success">"On paper"</span> }
      if span.kind == :supposed { <span class="badge">"Possible"</span> }
    </div>
    if span.guess != "" { <small class="guess">{span.guess}</small> }
    if span.detail != "" { <small>{span.detail}</small> }
  </div>
}

// The figures beside a bar say all that it does, so screen readers skip it.
view Bar(spans: List<Span>, span: Span) {
  (from, to) = (waterfall.across(spans, span.from), waterfall.across(spans, span.to))

  <div class="track" data-kind={span.kind} aria-hidden="true">
    if span.kind != :ours {
      <i class="join above" style.left="{if span.kind == :theirs { to } else { from }}%"></i>
    }
    if span.kind != :theirs { <i class="join below" style.left="{to}%"></i> }
    <i
      class="bar"
      class.falls={span.amount() < 0}
      class.nil={span.amount() == 0}
      style.left="{min(from, to).round_to(1)}%"
      style.width="{(to - from).abs().round_to(1)}%"
    ></i>
  </div>
}
