// The form for our calculation and their total.
import icons { Icon }
import ../desk
import ../entry/draft { Field }
import ../rules/figures
import ../rules/weights { Unit }
import ../rules/worksheet { Basis, Conversion, LotAt, Terms, Worksheet, most_lots }
import ../words/phrases
import ../words/quoting

table terms_label(terms: Terms) -> Str {
  :ounces_in_dirhams => "USD an ounce, paid in AED"
  :ounces_in_dollars => "USD an ounce, paid in USD"
  :grams_in_dirhams  => "AED a gram, paid in AED"
}

pub view Calculation() {
  live terms = desk.parcel.terms
  live is_one_lot = desk.parcel.lot_count() == 1

  <section class="sheet calculation" aria-labelledby="calculation-title">
    <header>
      <h2 id="calculation-title">"Our calculation"</h2>
      <button
        class="small ghost"
        disabled={desk.parcel.lot_count() == most_lots}
        on.click={add_lot()}
      >
        <Icon name={icons.plus}/>"Add a lot"
      </button>
    </header>
    <div class="fields">
      if @is_one_lot { <FigureField field={:weight}/> } else { <Lots/> }
      <label class.across={not @is_one_lot}>
        "Weighed in"
        <select value={desk.parcel.unit} on.change={desk.set_unit(value)}>
          for unit in Unit.all { <option value={unit.name}>{unit.plural}</option> }
        </select>
      </label>
      <label class="across">
        "Priced in"
        <select value={@terms} on.change={desk.set_terms(value)}>
          for choice in Terms.all {
            <option value={choice.name}>{terms_label(choice)}</option>
          }
        </select>
      </label>
      if @is_one_lot { <FigureField field={:purity}/> }
      <FigureField field={:price}/>
      <FigureField field={:premium}/>
      if @terms.has_exchange() { <FigureField field={:rate}/> }
      <FigureField field={:charges}/>
      <FigureField field={:vat}/>
    </div>
    <Method/>
    if desk.parcel.ours() is some(ours) { <Working ours={ours}/> }
    <h2>"Their figure"</h2>
    <div class="fields">
      <div class="across"><FigureField field={:their_total}/></div>
      <p class="across muted">
        "If you know the prices on the days either side, they're tried too."
      </p>
      <FigureField field={:price_day_before}/>
      <FigureField field={:price_day_after}/>
    </div>
  </section>
}

fn add_lot() {
  desk.add_lot()
  Window.focus("field-{id_of(:weight, desk.parcel.lot_count() - 1)}")
}

fn remove_lot(lot: LotAt) {
  desk.remove_lot(lot)
  Window.focus("field-{id_of(:weight, min(lot, desk.parcel.lot_count() - 1))}")
}

fn id_of(field: Field, lot: LotAt) -> Text {
  if lot == 0 { field.name } else { "{field.name}-{lot + 1}" }
}

view Lots() {
  live count = desk.parcel.lot_count()

  // The rows start over when one is removed, so that a double click can't remove the next as well.
  for lot in 0..@count key "{lot} of {@count}" {
    <div class="lot across fields" role="group" aria-label="Lot {lot + 1}">
      <div class="across lot-heading">
        <b>"Lot {lot + 1}"</b>
        <span class="pure muted">
          if desk.parcel.lot(lot) is some(it) {
            "{quoting.pure_weight(it, desk.parcel.basis)} pure"
          }
        </span>
        <button
          class="icon ghost small"
          aria-label="Remove lot {lot + 1}"
          on.click={remove_lot(lot)}
        >
          <Icon name={icons.x}/>
        </button>
      </div>
      <FigureField field={:weight} lot={lot}/>
      <FigureField field={:purity} lot={lot}/>
    </div>
  }
}

// A figure often can't be read until it's finished, so its problem waits for a pause. If it
// waited for the focus to leave, it would push the next control out from under a click.
view FigureField(field: Field, lot: LotAt? = none) {
  live at: LotAt = lot else 0
  live id = id_of(field, @at)
  live problem = if note_typing.running { none } else { desk.parcel.problem(field, lot: @at) }

  action note_typing() {
    restart if running

    await sleep(1s)
  }

  <div class="figure-field">
    <label for="field-{@id}">{field.label}</label>
    <span class="input">
      <input
        id="field-{@id}"
        aria-label={lot.map(it => phrases.of_lot(field.label, it, desk.parcel.lot_count()))}
        inputmode={if field is :premium | :charges { "text" } else { "decimal" }}
        autocomplete="off"
        placeholder={if field is :premium | :charges | :vat { "0" } else { "" }}
        aria-invalid={@problem is not none}
        aria-describedby="problem-{@id}"
        value={desk.parcel.text(field, lot: @at)}
        on.input={
          note_typing()
          desk.type_in(field, @at, value)
        }
      />
      <span class="unit">
        if field == :weight {
          {desk.parcel.unit.symbol}
        } else {
          {quoting.unit_of(field.heading, desk.parcel.terms)}
        }
      </span>
    </span>
    if @problem is some(message) {
      <small id="problem-{@id}" class="danger" role="alert">{message}</small>
    }
  </div>
}

view Method() {
  <details class="method">
    <summary>"How we work it out"</summary>
    <div class="fields">
      <label class="across">
        "We put the price on"
        <select value={desk.parcel.basis} on.change={desk.set_basis(value)}>
          for basis in [Basis.pure, :pure_rounded, :gross] {
            <option value={basis.name}>{quoting.basis(basis)}</option>
          }
        </select>
      </label>
      if desk.parcel.terms.is_by_the_ounce() {
        <label class="across">
          "We convert with"
          <select value={desk.parcel.conversion} on.change={desk.set_conversion(value)}>
            for conversion in Conversion.all.filter(it => it != :ordinary_ounce) {
              <option value={conversion.name}>{quoting.conversion(conversion)}</option>
            }
          </select>
        </label>
      }
    </div>
  </details>
}

view Working(ours: Worksheet) {
  <dl class="working">
    <div>
      <dt>
        if ours.basis == :gross { "Priced gross" } else { "Pure weight" }
      </dt>
      <dd>{quoting.worked_weight(ours)}</dd>
    </div>
    if ours.terms.is_by_the_ounce() {
      <div><dt>"Troy ounces"</dt><dd>{figures.show(figures.rounded(ours.ounces(), 4), 4)}</dd></div>
    }
    <div class="total"><dt>"Our total"</dt><dd>{quoting.money(ours.total(), ours.terms)}</dd></div>
  </dl>
}
