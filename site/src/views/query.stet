// The query to the supplier, ready to copy or to print.
import icons { Icon }
import widgets/toasts
import ../desk
import ../entry/draft { Draft }
import ../rules/currency { Currency }
import ../rules/paperwork { Inquiry }
import ../rules/ranking { Explanation }
import ../words/letter { Names }

pub view Query(inquiry: Inquiry, shown: Explanation, currency: Currency) {
  live text = letter.body(inquiry, shown, names_in(desk.parcel), currency: currency)
  live subject = letter.subject(names_in(desk.parcel))

  action copy_text() {
    skip if running

    if await Clipboard.write(@text) {
      toasts.show("The query is copied.", kind: :success)
    } else {
      toasts.show("This browser wouldn't copy it. Select the text, and copy that.", kind: :error)
    }
  }

  <section class="sheet printed" aria-labelledby="query-title">
    <header>
      <h2 id="query-title">"The query"</h2>
      <div class="row">
        <button class="ghost" on.click={Window.print()}><Icon name={icons.printer}/>"Print"</button>
        <a class="button" href="mailto:?subject={@subject}&body={@text}">
          <Icon name={icons.mail}/>"Email"
        </a>
        <button on.click={copy_text()}><Icon name={icons.clipboard}/>"Copy"</button>
      </div>
    </header>
    <div class="names">
      <label>
        "Supplier" <input value={desk.parcel.supplier} on.input={desk.set_supplier(value)}/>
      </label>
      <label>
        "Invoice number" <input value={desk.parcel.reference} on.input={desk.set_reference(value)}/>
      </label>
      <label>
        "Your name" <input value={desk.parcel.signer} on.input={desk.set_signer(value)}/>
      </label>
    </div>
    <div class="letter">{@text}</div>
  </section>
}

fn names_in(parcel: Draft) -> Names {
  Names { supplier: parcel.supplier, reference: parcel.reference, signer: parcel.signer }
}
