// An example's invoice, which stands in for the paper that a clerk would have in her hand.
import ../entry/examples { Example }

pub view Invoice(example: Example) {
  live parcel = example.draft()

  <figure>
    <div class="invoice">
      <header>
        <strong>{@parcel.supplier}</strong>
        <span>"Tax invoice {@parcel.reference}"</span>
      </header>
      <dl>
        for i, (heading, figure) in example.invoice() key i {
          <div><dt>{heading}</dt><dd>{figure}</dd></div>
        }
        <div class="due">
          <dt>"Total {@parcel.terms.currency}"</dt>
          <dd>{@parcel.text(:their_total)}</dd>
        </div>
      </dl>
    </div>
    <figcaption>
      "This is a made-up example. Answer from its invoice, or start a new parcel."
    </figcaption>
  </figure>
}
