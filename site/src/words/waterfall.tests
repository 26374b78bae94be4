import ../rules/figures { Figure }
import ../rules/mix_ups { Change }
import ../rules/parcels { Pick, billed, kilobar, odd_parcel, planted, reads }
import ../rules/weights { Gross, Mass }
import ../rules/worksheet { Basis, Conversion, Sum, Worksheet }

test "a step is seen or supposed, as their paperwork has it" {
  both: List<MixUp> = [
    MixUp { change: :price(3900), cause: :day_before },
    MixUp { change: :vat(5), cause: :on_paper },
  ]
  rows = spans(billed(481_100, readings: [reads(:vat, "5")]), both)
  expect rows.map(row => row.kind) == [:ours, :supposed, :seen, :remainder, :theirs]
  expect rows.map(row => row.amount()) == [0, -11_748.32, 22_909.23, 6.10, 11_167.01]
  expect rows.map(row => across(rows, row.to).to_fixed(1))
    == ["51.3", "0.0", "100.0", "100.0", "100.0"]
}

test "each bar starts where the last ended, and they add up to the gap" (
  a: Pick,
  b: Pick,
  their_total: Sum,
) {
  inquiry = Inquiry { ours: odd_parcel(), their_total }
  rows = spans(inquiry, planted([a, b]))
  last = rows.size - 1
  for i in 1..last { expect rows[i].from == rows[i - 1].to }
  expect rows[..last].sum(row => row.amount()) == inquiry.gap()
  expect rows.all(row => 0.0 <= across(rows, row.from) <= 100.0)
}

fn title_of(ours: Worksheet, change: Change) -> Text {
  between(Inquiry { ours, their_total: 1 }, [MixUp { change, cause: :rounding }])[0].title
}

test "a step is named for how their method differs from ours, whichever ours is" {
  (gross, rounded) =
    (Worksheet { ..kilobar(), basis: :gross }, Worksheet { ..kilobar(), basis: :pure_rounded })
  short = Worksheet { ..kilobar(), conversion: :at_31_1 }
  expect title_of(gross, :basis(:pure_rounded)) == "Rounded pure weight priced, not gross"
  expect title_of(rounded, :basis(:pure)) == "Pure weight to more places"
  expect title_of(short, :conversion(:exact)) == "A different size of ounce"
  expect title_of(short, :conversion(:three_places)) == "Ounces converted differently"
}

fn speaks_of_rounding(title: Str) -> Bool {
  title.lower_ascii().contains("rounded") or title.contains("places")
}

test "a step is put down to rounding or the gross weight just when that's what differs" (
  ours: Basis,
  theirs: Basis,
) {
  // The form doesn't offer to apply the purity twice.
  if ours == theirs or ours == :purity_twice or theirs == :purity_twice { return }
  title = title_of(Worksheet { ..kilobar(), basis: ours }, :basis(theirs))
  expect title.lower_ascii().contains("gross") == (ours == :gross or theirs == :gross)
  expect speaks_of_rounding(title)
    == (theirs == :pure_rounded or (ours, theirs) == (:pure_rounded, :pure))
}

test "a step is put down to rounding just when the two ounces are the same size" (
  ours: Conversion,
  theirs: Conversion,
) {
  if ours == theirs { return }
  title = title_of(Worksheet { ..kilobar(), conversion: ours }, :conversion(theirs))
  expect speaks_of_rounding(title) == (ours.grams == theirs.grams)

  // Paperwork can show more places than ours, but never that they didn't round further on.
  expect not title.contains("not rounded")
  if title.contains("shortened") { expect ours == :exact }
}

fn last_step(ours: Worksheet, mix_ups: [MixUp]) -> Span {
  between(Inquiry { ours, their_total: 1 }, mix_ups)[mix_ups.size - 1]
}

fn on_paper(change: Change) -> MixUp { MixUp { change, cause: :on_paper } }

test "two figures that differ are given enough places to show it" {
  expect last_step(parcels.twice_rounded().ours, [on_paper(:stated_ounces(224.016))]).detail
    == "224.016 oz, where we use 224.0155"
  expect last_step(kilobar(), [MixUp { change: :price(4000.002), cause: :fitted_price }]).detail
    == "about 4,000.002 USD/oz, where we use 4,000.00"
}

test "a figure that's worked out is set beside the one that the steps above give" {
  gross = on_paper(:weight(0, Gross(1010, :gram)))
  pure = on_paper(:stated_weight(Mass { amount: 995, unit: :gram }))
  expect last_step(kilobar(), [gross, pure]).detail
    == "995.00 g, where the steps above make it 1,004.95 g"
}

// The figure at the start or the end of a phrase, whatever its words and unit.
fn figure_in(phrase: Str) -> Figure {
  found = phrase.words().list().filter_map(word => figures.read(word))
  (found.first() else panic("it has a figure")).figure
}

type Nudge = Int where -30 <= it <= 30

test "a step's two figures differ in the same direction as its amount" (
  pick: Pick,
  nudge: Nudge,
  places: Nudge,
) {
  ours = odd_parcel()
  above = planted([pick]).filter(it => it.line() is :weight(0) | :purity(0))
  near = Figure.units(nudge * figures.billionths_in(places.abs() % 3 + 3))
  priced = figures.rounded(ours.priced_weight(), 3) + near
  for mix_up in [
    on_paper(:stated_weight(Mass { amount: priced, unit: :gram })),
    on_paper(:stated_ounces(figures.rounded(ours.ounces(), 3) + near)),
    MixUp { change: :price(ours.price + near), cause: :fitted_price },
  ] {
    step = last_step(ours, above + [mix_up])
    if step.amount() == 0 { continue }
    (theirs, other) = step.detail.cut_text(", where ")
    difference = figure_in(theirs) - figure_in(other else "")
    expect difference != 0 and (difference > 0) == (step.amount() > 0)
  }
}
