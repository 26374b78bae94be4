// What steps and explanations are called. No title says whose mistake a mix-up is.
import ../rules/confirmation
import ../rules/mix_ups { MixUp, applied }
import ../rules/paperwork { Inquiry }
import ../rules/ranking { Explanation }
import ../rules/worksheet { Basis, Conversion, Lot, LotAt, Terms }
import ./phrases { label_of, lot_numbers, lots_of, name_of, plural_of }

// This is the only place where an explanation is called confirmed.
pub fn standing(found: Explanation) -> Str {
  claim (result == "Confirmed") == found.is_confirmed

  if found.is_confirmed { "Confirmed" } else { "Possibility" }
}

// What a step is called. `guess` is blank, or else is a cause that their paperwork can't show.
pub data Name { title: Text, guess: Text = "" }

// A step that's on paper is read as a fact, so it's named for just what differs. `steps` is the
// whole bridge.
pub fn step_name(mix_up: MixUp, inquiry: Inquiry, steps: [MixUp]) -> Name {
  claim if confirmation.is_shown(inquiry, steps, mix_up) {
    gives_no_cause(result.title, mix_up, inquiry, steps)
  }

  claim result.guess == "" or result.guess.starts_with("possibly ")

  plain = title(MixUp { ..mix_up, cause: :on_paper }, inquiry, steps)

  // It isn't the whole parcel if another step takes a lot away from that purity.
  if mix_up.cause == :one_purity and steps.count(step => step.line() is :purity(_)) > 1 {
    return Name { title: plain }
  }

  if is_cause_printed(mix_up, inquiry) or not confirmation.is_shown(inquiry, steps, mix_up) {
    return Name { title: title(mix_up, inquiry, steps) }
  }

  cause = guessed_cause(mix_up, inquiry.ours.terms) else return Name { title: plain }
  Name { title: plain, guess: "possibly {cause}" }
}

// Their paperwork may have the same weight in another unit, which says nothing of a mistaken one.
fn is_cause_printed(mix_up: MixUp, inquiry: Inquiry) -> Bool {
  match (mix_up.change, mix_up.cause) {
    (:weight(lot, weight), :wrong_unit) => inquiry.reading_of(:weight(lot))?.unit == weight.unit
    (:weights(all), :wrong_unit) => List
      .filled_by(all.size, lot => inquiry.reading_of(:weight(lot))?.unit == all[lot].unit)
      .all(is_same => is_same)
    (_, cause) => cause == :as_printed
  }
}

fn guessed_cause(mix_up: MixUp, terms: Terms) -> Text? {
  match (mix_up.change, mix_up.cause) {
    (_, :transposed) => "with its digits transposed"
    (_, :decimal_point) => "with its decimal point moved"
    (_, :lost_fils) => "with its {small_change(terms)} left off"
    (_, :day_before) => "the day before's"
    (_, :day_after) => "the day after's"
    (:weight(_, weight), :wrong_unit) => "taken as {weight.unit.plural}"
    (:weights(all), :wrong_unit) => "taken as {all[0].unit.plural}"
    (_, :swapped) => "swapped"
    (_, :one_purity) => "one purity for the whole parcel"
    (:premium(_), :oddity) => "with premium and discount swapped"
    else => none
  }
}

// The text is what the step would be called had nobody guessed at its figure. It may also say that
// the figure was taken as printed, or name the unit that their paperwork has.
pub spec fn gives_no_cause(text: Str, mix_up: MixUp, inquiry: Inquiry, steps: [MixUp]) -> Bool {
  text == title(MixUp { change: mix_up.change, cause: :on_paper }, inquiry, steps)
    or (text == title(mix_up, inquiry, steps) and match (mix_up.change, mix_up.cause) {
      (:weight(lot, weight), :wrong_unit) => inquiry.reading_of(:weight(lot))?.unit == weight.unit
      (:weights(all), :wrong_unit) => every lot: LotAt {
        lot >= all.size or inquiry.reading_of(:weight(lot))?.unit == all[lot].unit
      }
      (_, cause) => cause == :as_printed
    })
}

fn title(mix_up: MixUp, inquiry: Inquiry, steps: [MixUp]) -> Text {
  (ours, line) = (inquiry.ours, mix_up.line())
  (name, lots) = (name_of(line, ours.lots.size), lots_of(mix_up.parts(inquiry)))
  match (mix_up.change, mix_up.cause) {
    (:left_out(lot), _) => "Lot {lot + 1} left out"
    (:slip(_), :transposed) => "Digits transposed in the total"
    (:slip(_), :lost_fils) => "The {small_change(ours.terms)} left off the total"
    (:slip(_), _) => "A total that isn't the sum of its lines"
    (_, :as_printed) => "{label_of(line, ours.lots.size)} taken as printed"
    (_, :transposed) => "Digits transposed in the {name}"
    (_, :decimal_point) => "Decimal point moved in the {name}"
    (_, :day_before) => "The day before's price"
    (_, :day_after) => "The day after's price"
    (_, :fitted_price) => "A price that we haven't seen"
    (:weight(_, weight), :wrong_unit) => "Weight taken as {weight.unit.plural}"
    (:weights(all), :wrong_unit) => "Weights of {lots} taken as {all[0].unit.plural}"
    (:purities(all), :swapped) => "Purities of {lot_numbers(all.map(it => it.lot))} swapped"
    (_, :one_purity) => "The whole parcel at one purity"
    (:basis(basis), _) => basis_title(ours.basis, basis)
    (:conversion(it), _) => conversion_title(ours.conversion, it, applied(ours, steps).converts())
    (:stated_ounces(_), _) => "A different number of ounces"
    (:premium(_), :oddity) => "Premium and discount swapped"
    (:charges(_), _) => "Different charges"
    _ if mix_up.parts(inquiry).size > 1 => "Different {plural_of(line)} in {lots}"
    _ if line.lot() is not none and ours.lots.size > 1 => "A different {name_of(line, 1)} in {lots}"
    else => "A different {name}"
  }
}

table small_change(terms: Terms) -> Str {
  :ounces_in_dollars                      => "cents"
  :ounces_in_dirhams or :grams_in_dirhams => "fils"
}

table basis_title(ours: Basis, theirs: Basis) -> Str {
  :gross | :pure         => "Pure weight priced, not gross"
  :gross | :pure_rounded => "Rounded pure weight priced, not gross"
  _      | :pure         => "Pure weight to more places"
  _      | :pure_rounded => "Pure weight rounded"
  _      | :gross        => "Gross weight priced as pure"
  _      | :purity_twice => "Purity applied twice"
}

// The size of an ounce is named only if it differs, and a weight `is_converted` with it. Otherwise
// all that differs is the rounding.
fn conversion_title(ours: Conversion, theirs: Conversion, is_converted: Bool) -> Str {
  if not is_converted or theirs.grams == ours.grams {
    return if theirs.places < ours.places { "Ounces rounded" } else { "Ounces to more places" }
  }

  match (ours, theirs) {
    (_, :ordinary_ounce) => "Ordinary ounces, not troy"
    (:exact, _) => "A shortened troy ounce"
    (:three_places | :two_places, _) | (_, :three_places | :two_places) =>
      "Ounces converted differently"
    else => "A different size of ounce"
  }
}
