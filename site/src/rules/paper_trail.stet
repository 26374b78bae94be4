// The differences that their paperwork itself shows, however many, and with no guess among them
// but for lost fils. This is what's left to go on when no combination of mix-ups is borne out.
import ./catalog
import ./confirmation { explains, is_confirmed }
import ./mix_ups { MixUp, applied, changed, is_a_difference, step_to }
import ./paperwork { Inquiry, Line, Reading }
import ./rivalry { is_singled_out }
import ./search
import ./worksheet { Worksheet }

pub fn differences(inquiry: Inquiry) -> List<MixUp> {
  claim result.is_empty() or every reading in inquiry.readings {
    not inquiry.contradicts(applied(inquiry.ours, result), reading)
      or (inquiry.is_rounded_off(reading) and applied(inquiry.ours, result).slip == 0)
  }

  claim are_differences(inquiry, result)

  known = catalog.mix_ups_for(inquiry)
  plain = follow(inquiry, known, none)
  if explains(inquiry, applied(inquiry.ours, plain)) { return plain }

  // An office often prices a figure just as it printed it, without the places that it rounded away.
  // The lowest line is tried first, since it makes the rounding of those above it beside the point.
  var trails: List<List<MixUp>> = [plain]
  for line in reverse inquiry.lines() {
    invariant every trail in trails { are_differences(inquiry, trail) }

    if inquiry.reading_of(line) is none { continue }
    rounded = follow(inquiry, known, line)
    if explains(inquiry, applied(inquiry.ours, rounded)) { return rounded }
    trails.push(rounded)
  }

  if with_their_ounce(inquiry, known) is some(converted) { return converted }

  // Lost fils are a guess, so they count among the three.
  for trail in trails.filter(it => it.size < search.most_mix_ups) {
    cut = trail + [catalog.lost_fils(inquiry, applied(inquiry.ours, trail)) else continue]
    if explains(inquiry, applied(inquiry.ours, cut)) { return cut }
  }

  if inquiry.agrees_but_for_remainder(applied(inquiry.ours, plain)) { plain } else { [] }
}

spec fn are_differences(inquiry: Inquiry, steps: [MixUp]) -> Bool {
  every step in steps { is_a_difference(inquiry, step.change) }
}

// Their weights in troy ounces may only seem to differ, because they convert in another way. This
// follows their lines with each conversion in turn, and returns the first trail that's confirmed.
fn with_their_ounce(inquiry: Inquiry, known: [MixUp]) -> List<MixUp>? {
  proved require are_differences(inquiry, known)
  claim if result is some(steps) {
    are_differences(inquiry, steps) and inquiry.agrees_throughout(applied(inquiry.ours, steps))
  }

  if inquiry.readings.all(reading => reading.unit != :troy_ounce) { return none }
  for ounce in known {
    :conversion(conversion) = ounce.change else continue
    var converting = copy inquiry
    converting.ours.conversion = conversion
    steps = ([ounce] + follow(converting, known, none)).sorted_by(step => step.line().position())
    if is_confirmed(inquiry, steps) { return steps }
  }

  none
}

// Goes down their lines, and makes each change that one calls for. `rounded_line` is taken just as
// it's printed, even if it agrees already.
fn follow(inquiry: Inquiry, all_known: [MixUp], rounded_line: Line?) -> List<MixUp> {
  proved require are_differences(inquiry, all_known)
  claim are_differences(inquiry, result)

  known = all_known.filter(mix_up => mix_up.change is not :weights(_) | :purities(_))
  var shown = List<MixUp>()
  for line in inquiry.lines() {
    invariant are_differences(inquiry, shown)

    reading = inquiry.reading_of(line) else continue
    if basis_behind(inquiry, known, applied(inquiry.ours, shown), reading) is some(mix_up) {
      shown.push(mix_up)
    }

    if called_for(inquiry, known, applied(inquiry.ours, shown), reading) is some(mix_up) {
      shown.push(mix_up)
    }

    if rounded_line == line and not inquiry.prints_exactly(applied(inquiry.ours, shown), reading) {
      change = step_to(reading, inquiry) else continue
      shown.push(MixUp { change, cause: :as_printed })
    }
  }

  gathered(inquiry, all_known, shown)
}

// A mix-up in several lots is one step, so it takes the place of its figures if they're all there.
// The widest goes first.
fn gathered(inquiry: Inquiry, known: [MixUp], take steps: List<MixUp>) -> List<MixUp> {
  claim every step in result { (old steps).has(step) or known.has(step) }

  for wide in known.sorted_by(mix_up => -mix_up.parts(inquiry).size) {
    parts = wide.parts(inquiry).map(part => part.change)
    found = steps.filter(step => parts.has(step.change) and step.cause != :as_printed)
    if parts.size < 2 or found.size < parts.size { continue }
    steps = steps.map(step => if step == found[0] { wide } else { step })
    steps.retain(step => not found.has(step))
  }

  steps
}

// The mix-up that a reading calls for in `sheet`. That's a well-known one if the reading singles it
// out, and otherwise just the figure that's printed.
fn called_for(inquiry: Inquiry, known: [MixUp], sheet: Worksheet, reading: Reading) -> MixUp? {
  claim if result is some(found) { is_singled_out(inquiry, sheet, found.change, reading) }
  claim if result is some(found) { known.has(found) or is_a_difference(inquiry, found.change) }

  if not inquiry.contradicts(sheet, reading) { return none }
  printed = MixUp { change: try step_to(reading, inquiry), cause: :on_paper }
  options = known.filter(mix_up => mix_up.line() == reading.line) + [printed]
  options.first_where(mix_up => is_singled_out(inquiry, sheet, mix_up.change, reading))
}

// The mix-up in the weight priced that the ounces single out, if their paperwork skips that line.
// The ounces may call for another conversion as well.
fn basis_behind(inquiry: Inquiry, known: [MixUp], sheet: Worksheet, reading: Reading) -> MixUp? {
  if reading.line != :ounces or not inquiry.skips_priced_weight() { return none }
  known.filter(mix_up => mix_up.line() == :priced_weight).first_where(basis => {
    next = called_for(inquiry, known, changed(sheet, basis.change), reading)
    before = next.map(mix_up => changed(sheet, mix_up.change)) else sheet
    is_singled_out(inquiry, before, basis.change, reading)
  })
}
