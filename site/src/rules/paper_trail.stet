// The differences that their paperwork itself shows, however many, and with no guess among them.
// This is what's left to go on when no combination of mix-ups matches.
import ./catalog
import ./mix_ups { MixUp, applied, change_to, changed }
import ./paperwork { Inquiry, Line, Reading }

pub fn differences(inquiry: Inquiry) -> List<MixUp> {
  claim result.is_empty() or inquiry.allows(applied(inquiry.ours, result))

  var shown = List<MixUp>()
  for line in Line.all {
    reading = inquiry.reading_of(line) else continue
    mix_up = called_for(inquiry, shown, reading) else continue
    shown.push(mix_up)
  }

  if inquiry.allows(applied(inquiry.ours, shown)) { shown } else { [] }
}

// The mix-up that a reading calls for after `earlier`, which is a well-known one if any fits.
fn called_for(inquiry: Inquiry, earlier: [MixUp], reading: Reading) -> MixUp? {
  sheet = applied(inquiry.ours, earlier)
  if not inquiry.contradicts(sheet, reading) { return none }
  on_line = catalog.mix_ups_for(inquiry).filter(mix_up => mix_up.line() == reading.line)
  on_line.first_where(mix_up => not inquiry.contradicts(changed(sheet, mix_up.change), reading))
    else MixUp { change: try change_to(reading, inquiry.their_total), cause: :on_paper }
}
