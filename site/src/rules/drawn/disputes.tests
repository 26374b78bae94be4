// A drawn parcel with its supplier's books and invoice, and the checks that an interview about it
// has to pass. They go by what the supplier really did, and not by the rules.
import random { Rng }
import ../confirmation { is_shown }
import ../figures { Figure }
import ../findings { Findings }
import ../mix_ups { MixUp, applied }
import ../paper_trail
import ../paperwork { Inquiry, Line, Reading }
import ../parcels { Turn, Turns, outcome }
import ../ranking { Explanation }
import ../weights { Unit }
import ../worksheet { Sum }
import ./books { Books, Entry, one_of }

// `total` is as it's written, and `lines` are those of their invoice.
pub data Dispute { ours: Books, theirs: Books, total: Sum, lines: List<Reading>, day_before: Int }

pub fn lines_of(parcel: Books) -> List<Line> {
  paperwork.all_lines.filter(line => (line.lot() else 0) < parcel.lots.size)
}

pub fn Dispute.opened(self) -> Inquiry {
  Inquiry {
    ours: @ours.worksheet() else panic("a drawn parcel has one of the Conversions"),
    their_total: @total,
    price_day_before: Figure.units(@day_before * 10_000_000),
  }
}

pub fn Dispute.interview(self) -> Turns { parcels.interview(@opened(), @lines) }

// The same supplier, who prints some of their weights in another unit, which is mostly troy ounces.
pub fn Dispute.reprinted(self, edit rng: Rng, is_gross_too: Bool) -> Dispute {
  unit = if rng.chance(0.7) { Unit.troy_ounce } else { one_of(edit rng, Unit.all) }
  (places, is_own) = (rng.between(3, 5), rng.chance(0.8))
  lines = @lines.map(reading => {
    if reading.line is :weight(_) and not is_gross_too { return reading }
    @theirs.reprinted(reading, unit, places, is_own)
  })

  Dispute { ..self, lines }
}

// What really happened

// Whether the supplier really did what a mix-up says.
pub fn Dispute.is_true(self, mix_up: MixUp) -> Bool {
  sheet = Books { ..@theirs, ounce: books.troy_ounce, ounce_places: none }.worksheet()
    else panic("that's the exact Conversion")
  has_stand_ins = @lines.any(it => it.line == :ounces)
    and @theirs.lines(2)
      .all(it => it.line.lot() is none or @lines.any(read => read.line == it.line))
  line = if mix_up.change is :basis(_) and has_stand_ins { Line.ounces } else { mix_up.line() }
  printed = @lines.first_where(it => it.line.heading() == line.heading()) else return false
  match mix_up.change {
    :weight(at, weight) => weight.mass().in_unit(:gram)
        == sheet.lots[at].weight.mass().in_unit(:gram)
      and weight.mass().in_unit(:gram) != @opened().ours.lots[at].weight.mass().in_unit(:gram)
    :weights(all) => all == sheet.lots.map(lot => lot.weight)
    :left_out(at) => not @theirs.lots[at].is_listed
    :purity(at, purity) => purity == sheet.lots[at].purity
    :purities(all) =>
      all.all(it => it.purity == sheet.lots[it.lot].purity or not @theirs.lots[it.lot].is_listed)
    :basis(:pure) if (@ours.basis, sheet.basis) == (:pure_rounded, :pure_rounded) =>
      @theirs.last_place() < @ours.last_place()
    :basis(basis) => basis == sheet.basis or (basis, sheet.basis) == (:pure, :pure_rounded)
    :stated_weight(weight) => (weight.amount, weight.unit) == (printed.written.figure, printed.unit)
    :conversion(:three_places | :two_places) => @theirs.ounce_places is not none
    :conversion(conversion) => books.ounce_of(conversion).0 == @theirs.ounce
    :stated_ounces(ounces) => ounces == printed.written.figure
    :price(price) => price == sheet.price
    :premium(premium) => premium == sheet.premium
    :rate(rate) => rate == sheet.rate
    :charges(charges) => charges == sheet.charges
    :vat(vat) => vat == sheet.vat
    :slip(slip) => slip == @total - @theirs.total()
  }
}

// The steps that were ever on paper, though the supplier never took them.
pub fn Dispute.false_facts(self, turns: [Turn]) -> List<MixUp> {
  var facts = List<MixUp>()
  for Turn { inquiry, findings } in turns {
    for found in findings.standing + [findings.leading] {
      facts += found.mix_ups.filter(mix_up => is_shown(inquiry, found.mix_ups, mix_up))
    }
  }

  facts.filter(mix_up => not @is_true(mix_up))
}

pub fn Dispute.expect_no_guess_as_fact(self, turns: [Turn]) { expect @false_facts(turns) == [] }

pub fn expect_no_method_shown(inquiry: Inquiry) {
  findings = Findings(inquiry)
  for found in findings.standing + [findings.leading] {
    methods = found.mix_ups.filter(mix_up => mix_up.line().is_worked_out())
    expect methods.filter(mix_up => is_shown(inquiry, found.mix_ups, mix_up)) == []
  }
}

// How the interview ends

// Whether their total can be worked out from what they printed, and the way that we work. It can't
// if they convert or round in another way than ours, and price places that they don't print.
pub fn Dispute.shows_its_working(self) -> Bool {
  if @ours.terms == :grams_in_dirhams {
    @ours.basis == @theirs.basis or @theirs.basis == :pure_rounded
  } else {
    @is_same_method() or @theirs.ounce_places is not none
  }
}

fn Dispute.is_same_method(self) -> Bool {
  (@ours.ounce, @ours.ounce_places, @ours.basis)
    == (@theirs.ounce, @theirs.ounce_places, @theirs.basis)
}

pub fn Dispute.expect_an_end(self, turns: Turns) {
  findings = outcome(turns).findings
  if not @shows_its_working() { return }

  // A sum with no fils may be another method's with the fils left off.
  is_doubtful = @theirs.total() % 1 == 0 and not @is_same_method() and findings.verdict == :possible
  expect findings.verdict is :agreed | :confirmed or is_doubtful
}

// What is listed

// Our books with each choice of the supplier's differences made in them.
fn Dispute.parts(self) -> List<Books> {
  theirs = @theirs
  var parts = Set.of([@ours])
  for line in lines_of(theirs) {
    for part in copy parts {
      parts.add(match line {
        :weight(at) => {
          var more = Books { ..part, unit: theirs.unit }
          more.lots[at] = Entry { ..theirs.lots[at], purity: part.lots[at].purity }
          more
        }
        :purity(at) => {
          var more = copy part
          more.lots[at].purity = theirs.lots[at].purity
          more
        }
        :priced_weight => Books { ..part, basis: theirs.basis }
        :ounces => Books { ..part, ounce: theirs.ounce, ounce_places: theirs.ounce_places }
        :price => Books { ..part, price: theirs.price }
        :premium => Books { ..part, premium: theirs.premium }
        :rate => Books { ..part, rate: theirs.rate }
        :charges => Books { ..part, charges: theirs.charges }
        :vat => Books { ..part, vat: theirs.vat }
        :sum => part
      })
    }
  }

  var all = List<Books>()
  for part in parts { all.push(part) }
  all
}

// Of the explanations that would print the same invoice, only the likeliest is listed.
pub fn Dispute.expect_it_found(self, readings: List<Reading> = []) {
  inquiry = Inquiry { ..@opened(), readings }
  standing = Findings(inquiry).standing
  expect standing.all(found => found.mix_ups.size <= 3)
  @expect_it_among(inquiry, standing)
}

pub fn Dispute.expect_it_among(self, inquiry: Inquiry, standing: [Explanation]) {
  expect @parts().reversed().any(part => {
    printed = Inquiry { ..inquiry, readings: part.lines(6).filter(it => it.line != :sum) }
    standing.any(found => printed.agrees_throughout(applied(inquiry.ours, found.mix_ups)))
  })
}

// The lots' lines whose figures a step changes.
fn lot_lines_of(mix_up: MixUp, inquiry: Inquiry) -> List<Line> {
  (ours, made) = (inquiry.ours.lots, applied(inquiry.ours, [mix_up]).lots)
  paperwork.all_lines.filter(line => match line {
    :weight(at) => ours.get(at)?.weight != made.get(at)?.weight
    :purity(at) => ours.get(at)?.purity != made.get(at)?.purity
    else => false
  })
}

pub fn expect_an_orderly_list(inquiry: Inquiry, findings: Findings) {
  for found in findings.standing + [findings.leading] {
    expect found.mix_ups.size <= 3 or found.mix_ups == paper_trail.differences(inquiry)
    steps = found.mix_ups.map(mix_up => lot_lines_of(mix_up, inquiry))
    expect Set.of(steps.flatten()).size == steps.flatten().size
    expect steps.map(lines => (lines.first() else Line.sum).position()).is_sorted()
  }

  // A method that's only possible may be listed after the confirmed figure that it would print.
  papers = findings.standing.map(found => {
    sheet = applied(inquiry.ours, found.mix_ups)
    (found.is_confirmed, inquiry.lines().map(line => inquiry.figure_on(sheet, line, :gram)))
  })

  expect Set.of(papers).size == papers.size
}
