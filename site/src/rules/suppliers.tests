// Interviews with drawn parcels and suppliers. The suppliers' totals and answers come from the
// model in books.tests, and their mix-ups from README.md's table, and neither from the rules.
import random { Rng }
import ./bridge { Bridge }
import ./books { Books, Entry, one_of }
import ./confirmation { is_shown }
import ./figures { Figure, Money, Written }
import ./findings { Findings }
import ./mix_ups { MixUp, applied }
import ./paper_trail
import ./paperwork { Inquiry, Line, Reading }
import ./parcels { Turn, Turns, outcome }
import ./search { Explanation }
import ./worksheet { Basis, Conversion, Sum, Unit, Worksheet }

// `total` is as it's written, and `lines` are those of their invoice.
data Dispute { ours: Books, theirs: Books, total: Sum, lines: List<Reading>, day_before: Int }

// Swaps two neighbouring digits of a whole number, keeping its last `fixed` digits.
fn transposed(edit rng: Rng, number: Int, fixed: Int = 0) -> Int {
  swapped_at(number, 10.pow(rng.between(fixed, max("{number}".size - 2, fixed))))
}

fn swapped_at(number: Int, place: Int) -> Int {
  (low, high) = (number / place % 10, number / place / 10 % 10)
  number + (low - high) * place * 9
}

// Makes one of the mix-ups that the search is meant to try on a line.
fn mix_up_on(edit rng: Rng, edit it: Books, line: Line, day_before: Int) {
  match line {
    :weight(at) => match rng.below(3) {
      0 => it.unit = one_of(edit rng, Unit.all)
      1 => it.lots[at].weight =
        transposed(edit rng, it.lots[at].weight, fixed: 3 - books.weight_places(it.unit))
      else => it.lots[at].weight *= 10
    }
    :purity(at) => {
      swapped = transposed(edit rng, it.lots[at].purity)
      purity = one_of(edit rng, [9999, 9990, 9950, 9167, 9160, 8750, 7500, swapped])
      if purity > 1000 { it.lots[at].purity = purity }
    }
    :priced_weight => it.basis = one_of(edit rng, Basis.all)
    :ounces => (it.ounce, it.ounce_places) = books.ounce_of(one_of(edit rng, Conversion.all))
    :price => {
      swapped = transposed(edit rng, it.price)
      it.price = one_of(edit rng, [day_before, swapped, it.price * 10])
    }
    :premium => it.premium = one_of(edit rng, [0, -it.premium])
    :rate => it.rate = one_of(edit rng, [36_725, 36_700, 36_730, 36_740, 36_750, 36_800])
    :charges => it.charges = 0
    :vat => it.vat = 5 - it.vat
    :sum => {}
  }
}

// Makes one of the mix-ups that take several lots.
fn mix_up_lots(edit rng: Rng, edit it: Books, ours: Books) {
  [a, b] = rng.sample(List.filled_by(ours.lots.size, at => at), 2) else panic("there are several")
  match rng.below(3) {
    0 => it.lots[a].is_listed = false
    1 => (it.lots[a].purity, it.lots[b].purity) = (ours.lots[b].purity, ours.lots[a].purity)
    else => for edit lot in it.lots { lot.purity = ours.lots[a].purity }
  }
}

fn lines_of(parcel: Books) -> List<Line> {
  paperwork.all_lines.filter(line => (line.lot() else 0) < parcel.lots.size)
}

// Puts a figure on a line that nobody would have guessed.
fn surprise_on(edit rng: Rng, edit it: Books, line: Line) {
  match line {
    :weight(at) => it.lots[at].weight += 10 * rng.between(1, 300)
    :purity(at) => it.lots[at].purity -= rng.between(1, 40)
    :price => it.price += rng.between(-2000, 2000)
    :premium => it.premium += rng.between(1, 300)
    :rate => it.rate += rng.between(1, 30)
    :charges => it.charges += one_of(edit rng, [7, 100, 10_000])
    else => {}
  }
}

fn with_invoice(
  edit rng: Rng,
  ours: Books,
  theirs: Books,
  day_before: Int,
  is_miscopied: Bool,
) -> Dispute? {
  sum: Money = try Sum.of(theirs.total())
  total = if is_miscopied { Money.units(transposed(edit rng, sum.units)) } else { sum }

  // A total that loses its first digit can't be found by swapping two of those that are left.
  is_as_long = "{total.units}".size == "{sum.units}".size
  lines = theirs.lines(rng.between(2, 5))
  Dispute {
    ours,
    theirs,
    total: try Sum.of(if is_as_long { total } else { sum }),
    lines,
    day_before,
  }
}

// A supplier who makes up to `most` ordinary mix-ups. It's none if that takes the total past what
// the page accepts.
fn ordinary(seed: u64, most: Int = 3) -> Dispute? {
  var rng = random.new(seed)
  ours = books.drawn(edit rng)
  day_before = ours.price + rng.between(-3000, 3000)
  lines = rng.sample(parcels.one_lot_lines, rng.between(1, most))
  var theirs = copy ours
  for line in lines { mix_up_on(edit rng, edit theirs, line, day_before) }
  with_invoice(edit rng, ours, theirs, day_before, lines.has(:sum))
}

// The lots' lines on which two sets of books differ.
fn lots_apart(one: Books, other: Books) -> List<Line> {
  lines_of(one).filter(line => match line {
    :weight(at) => one.unit != other.unit
      or one.lots[at].weight != other.lots[at].weight
      or one.lots[at].is_listed != other.lots[at].is_listed
    :purity(at) => one.lots[at].purity != other.lots[at].purity
    else => false
  })
}

// A supplier who makes up to three ordinary mix-ups in a parcel of several lots, and no two in one
// figure.
fn ordinary_in_lots(seed: u64, lot_count: Int) -> Dispute? {
  var rng = random.new(seed)
  ours = books.drawn_lots(edit rng, lot_count)
  day_before = ours.price + rng.between(-3000, 3000)
  var theirs = copy ours
  for line in rng.sample(lines_of(ours), rng.between(1, 3)) {
    // The same draws make the mix-up by itself, which shows the figures that it changes.
    var next = copy theirs, alone = copy ours, same_draws = copy rng
    make_any(edit rng, edit next, ours, line, day_before)
    make_any(edit same_draws, edit alone, ours, line, day_before)
    changes = lots_apart(ours, alone) + lots_apart(theirs, next)
    if not changes.any(it => lots_apart(ours, theirs).has(it)) { theirs = next }
  }

  with_invoice(edit rng, ours, theirs, day_before, false)
}

fn make_any(edit rng: Rng, edit it: Books, ours: Books, line: Line, day_before: Int) {
  if rng.chance(0.35) {
    mix_up_lots(edit rng, edit it, ours)
  } else {
    mix_up_on(edit rng, edit it, line, day_before)
  }
}

// A supplier with their own ways of rounding, and any number of other differences.
fn unruly(seed: u64, lot_count: Int = 1) -> Dispute? {
  var rng = random.new(seed)
  ours = books.drawn_lots(edit rng, lot_count)
  day_before = ours.price + rng.between(-3000, 3000)
  var theirs = copy ours
  if lot_count > 1 { mix_up_lots(edit rng, edit theirs, ours) }
  for line in lines_of(ours) {
    if rng.chance(if line.is_worked_out() { 0.4 } else { 0.1 }) {
      mix_up_on(edit rng, edit theirs, line, day_before)
    } else if rng.chance(0.2) {
      surprise_on(edit rng, edit theirs, line)
    }
  }

  if rng.chance(0.3) { theirs.basis = :pure_rounded }
  if rng.chance(0.5) { theirs.ounce_places = one_of(edit rng, [2, 3, 3]) }
  is_miscopied = rng.chance(0.1)
  with_invoice(edit rng, ours, theirs, day_before, is_miscopied)
}

fn Dispute.opened(self) -> Inquiry {
  Inquiry {
    ours: @ours.worksheet() else panic("a drawn parcel has one of the Conversions"),
    their_total: @total,
    price_day_before: Figure.units(@day_before * 10_000_000),
  }
}

fn Dispute.interview(self) -> Turns { parcels.interview(@opened(), @lines) }

// Whether the supplier really did what a mix-up says.
fn Dispute.is_true(self, mix_up: MixUp) -> Bool {
  sheet = Books { ..@theirs, ounce: books.troy_ounce, ounce_places: none }.worksheet()
    else panic("that's the exact Conversion")
  has_stand_ins = @lines.any(it => it.line == :ounces)
    and @theirs.lines(2)
      .all(it => it.line.lot() is none or @lines.any(read => read.line == it.line))
  line = if mix_up.change is :basis(_) and has_stand_ins { Line.ounces } else { mix_up.line() }
  printed = @lines.first_where(it => it.line.heading() == line.heading()) else return false
  match mix_up.change {
    :weight(at, weight) => weight.in_unit(:gram) == sheet.lots[at].weight.in_unit(:gram)
      and weight.in_unit(:gram) != @opened().ours.lots[at].weight.in_unit(:gram)
    :weights(all) => all == sheet.lots.map(lot => lot.weight)
    :left_out(at) => not @theirs.lots[at].is_listed
    :purity(at, purity) => purity == sheet.lots[at].purity
    :purities(all) =>
      all.all(it => it.purity == sheet.lots[it.lot].purity or not @theirs.lots[it.lot].is_listed)
    :basis(:pure) if (@ours.basis, sheet.basis) == (:pure_rounded, :pure_rounded) =>
      @theirs.last_place() < @ours.last_place()
    :basis(basis) => basis == sheet.basis or (basis, sheet.basis) == (:pure, :pure_rounded)
    :stated_weight(weight) => (weight.amount, weight.unit) == (printed.written.figure, printed.unit)
    :conversion(:three_places | :two_places) => @theirs.ounce_places is not none
    :conversion(conversion) => books.ounce_of(conversion).0 == @theirs.ounce
    :stated_ounces(ounces) => ounces == printed.written.figure
    :price(price) => price == sheet.price
    :premium(premium) => premium == sheet.premium
    :rate(rate) => rate == sheet.rate
    :charges(charges) => charges == sheet.charges
    :vat(vat) => vat == sheet.vat
    :slip(slip) => slip == @total - @theirs.total()
  }
}

// The steps that were ever on paper, though the supplier never took them.
fn Dispute.false_facts(self, turns: [Turn]) -> List<MixUp> {
  var facts = List<MixUp>()
  for Turn { inquiry, findings } in turns {
    for found in findings.standing + [findings.leading] {
      facts += found.mix_ups.filter(mix_up => is_shown(inquiry, found.mix_ups, mix_up))
    }
  }

  facts.filter(mix_up => not @is_true(mix_up))
}

fn Dispute.expect_no_guess_as_fact(self, turns: [Turn]) { expect @false_facts(turns) == [] }

// Whether their total can be worked out from what they printed, and the way that we work. It can't
// if they convert or round in another way than ours, and price places that they don't print.
fn Dispute.shows_its_working(self) -> Bool {
  if @ours.terms == :grams_in_dirhams {
    @ours.basis == @theirs.basis or @theirs.basis == :pure_rounded
  } else {
    @is_same_method() or @theirs.ounce_places is not none
  }
}

fn Dispute.is_same_method(self) -> Bool {
  (@ours.ounce, @ours.ounce_places, @ours.basis)
    == (@theirs.ounce, @theirs.ounce_places, @theirs.basis)
}

fn Dispute.expect_an_end(self, turns: Turns) {
  findings = outcome(turns).findings
  if not @shows_its_working() { return }

  // A sum with no fils may be another method's with the fils left off.
  is_doubtful = @theirs.total() % 1 == 0 and not @is_same_method() and findings.verdict == :possible
  expect findings.verdict is :agreed | :confirmed or is_doubtful
}

// Our books with each choice of the supplier's differences made in them.
fn Dispute.parts(self) -> List<Books> {
  theirs = @theirs
  var parts = Set.of([@ours])
  for line in lines_of(theirs) {
    for part in copy parts {
      parts.add(match line {
        :weight(at) => {
          var more = Books { ..part, unit: theirs.unit }
          more.lots[at] = Entry { ..theirs.lots[at], purity: part.lots[at].purity }
          more
        }
        :purity(at) => {
          var more = copy part
          more.lots[at].purity = theirs.lots[at].purity
          more
        }
        :priced_weight => Books { ..part, basis: theirs.basis }
        :ounces => Books { ..part, ounce: theirs.ounce, ounce_places: theirs.ounce_places }
        :price => Books { ..part, price: theirs.price }
        :premium => Books { ..part, premium: theirs.premium }
        :rate => Books { ..part, rate: theirs.rate }
        :charges => Books { ..part, charges: theirs.charges }
        :vat => Books { ..part, vat: theirs.vat }
        :sum => part
      })
    }
  }

  var all = List<Books>()
  for part in parts { all.push(part) }
  all
}

// Of the explanations that would print the same invoice, only the likeliest is listed.
fn Dispute.expect_it_found(self, readings: List<Reading> = []) {
  inquiry = Inquiry { ..@opened(), readings }
  standing = Findings(inquiry).standing
  expect standing.all(found => found.mix_ups.size <= 3)
  @expect_it_among(inquiry, standing)
}

fn Dispute.expect_it_among(self, inquiry: Inquiry, standing: [Explanation]) {
  expect @parts().reversed().any(part => {
    printed = Inquiry { ..inquiry, readings: part.lines(6).filter(it => it.line != :sum) }
    standing.any(found => printed.allows(applied(inquiry.ours, found.mix_ups)))
  })
}

test "up to three mix-ups are found from the total alone, unless fewer will do" (seed: u64) {
  set_time_limit(300s)
  (ordinary(seed) else return).expect_it_found()
}

test "no true figure drops what really happened, even if their total is rounded off" (seed: u64) {
  set_time_limit(300s)
  var dispute = ordinary(seed) else return
  if dispute.total == dispute.theirs.total() {
    dispute.total = Sum.of(dispute.total.round(0, :half_up) else return) else return
  }

  for reading in dispute.lines { dispute.expect_it_found(readings: [reading]) }
}

test "a total that has lost its fils is explained, beside up to two other mix-ups" (
  seed: u64,
  has_sum: Bool,
) {
  set_time_limit(300s)
  var dispute = ordinary(seed, most: 2) else return
  dispute.total = Money.units(dispute.theirs.total().units / 100 * 100)
  if not has_sum { dispute.lines.retain(it => it.line != :sum) }
  turns = dispute.interview()
  dispute.expect_no_guess_as_fact(turns)
  for turn in turns { dispute.expect_it_found(readings: turn.inquiry.readings) }
  if has_sum { dispute.expect_an_end(turns) }
}

// At a tenth of an ounce, their purity is rounded away, and the pure weight prints as the gross.
test "mix-ups are found by a likelier one that prints the same as a part of them" {
  (ordinary(407_430_055_050_451_400) else panic("that's a small total")).expect_it_found()
}

test "up to three mix-ups are never left unexplained, or put down to a guess" (seed: u64) {
  set_time_limit(300s)
  dispute = ordinary(seed) else return
  turns = dispute.interview()
  expect turns.all(turn => turn.findings.verdict != :unexplained)
  dispute.expect_no_guess_as_fact(turns)
  dispute.expect_an_end(turns)
}

test "whatever a supplier does, a step that's on paper is one that they took" (seed: u64) {
  set_time_limit(300s)
  dispute = unruly(seed) else return
  turns = dispute.interview()
  dispute.expect_no_guess_as_fact(turns)
  dispute.expect_an_end(turns)
}

// The sum is left in, since the clerk can always add up the lines herself.
test "an invoice with lines left off it has no guess put as a fact" (seed: u64, gaps: List<Line>) {
  set_time_limit(300s)
  var dispute = unruly(seed) else return
  left_off = gaps[..min(gaps.size, 4)]
  dispute.lines.retain(it => it.line == :sum or not left_off.has(it.line))
  dispute.expect_no_guess_as_fact(dispute.interview())
}

// A supplier who gets from the gross weight to the ounces in any way at all. Ways are most alike at
// 999.9, and at 911.5, where the ordinary ounce makes up for the purity.
fn by_another_way(seed: u64) -> Dispute? {
  var rng = random.new(seed)
  var ours = books.drawn(edit rng)
  ours.lots[0].purity = one_of(edit rng, [9999, 9115, ours.lots[0].purity])
  var theirs = copy ours
  mix_up_on(edit rng, edit theirs, :priced_weight, ours.price)
  mix_up_on(edit rng, edit theirs, :ounces, ours.price)
  if rng.chance(0.3) { theirs.ounce_places = rng.between(2, 4) }
  with_invoice(edit rng, ours, theirs, ours.price, false)
}

test "an invoice with no weight priced is confirmed by its ounces, and only truly" (seed: u64) {
  set_time_limit(300s)
  for drawn in [ordinary(seed), unruly(seed), by_another_way(seed)] {
    var dispute = copy (drawn else continue)
    dispute.lines.retain(it => it.line != :priced_weight)
    turns = dispute.interview()
    dispute.expect_no_guess_as_fact(turns)
    if dispute.ours.terms != :grams_in_dirhams { dispute.expect_an_end(turns) }
  }
}

test "with no weight priced, no method is on paper while one of three lines is unread" (seed: u64) {
  set_time_limit(300s)
  dispute = by_another_way(seed) else return
  for unread in [Line.weight(0), :purity(0), :ounces] {
    missing: List<Line> = [:priced_weight, unread]
    readings = dispute.lines.filter(it => not missing.has(it.line))
    inquiry = Inquiry { ..dispute.opened(), readings, missing }
    expect_no_method_shown(inquiry)
  }
}

fn expect_no_method_shown(inquiry: Inquiry) {
  findings = Findings(inquiry)
  for found in findings.standing + [findings.leading] {
    methods = found.mix_ups.filter(mix_up => mix_up.line().is_worked_out())
    expect methods.filter(mix_up => is_shown(inquiry, found.mix_ups, mix_up)) == []
  }
}

// A supplier who works just as we do, and whose total still isn't ours. Every line has been read.
fn written_differently(edit rng: Rng) -> Inquiry? {
  both = books.drawn(edit rng)
  sum = both.total().units
  var ours = try both.worksheet(), lines = both.lines(rng.between(2, 5)), total = sum
  lines.retain(it => it.line != :sum)
  match rng.below(4) {
    0 => total = swapped_at(sum, 10.pow(rng.below(3)))
    1 => ours.price += Figure.units(rng.between(-49, 49) * 100_000)
    else => total = sum / 100 * 100
  }

  // If it's their lines that lost the fils, the sum is the same as the total.
  if total == sum / 100 * 100 and rng.chance(0.5) {
    lines.push(parcels.reads(:sum, "{total / 100}"))
  }

  missing: List<Line> = if lines.any(it => it.line == :sum) { [] } else { [:sum] }
  Inquiry { ours, their_total: try Sum.of(Money.units(total)), readings: lines, missing }
}

test "a supplier who works as we do isn't told that they round differently" (seed: u64) {
  set_time_limit(300s)
  var rng = random.new(seed)
  for _ in 0..10 {
    inquiry = written_differently(edit rng) else continue
    expect_no_method_shown(inquiry)
    readings = inquiry.readings.filter(it => it.line != :priced_weight)
    expect_no_method_shown(Inquiry {
      ..inquiry,
      readings,
      missing: inquiry.missing + [:priced_weight],
    })
  }
}

type SeveralLots = Int where 2 <= it <= 5

// The lots' lines whose figures a step changes.
fn lot_lines_of(mix_up: MixUp, inquiry: Inquiry) -> List<Line> {
  (ours, made) = (inquiry.ours.lots, applied(inquiry.ours, [mix_up]).lots)
  paperwork.all_lines.filter(line => match line {
    :weight(at) => ours.get(at)?.weight != made.get(at)?.weight
    :purity(at) => ours.get(at)?.purity != made.get(at)?.purity
    else => false
  })
}

fn expect_an_orderly_list(inquiry: Inquiry, findings: Findings) {
  for found in findings.standing + [findings.leading] {
    expect found.mix_ups.size <= 3 or found.mix_ups == paper_trail.differences(inquiry)
    steps = found.mix_ups.map(mix_up => lot_lines_of(mix_up, inquiry))
    expect Set.of(steps.flatten()).size == steps.flatten().size
    expect steps.map(lines => (lines.first() else Line.sum).position()).is_sorted()
  }

  // A method that's only possible may be listed after the confirmed figure that it would print.
  papers = findings.standing.map(found => {
    sheet = applied(inquiry.ours, found.mix_ups)
    (found.is_confirmed, inquiry.lines().map(line => inquiry.figure_on(sheet, line, :gram)))
  })

  expect Set.of(papers).size == papers.size
}

test "up to three mix-ups in several lots stand at every turn, once, until they're confirmed" (
  seed: u64,
  lot_count: SeveralLots,
) {
  set_time_limit(600s)
  dispute = ordinary_in_lots(seed, lot_count) else return
  turns = dispute.interview()
  for Turn { inquiry, findings } in turns {
    dispute.expect_it_among(inquiry, findings.standing)
    expect_an_orderly_list(inquiry, findings)
  }

  dispute.expect_no_guess_as_fact(turns)
  dispute.expect_an_end(turns)
}

test "whatever a supplier does with several lots, a step that's on paper is one that they took" (
  seed: u64,
  lot_count: SeveralLots,
  gaps: List<Line>,
) {
  set_time_limit(600s)
  var dispute = unruly(seed, lot_count: lot_count) else return
  left_off = gaps.first_items(gaps.size % 3)
  dispute.lines.retain(it => it.line == :sum or not left_off.has(it.line))
  turns = dispute.interview()
  for Turn { inquiry, findings } in turns { expect_an_orderly_list(inquiry, findings) }
  dispute.expect_no_guess_as_fact(turns)
  if left_off.is_empty() { dispute.expect_an_end(turns) }
}

test "the ounces truly show the weight priced when the first lot isn't listed" {
  var dispute = unruly(916_000_000_001, lot_count: 3) else panic("that's a small total")
  dispute.lines.retain(it => it.line != :priced_weight)
  dispute.expect_no_guess_as_fact(dispute.interview())
}

type FewLots = Int where 1 <= it <= 3

// One office weighs in grams and the other in kilograms, and either may round the pure weight.
fn grams_against_kilograms(seed: u64, lot_count: Int) -> Dispute? {
  var rng = random.new(seed)
  var ours = Books { ..books.drawn_lots(edit rng, lot_count), unit: :kilogram }
  for edit lot in ours.lots {
    lot.weight = one_of(edit rng, [1000, 4000, rng.between(50, 5000), rng.between(50, 5000)])
  }

  ours.basis = one_of(edit rng, [Basis.pure, :pure_rounded])
  var theirs = Books { ..ours, basis: one_of(edit rng, [Basis.pure, :pure_rounded, :pure_rounded]) }
  for line in lines_of(ours) {
    if rng.chance(0.15) { surprise_on(edit rng, edit theirs, line) }
  }

  if rng.chance(0.5) { ours = ours.in_grams() } else { theirs = theirs.in_grams() }
  with_invoice(edit rng, ours, theirs, ours.price, false)
}

fn in_the_other_unit(reading: Reading) -> Reading {
  Written { figure, places } = reading.written
  if reading.unit == :kilogram {
    Reading { ..reading, written: Written { figure: figure * 1000, places: 2 }, unit: :gram }
  } else {
    written = Written { figure: figure.div(1000, :down), places: places + 3 }
    Reading { ..reading, written, unit: :kilogram }
  }
}

fn amounts_by_line(inquiry: Inquiry) -> List<(Line, Money)> {
  Bridge(inquiry, Findings(inquiry).leading.mix_ups).steps.map(it => (it.mix_up.line(), it.amount))
}

test "grams against kilograms has only true steps, and the same ones in either unit" (
  seed: u64,
  lot_count: FewLots,
) {
  set_time_limit(600s)
  dispute = grams_against_kilograms(seed, lot_count) else return
  turns = dispute.interview()
  dispute.expect_no_guess_as_fact(turns)
  dispute.expect_an_end(turns)
  unpriced = Dispute { ..dispute, lines: dispute.lines.filter(it => it.line != :priced_weight) }
  unpriced.expect_no_guess_as_fact(unpriced.interview())

  read = Inquiry { ..dispute.opened(), readings: dispute.lines }
  readings = dispute.lines.map(it => if it.line is :weight(_) { in_the_other_unit(it) } else { it })
  expect amounts_by_line(Inquiry { ..read, readings }) == amounts_by_line(read)
}

// We round the pure weight, and the supplier weighs in a unit of their own, which is mostly troy
// ounces. Their lots are ours as their scales read them, or really differ.
fn on_other_scales(seed: u64, lot_count: Int) -> Dispute? {
  var rng = random.new(seed)
  ours = Books { ..books.drawn_lots(edit rng, lot_count), basis: :pure_rounded }
  unit = if rng.chance(0.6) { Unit.troy_ounce } else { one_of(edit rng, Unit.all) }
  var theirs = ours.reweighed(unit, rng.between(books.weight_places(unit), 3))
  for at in 0..lot_count {
    if rng.chance(0.5) { theirs.lots[at].weight += 10 * rng.between(1, 30) }
  }

  theirs.basis = one_of(edit rng, [Basis.pure, :pure_rounded, :pure_rounded])
  theirs.more_places = rng.below(3)
  theirs.ounce_places = one_of(edit rng, [ours.ounce_places, none, some(2), some(3)])

  // An office that weighs in troy ounces converts nothing, and its weight priced is its ounces.
  if unit == :troy_ounce {
    theirs.ounce = books.troy_ounce
    if theirs.basis == :pure_rounded {
      theirs.ounce_places = min(theirs.ounce_places else 9, 2 + theirs.more_places)
    }
  }

  with_invoice(edit rng, ours, theirs, ours.price, false)
}

test "a step in the gross weight rounds the pure weight in our kilograms, or else in grams" (
  seed: u64,
  lot_count: FewLots,
) {
  set_time_limit(300s)
  dispute = on_other_scales(seed, lot_count) else return
  (ours, theirs) = (dispute.ours, dispute.theirs)
  inquiry = Inquiry { ..dispute.opened(), readings: dispute.lines }
  for step in Findings(inquiry).leading.mix_ups.filter(it => dispute.is_true(it)) {
    :weight(at, _) = step.change else continue
    is_own = theirs.unit == ours.unit or theirs.lots[at].weight == ours.lots[at].weight
    unit = if is_own { theirs.unit } else if ours.unit == :kilogram { ours.unit } else { Unit.gram }
    lot = applied(inquiry.ours, [step]).lots[at]
    expect Worksheet { ..inquiry.ours, lots: [lot] }.priced_in(:gram) == theirs.pure_grams(at, unit)
  }
}

test "a supplier with other scales is told of no step that they didn't take" (
  seed: u64,
  lot_count: FewLots,
) {
  set_time_limit(600s)
  dispute = on_other_scales(seed, lot_count) else return
  turns = dispute.interview()
  dispute.expect_no_guess_as_fact(turns)

  Turn { inquiry, findings } = outcome(turns)
  if dispute.shows_its_working() { expect findings.verdict != :unexplained }

  // Their scales may be too rough to tell apart two gross weights that give their total, and the
  // rounding of several lots may cancel out.
  steps = findings.leading.mix_ups
  is_doubtful = steps.any(it => it.line() is :weight(_) and not is_shown(inquiry, steps, it))
  if lot_count == 1 and not is_doubtful { dispute.expect_an_end(turns) }
}

// Few suppliers' rounding looks like another method, so each run tries many, without the interview.
test "a whole invoice from other scales shows no step that they didn't take" (seed: u64) {
  set_time_limit(600s)
  for more in 0..10 {
    dispute = on_other_scales(seed +% u64(more), 1) else continue
    read = Inquiry { ..dispute.opened(), readings: dispute.lines }
    dispute.expect_no_guess_as_fact([Turn { inquiry: read, findings: Findings(read) }])
  }
}

// The same supplier, who prints some of their weights in another unit, which is mostly troy ounces.
fn Dispute.reprinted(self, edit rng: Rng, is_gross_too: Bool) -> Dispute {
  unit = if rng.chance(0.7) { Unit.troy_ounce } else { one_of(edit rng, Unit.all) }
  (places, is_own) = (rng.between(3, 5), rng.chance(0.8))
  lines = @lines.map(reading => {
    if reading.line is :weight(_) and not is_gross_too { return reading }
    @theirs.reprinted(reading, unit, places, is_own)
  })

  Dispute { ..self, lines }
}

// A supplier who converts to ounces in any way, and makes so many other mix-ups.
fn with_own_ounce(edit rng: Rng, lot_count: Int, more: Int) -> Dispute? {
  ours = books.drawn_lots(edit rng, lot_count)
  var theirs = copy ours
  others = lines_of(ours).filter(line => line is not :weight(_) | :ounces | :sum)
  for line in rng.sample(others, more) + [Line.ounces] {
    mix_up_on(edit rng, edit theirs, line, ours.price + 1234)
  }

  with_invoice(edit rng, ours, theirs, ours.price + 1234, false)
}

test "no true weight drops what really happened, in whichever unit it's printed" (
  seed: u64,
  lot_count: FewLots,
) {
  set_time_limit(600s)
  var rng = random.new(seed)
  more = rng.below(3)
  dispute = (with_own_ounce(edit rng, lot_count, more) else return).reprinted(edit rng, true)
  weights = dispute.lines.filter(it => it.line.is_weight())
  for readings in [weights[..1], weights[weights.size - 1..], dispute.lines[..]] {
    inquiry = Inquiry { ..dispute.opened(), readings }
    findings = Findings(inquiry)
    dispute.expect_it_among(inquiry, findings.standing)
    expect_an_orderly_list(inquiry, findings)
  }
}

test "a weight priced in another unit leads to no step that they didn't take" (
  seed: u64,
  lot_count: FewLots,
) {
  set_time_limit(600s)
  var rng = random.new(seed)
  more = rng.below(6)
  dispute = (with_own_ounce(edit rng, lot_count, more) else return).reprinted(edit rng, false)
  dispute.expect_no_guess_as_fact(dispute.interview())
}

// README.md's limits let such a weight be called different, so long as it's just what they print.
test "a gross weight that's converted and rounded brings no false step with it" (
  seed: u64,
  lot_count: FewLots,
  has_weight_priced: Bool,
) {
  set_time_limit(600s)
  var rng = random.new(seed)
  ours = Books { ..books.drawn_lots(edit rng, lot_count), basis: :pure_rounded }
  var theirs = copy ours
  mix_up_on(edit rng, edit theirs, :ounces, ours.price)
  var dispute =
    (with_invoice(edit rng, ours, theirs, ours.price, false) else return).reprinted(edit rng, true)
  if not has_weight_priced { dispute.lines.retain(it => it.line != :priced_weight) }
  read = Inquiry { ..dispute.opened(), readings: dispute.lines }
  for step in dispute.false_facts(dispute.interview()) {
    expect step.change is :weight(lot, weight)
      and read.reading_of(:weight(lot))?.mass() is some(printed)
      and printed.weighs(weight)
  }
}

test "rounding off a total that can't be explained neither adds a step nor loses one" (seed: u64) {
  set_time_limit(300s)
  dispute = unruly(seed) else return
  sum = dispute.theirs.total() + Money.units(25_000 + Int(seed % 100))
  their_total = Sum.of(sum.round(0, :half_up) else return) else return
  readings = dispute.lines.filter(it => it.line != :sum)
  unsummed = Inquiry { ..dispute.opened(), their_total, readings, missing: [:sum] }
  summed = Inquiry { ..unsummed, readings: readings + [parcels.reads(:sum, "{sum}")], missing: [] }
  expect Findings(summed).leading.mix_ups.all(it => it.line() != :sum)
  if Findings(unsummed).verdict == :unexplained {
    expect Findings(summed).leading.mix_ups == Findings(unsummed).leading.mix_ups
  }
}
