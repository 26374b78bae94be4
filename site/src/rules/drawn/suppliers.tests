// Drawn suppliers, each with the invoice that they'd send. Their totals and answers come from the
// model in books.tests, and their mix-ups from README.md's table, and neither from the rules.
import random { Rng }
import ../figures { Figure, Money }
import ../paperwork { Inquiry, Line }
import ../parcels
import ../weights { Unit }
import ../worksheet { Basis, Conversion, Sum }
import ./books { Books, one_of }
import ./disputes { Dispute, lines_of }

pub type FewLots = Int where 1 <= it <= 3

pub type SeveralLots = Int where 2 <= it <= 5

// The mix-ups

// Swaps two neighbouring digits of a whole number, keeping its last `fixed` digits.
fn transposed(edit rng: Rng, number: Int, fixed: Int = 0) -> Int {
  swapped_at(number, 10.pow(rng.between(fixed, max("{number}".size - 2, fixed))))
}

fn swapped_at(number: Int, place: Int) -> Int {
  (low, high) = (number / place % 10, number / place / 10 % 10)
  number + (low - high) * place * 9
}

// Makes one of the mix-ups that the search is meant to try on a line.
fn mix_up_on(edit rng: Rng, edit it: Books, line: Line, day_before: Int) {
  match line {
    :weight(at) => match rng.below(3) {
      0 => it.unit = one_of(edit rng, Unit.all)
      1 => it.lots[at].weight =
        transposed(edit rng, it.lots[at].weight, fixed: 3 - books.weight_places(it.unit))
      else => it.lots[at].weight *= 10
    }
    :purity(at) => {
      swapped = transposed(edit rng, it.lots[at].purity)
      purity = one_of(edit rng, [9999, 9990, 9950, 9167, 9160, 8750, 7500, swapped])
      if purity > 1000 { it.lots[at].purity = purity }
    }
    :priced_weight => it.basis = one_of(edit rng, Basis.all)
    :ounces => (it.ounce, it.ounce_places) = books.ounce_of(one_of(edit rng, Conversion.all))
    :price => {
      swapped = transposed(edit rng, it.price)
      it.price = one_of(edit rng, [day_before, swapped, it.price * 10])
    }
    :premium => it.premium = one_of(edit rng, [0, -it.premium])
    :rate => it.rate = one_of(edit rng, [36_725, 36_700, 36_730, 36_740, 36_750, 36_800])
    :charges => it.charges = 0
    :vat => it.vat = 5 - it.vat
    :sum => {}
  }
}

// Makes one of the mix-ups that take several lots.
fn mix_up_lots(edit rng: Rng, edit it: Books, ours: Books) {
  [a, b] = rng.sample(List.filled_by(ours.lots.size, at => at), 2) else panic("there are several")
  match rng.below(3) {
    0 => it.lots[a].is_listed = false
    1 => (it.lots[a].purity, it.lots[b].purity) = (ours.lots[b].purity, ours.lots[a].purity)
    else => for edit lot in it.lots { lot.purity = ours.lots[a].purity }
  }
}

fn make_any(edit rng: Rng, edit it: Books, ours: Books, line: Line, day_before: Int) {
  if rng.chance(0.35) {
    mix_up_lots(edit rng, edit it, ours)
  } else {
    mix_up_on(edit rng, edit it, line, day_before)
  }
}

// Puts a figure on a line that nobody would have guessed.
fn surprise_on(edit rng: Rng, edit it: Books, line: Line) {
  match line {
    :weight(at) => it.lots[at].weight += 10 * rng.between(1, 300)
    :purity(at) => it.lots[at].purity -= rng.between(1, 40)
    :price => it.price += rng.between(-2000, 2000)
    :premium => it.premium += rng.between(1, 300)
    :rate => it.rate += rng.between(1, 30)
    :charges => it.charges += one_of(edit rng, [7, 100, 10_000])
    else => {}
  }
}

// The lots' lines on which two sets of books differ.
fn lots_apart(one: Books, other: Books) -> List<Line> {
  lines_of(one).filter(line => match line {
    :weight(at) => one.unit != other.unit
      or one.lots[at].weight != other.lots[at].weight
      or one.lots[at].is_listed != other.lots[at].is_listed
    :purity(at) => one.lots[at].purity != other.lots[at].purity
    else => false
  })
}

fn with_invoice(
  edit rng: Rng,
  ours: Books,
  theirs: Books,
  day_before: Int,
  is_miscopied: Bool,
) -> Dispute? {
  sum: Money = try Sum.of(theirs.total())
  total = if is_miscopied { Money.units(transposed(edit rng, sum.units)) } else { sum }

  // A total that loses its first digit can't be found by swapping two of those that are left.
  is_as_long = "{total.units}".size == "{sum.units}".size
  lines = theirs.lines(rng.between(2, 5))
  Dispute {
    ours,
    theirs,
    total: try Sum.of(if is_as_long { total } else { sum }),
    lines,
    day_before,
  }
}

// The suppliers

// A supplier who makes up to `most` ordinary mix-ups. It's none if that takes the total past what
// the page accepts.
pub fn ordinary(seed: u64, most: Int = 3) -> Dispute? {
  var rng = random.new(seed)
  ours = books.drawn(edit rng)
  day_before = ours.price + rng.between(-3000, 3000)
  lines = rng.sample(parcels.one_lot_lines, rng.between(1, most))
  var theirs = copy ours
  for line in lines { mix_up_on(edit rng, edit theirs, line, day_before) }
  with_invoice(edit rng, ours, theirs, day_before, lines.has(:sum))
}

// A supplier who makes up to three ordinary mix-ups in a parcel of several lots, and no two in one
// figure.
pub fn ordinary_in_lots(seed: u64, lot_count: Int) -> Dispute? {
  var rng = random.new(seed)
  ours = books.drawn_lots(edit rng, lot_count)
  day_before = ours.price + rng.between(-3000, 3000)
  var theirs = copy ours
  for line in rng.sample(lines_of(ours), rng.between(1, 3)) {
    // The same draws make the mix-up by itself, which shows the figures that it changes.
    var next = copy theirs, alone = copy ours, same_draws = copy rng
    make_any(edit rng, edit next, ours, line, day_before)
    make_any(edit same_draws, edit alone, ours, line, day_before)
    changes = lots_apart(ours, alone) + lots_apart(theirs, next)
    if not changes.any(it => lots_apart(ours, theirs).has(it)) { theirs = next }
  }

  with_invoice(edit rng, ours, theirs, day_before, false)
}

// A supplier with their own ways of rounding, and any number of other differences.
pub fn unruly(seed: u64, lot_count: Int = 1) -> Dispute? {
  var rng = random.new(seed)
  ours = books.drawn_lots(edit rng, lot_count)
  day_before = ours.price + rng.between(-3000, 3000)
  var theirs = copy ours
  if lot_count > 1 { mix_up_lots(edit rng, edit theirs, ours) }
  for line in lines_of(ours) {
    if rng.chance(if line.is_worked_out() { 0.4 } else { 0.1 }) {
      mix_up_on(edit rng, edit theirs, line, day_before)
    } else if rng.chance(0.2) {
      surprise_on(edit rng, edit theirs, line)
    }
  }

  if rng.chance(0.3) { theirs.basis = :pure_rounded }
  if rng.chance(0.5) { theirs.ounce_places = one_of(edit rng, [2, 3, 3]) }
  is_miscopied = rng.chance(0.1)
  with_invoice(edit rng, ours, theirs, day_before, is_miscopied)
}

// A supplier who gets from the gross weight to the ounces in any way at all. Ways are most alike at
// 999.9, and at 911.5, where the ordinary ounce makes up for the purity.
pub fn by_another_way(seed: u64) -> Dispute? {
  var rng = random.new(seed)
  var ours = books.drawn(edit rng)
  ours.lots[0].purity = one_of(edit rng, [9999, 9115, ours.lots[0].purity])
  var theirs = copy ours
  mix_up_on(edit rng, edit theirs, :priced_weight, ours.price)
  mix_up_on(edit rng, edit theirs, :ounces, ours.price)
  if rng.chance(0.3) { theirs.ounce_places = rng.between(2, 4) }
  with_invoice(edit rng, ours, theirs, ours.price, false)
}

// A supplier who works just as we do, and whose total still isn't ours. Every line has been read.
pub fn written_differently(edit rng: Rng) -> Inquiry? {
  both = books.drawn(edit rng)
  sum = both.total().units
  var ours = try both.worksheet(), lines = both.lines(rng.between(2, 5)), total = sum
  lines.retain(it => it.line != :sum)
  match rng.below(4) {
    0 => total = swapped_at(sum, 10.pow(rng.below(3)))
    1 => ours.price += Figure.units(rng.between(-49, 49) * 100_000)
    else => total = sum / 100 * 100
  }

  // If it's their lines that lost the fils, the sum is the same as the total.
  if total == sum / 100 * 100 and rng.chance(0.5) {
    lines.push(parcels.reads(:sum, "{total / 100}"))
  }

  missing: List<Line> = if lines.any(it => it.line == :sum) { [] } else { [:sum] }
  Inquiry { ours, their_total: try Sum.of(Money.units(total)), readings: lines, missing }
}

// One office weighs in grams and the other in kilograms, and either may round the pure weight.
pub fn grams_against_kilograms(seed: u64, lot_count: Int) -> Dispute? {
  var rng = random.new(seed)
  var ours = Books { ..books.drawn_lots(edit rng, lot_count), unit: :kilogram }
  for edit lot in ours.lots {
    lot.weight = one_of(edit rng, [1000, 4000, rng.between(50, 5000), rng.between(50, 5000)])
  }

  ours.basis = one_of(edit rng, [Basis.pure, :pure_rounded])
  var theirs = Books { ..ours, basis: one_of(edit rng, [Basis.pure, :pure_rounded, :pure_rounded]) }
  for line in lines_of(ours) {
    if rng.chance(0.15) { surprise_on(edit rng, edit theirs, line) }
  }

  if rng.chance(0.5) { ours = ours.in_grams() } else { theirs = theirs.in_grams() }
  with_invoice(edit rng, ours, theirs, ours.price, false)
}

// We round the pure weight, and the supplier weighs in a unit of their own, which is mostly troy
// ounces. Their lots are ours as their scales read them, or really differ.
pub fn on_other_scales(seed: u64, lot_count: Int) -> Dispute? {
  var rng = random.new(seed)
  ours = Books { ..books.drawn_lots(edit rng, lot_count), basis: :pure_rounded }
  unit = if rng.chance(0.6) { Unit.troy_ounce } else { one_of(edit rng, Unit.all) }
  var theirs = ours.reweighed(unit, rng.between(books.weight_places(unit), 3))
  for at in 0..lot_count {
    if rng.chance(0.5) { theirs.lots[at].weight += 10 * rng.between(1, 30) }
  }

  theirs.basis = one_of(edit rng, [Basis.pure, :pure_rounded, :pure_rounded])
  theirs.more_places = rng.below(3)
  theirs.ounce_places = one_of(edit rng, [ours.ounce_places, none, some(2), some(3)])

  // An office that weighs in troy ounces converts nothing, and its weight priced is its ounces.
  if unit == :troy_ounce {
    theirs.ounce = books.troy_ounce
    if theirs.basis == :pure_rounded {
      theirs.ounce_places = min(theirs.ounce_places else 9, 2 + theirs.more_places)
    }
  }

  with_invoice(edit rng, ours, theirs, ours.price, false)
}

// A supplier who converts to ounces in any way, and makes so many other mix-ups.
pub fn with_own_ounce(edit rng: Rng, lot_count: Int, more: Int) -> Dispute? {
  ours = books.drawn_lots(edit rng, lot_count)
  var theirs = copy ours
  others = lines_of(ours).filter(line => line is not :weight(_) | :ounces | :sum)
  for line in rng.sample(others, more) + [Line.ounces] {
    mix_up_on(edit rng, edit theirs, line, ours.price + 1234)
  }

  with_invoice(edit rng, ours, theirs, ours.price + 1234, false)
}

// A supplier with our own weights and rounding, who prints every weight in another unit, and may
// convert to ounces in any way.
pub fn converting_our_weights(seed: u64, lot_count: Int) -> Dispute? {
  var rng = random.new(seed)
  ours = Books { ..books.drawn_lots(edit rng, lot_count), basis: :pure_rounded }
  var theirs = copy ours
  mix_up_on(edit rng, edit theirs, :ounces, ours.price)
  (try with_invoice(edit rng, ours, theirs, ours.price, false)).reprinted(edit rng, true)
}
