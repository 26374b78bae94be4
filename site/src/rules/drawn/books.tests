// A model of how an office values a parcel and prints its invoice. It has arithmetic and constants
// of its own, in whole numbers, so that it shares no slip with the rules that it checks.
import random { Rng }
import ../figures { Figure, Money, Written }
import ../paperwork { Line, Reading }
import ../parcels
import ../weights { Unit }
import ../worksheet { Basis, Conversion, Lots, Terms, Worksheet }

// Figures are worked to 15 places.
const one: i128 = 1_000_000_000_000_000

// These are in billionths of a gram.
pub const troy_ounce = 31_103_476_800
pub const ordinary_ounce = 28_349_523_125

table billionths_of_a_gram(unit: Unit) -> Int {
  :gram           => 1_000_000_000
  :kilogram       => 1_000_000_000_000
  :tola           => 11_663_803_800
  :troy_ounce     => 31_103_476_800
  :ordinary_ounce => 28_349_523_125
}

// The weight is in thousandths of the unit, and the purity in ten-thousandths.
pub data Entry { weight: Int, purity: Int, is_listed: Bool = true }

pub data Books {
  terms: Terms,
  unit: Unit,
  lots: List<Entry>,
  basis: Basis,
  more_places: Int = 0,  // The weight priced is rounded and printed to more places than usual.
  ounce: Int,
  ounce_places: Int?,  // The ounces are rounded to so many places before they're priced.
  price: Int,          // This, the premium and the charges are in cents or fils.
  premium: Int,
  rate: Int,  // This is in ten-thousandths.
  charges: Int,
  vat: Int,
}

pub fn weight_places(unit: Unit) -> Int {
  if unit == :kilogram { 3 } else { 2 }
}

// Divides to the nearest whole number, for a number that isn't negative.
fn nearest(number: i128, divisor: i128) -> i128 { (2 * number + divisor) / (2 * divisor) }

fn to_places(number: i128, places: Int) -> i128 {
  step = one / 10.pow(places)
  nearest(number, step) * step
}

fn Entry.gross(self) -> i128 { one * @weight / 1000 }

fn Books.priced_places(self) -> Int { weight_places(@unit) + @more_places }

// What a pure weight is rounded to, if it is, in billionths of a gram.
pub fn Books.last_place(self) -> Int { billionths_of_a_gram(@unit) / 10.pow(@priced_places()) }

// A lot's pure weight in grams, if it's rounded as an office that weighs in `unit` would round it.
pub fn Books.pure_grams(self, at: Int, unit: Unit) -> Figure {
  step = billionths_of_a_gram(unit) / 10.pow(weight_places(unit))
  pure = i128(@lots[at].weight) * @lots[at].purity * billionths_of_a_gram(@unit)
  Figure.units(Int(nearest(pure, i128(step) * 10_000_000)) * step)
}

fn Books.priced(self) -> i128 {
  @lots.filter(lot => lot.is_listed).sum(lot => {
    pure = lot.gross() * lot.purity / 10_000
    match @basis {
      :pure => pure
      :pure_rounded => to_places(pure, @priced_places())
      :gross => lot.gross()
      :purity_twice => pure * lot.purity / 10_000
    }
  })
}

fn Books.ounces(self) -> i128 {
  converted = nearest(@priced() * billionths_of_a_gram(@unit), @ounce)
  to_places(if @unit == :troy_ounce { @priced() } else { converted }, @ounce_places else 15)
}

pub fn Books.total(self) -> Money {
  grams = @priced() * billionths_of_a_gram(@unit) / 1_000_000_000
  quantity = if @terms == :grams_in_dirhams { grams } else { @ounces() }
  rate = if @terms == :ounces_in_dirhams { @rate } else { 10_000 }
  before_vat = nearest(quantity * (@price + @premium) * rate, one * 10_000) + @charges
  Money.units(Int(before_vat + nearest(before_vat * @vat, 100)))
}

fn figure(count: Int, places: Int) -> Figure { Figure.units(count * 10.pow(9 - places)) }

fn printed(line: Line, count: Int, places: Int, unit: Unit = :gram) -> Reading {
  Reading { line, written: Written { figure: figure(count, places), places }, unit }
}

fn in_last_places(number: i128, places: Int) -> Int { Int(nearest(number, one / 10.pow(places))) }

// The lines of the invoice. Ounces that aren't rounded for pricing are still rounded for printing.
pub fn Books.lines(self, ounces_printed_to: Int) -> List<Reading> {
  (places, ounce_places) = (weight_places(@unit), @ounce_places else ounces_printed_to)
  var lines = List<Reading>()
  for at, lot in @lots {
    if not lot.is_listed {
      lines.push(Reading.unlisted(at))
      continue
    }

    gross_places = if lot.weight % 10 == 0 { places } else { 3 }
    gross = in_last_places(lot.gross(), gross_places)
    lines.push(printed(:weight(at), gross, gross_places, unit: @unit))
    lines.push(printed(:purity(at), lot.purity, 1))
  }

  lines += [
    printed(
      :priced_weight,
      in_last_places(@priced(), @priced_places()),
      @priced_places(),
      unit: @unit,
    ),
    printed(:ounces, in_last_places(@ounces(), ounce_places), ounce_places),
    printed(:price, @price, 2),
    printed(:premium, @premium, 2),
    printed(:rate, @rate, 4),
    printed(:charges, @charges, 2),
    printed(:vat, @vat, 0),
    printed(:sum, @total().units, 2),
  ]

  if @terms == :grams_in_dirhams { lines.retain(reading => reading.line != :ounces) }
  if @terms != :ounces_in_dirhams { lines.retain(reading => reading.line != :rate) }
  lines
}

// One of the invoice's lines, with a weight converted to `unit`. An office that prices by the ounce
// may take a troy ounce to be its own, and then prints the weight priced as it rounds the ounces.
pub fn Books.reprinted(self, reading: Reading, unit: Unit, places: Int, is_own: Bool) -> Reading {
  if not reading.line.is_weight() or reading.is_unlisted() { return reading }
  is_converted = is_own and unit == :troy_ounce and @terms != :grams_in_dirhams
  size = if is_converted and @unit != :troy_ounce { @ounce } else { billionths_of_a_gram(unit) }
  weight = match reading.line {
    :weight(at) => nearest(@lots[at].gross() * billionths_of_a_gram(@unit), size)
    _ if is_converted => @ounces()
    else => nearest(@priced() * billionths_of_a_gram(@unit), size)
  }

  printed(reading.line, in_last_places(weight, places), places, unit: unit)
}

pub table ounce_of(conversion: Conversion) -> (Int, Int?) {
  :exact          => (troy_ounce, none)
  :three_places   => (troy_ounce, some(3))
  :two_places     => (troy_ounce, some(2))
  :at_31_1035     => (31_103_500_000, none)
  :at_31_1        => (31_100_000_000, none)
  :ordinary_ounce => (ordinary_ounce, none)
}

// Returns none if the books both use another ounce and round it, which no Conversion does.
pub fn Books.worksheet(self) -> Worksheet? {
  Worksheet {
    terms: @terms,
    lots: try Lots.of(@lots.map(lot => {
      parcels.lot(
        figure(if lot.is_listed { lot.weight } else { 0 }, 3),
        figure(lot.purity, 1),
        unit: @unit,
      )
    })),
    basis: @basis,
    conversion: try Conversion.all.first_where(it => ounce_of(it) == (@ounce, @ounce_places)),
    price: figure(@price, 2),
    premium: figure(@premium, 2),
    rate: figure(@rate, 4),
    charges: Money.units(@charges),
    vat: figure(@vat, 0),
  }
}

pub fn one_of<T: Copy>(edit rng: Rng, choices: [T]) -> T {
  rng.choice(choices) else panic("there's always a choice")
}

// Draws a parcel of up to 20 kg, in any unit and terms. Some are bars of a round weight, on which
// different methods most often give the same figure.
pub fn drawn(edit rng: Rng) -> Books {
  terms = one_of(edit rng, Terms.all)
  unit = one_of(edit rng, [Unit.gram, :gram, :gram, :kilogram, :tola, :troy_ounce])
  step = 10.pow(3 - weight_places(unit))
  most = one_of(edit rng, [100, 2000, 20_000]) * 1_000_000_000_000 / billionths_of_a_gram(unit)
  odd_weight = rng.between(most / 20, most) / step * step
  bar_weight = one_of(edit rng, [1, 10, 50, 100]) * 1000
  (ounce, ounce_places) = ounce_of(one_of(edit rng, [
    Conversion.exact,
    :exact,
    :exact,
    :three_places,
    :two_places,
    :at_31_1,
  ]))

  odd_purity = rng.between(5000, 9999)
  (low, high) = if terms == :grams_in_dirhams { (30_000, 60_000) } else { (300_000, 500_000) }
  weight = if unit != :kilogram and rng.chance(0.25) { bar_weight } else { odd_weight }
  Books {
    terms,
    unit,
    lots: [Entry { weight, purity: one_of(edit rng, [9999, 9950, 9160, odd_purity]) }],
    basis: one_of(edit rng, [Basis.pure, :pure, :pure, :pure_rounded, :gross]),
    ounce,
    ounce_places,
    price: rng.between(low, high),
    premium: one_of(edit rng, [0, 0, 150, -400]),
    rate: one_of(edit rng, [36_725, 36_725, 36_740]),
    charges: one_of(edit rng, [0, 15_000]),
    vat: one_of(edit rng, [0, 0, 5]),
  }
}

// The same gold in an office that weighs in grams, and so rounds more finely.
pub fn Books.in_grams(self) -> Books {
  require @unit == :kilogram

  Books { ..self, unit: :gram, lots: @lots.map(lot => Entry { ..lot, weight: lot.weight * 1000 }) }
}

// The same gold on scales that read in `unit`, to two or three places.
pub fn Books.reweighed(self, unit: Unit, places: Int) -> Books {
  lots = @lots.map(lot => {
    gross = nearest(lot.gross() * billionths_of_a_gram(@unit), billionths_of_a_gram(unit))
    Entry { ..lot, weight: max(in_last_places(gross, places), 1) * 10.pow(3 - places) }
  })

  Books { ..self, unit, lots }
}

// Draws a parcel of so many lots, some of which may be alike in weight or in purity.
pub fn drawn_lots(edit rng: Rng, count: Int) -> Books {
  var parcel = drawn(edit rng)
  first = copy parcel.lots[0]
  for _ in 1..count {
    (odd_weight, odd_purity) = (10 * rng.between(1, first.weight / 10 + 1), rng.between(5000, 9999))
    parcel.lots.push(Entry {
      weight: one_of(edit rng, [first.weight, odd_weight, odd_weight, odd_weight]),
      purity: one_of(edit rng, [first.purity, 9160, 8750, 7500, odd_purity]),
    })
  }

  parcel
}
