// Exact numbers, and how a clerk types and reads them. Nothing in the rules uses floating point.
import unicode

// Dirhams and fils, or dollars and cents.
pub type Money = Decimal(2)

// A count of cents or fils. At a tiny exchange rate, a total has too many dollars for a Money.
pub type Cents = i128

// A weight, a purity, a price or a rate. Nine places hold the gram weight of every unit exactly.
pub type Figure = Decimal(9)

pub const most_places = 9

// A figure as it's written down. "31.990" has three places, and so says more than "31.99" does.
pub data Written { figure: Figure, places: Int } where 0 <= places <= most_places

// Reads a figure such as "-1,234.50". Commas may group the digits in the Western or the Indian way.
// Any other comma might be a decimal mark, so it's refused and not guessed at.
pub fn read(typed: Str) -> Written? {
  text = in_western_digits(unicode.trim(typed))
  (whole, after_point) = (text.strip_prefix("-") else text).cut('.')
  fraction = after_point else ""
  if not is_grouped(whole) or not is_digits(fraction) or fraction.size > most_places { return none }
  Written { figure: try Figure.read(text.replace(",", "")), places: fraction.size }
}

fn is_digits(text: Str) -> Bool { text.bytes.all(byte => byte.is_digit()) }

fn is_grouped(whole: Str) -> Bool {
  groups = whole.split(',').list()
  if not groups.all(is_digits) { return false }
  if groups.size == 1 { return true }
  last = groups.size - 1
  1 <= groups[0].size <= 3
    and not groups[0].starts_with("0")
    and groups[1..last].all(group => group.size is 2 | 3)
    and groups[last].size == 3
}

// An Arabic keyboard has digits and separators of its own.
fn in_western_digits(text: Str) -> Text {
  var western = text.replace("٫", ".").replace("٬", ",").replace("−", "-")
  for value, digit in ["٠", "١", "٢", "٣", "٤", "٥", "٦", "٧", "٨", "٩"] {
    western = western.replace(digit, "{value}")
  }

  western
}

// What a one in the last of so many places is worth, in a Figure's units.
pub table billionths_in(places: Int) -> Int {
  0    => 1_000_000_000
  1    => 100_000_000
  2    => 10_000_000
  3    => 1_000_000
  4    => 100_000
  5    => 10_000
  6    => 1_000
  7    => 100
  8    => 10
  else => 1
}

pub fn rounded(figure: Figure, places: Int) -> Figure {
  claim result.units % billionths_in(places) == 0
  claim 2 * (result.units - figure.units).abs() <= billionths_in(places)

  figure.round(places, :half_up) else panic("every figure is far below the type's limit")
}

pub fn scaled(figure: Figure, numerator: Figure, denominator: Figure) -> Figure {
  figure.mul_div_decimal(numerator, denominator, :half_up) else panic("the limits keep it in range")
}

// Writes a figure in full, with commas, and with zeros added to make up `least_places`.
pub fn show(figure: Figure, least_places: Int) -> Text {
  digits = figure.abs().text()
  (whole, after_point) = digits.cut('.')
  var fraction: Text = after_point else ""
  while fraction.size > least_places and fraction.ends_with("0") {
    fraction.truncate(fraction.size - 1)
  }

  sign = if figure < 0 { "−" } else { "" }
  point = if fraction.is_empty() { "" } else { "." }
  "{sign}{(whole.to_int() else panic("those are digits")).with_commas()}{point}{fraction}"
}

pub fn show_money(amount: Money) -> Text { show_cents(amount.units) }

pub fn show_cents(amount: Cents) -> Text {
  cents = amount.abs()
  sign = if amount < 0 { "−" } else { "" }
  "{sign}{(cents / 100).text().with_commas()}.{Int(cents % 100).zero_pad(2)}"
}

// Writes a rise with its plus sign.
pub fn show_change(amount: Cents) -> Text {
  if amount > 0 { "+{show_cents(amount)}" } else { show_cents(amount) }
}

// Returns every other figure that's made by swapping two neighbouring digits, even across the
// decimal point. The figure is taken to be written with at least `least_places`.
pub fn transpositions(figure: Figure, least_places: Int) -> List<Figure> {
  text = show(figure, least_places)
  positions = List.filled_by(text.size, at => at).filter(at => text[at].is_digit())
  var swapped = List<Figure>()
  for i in 1..positions.size {
    var bytes = text.into_bytes()
    bytes.swap(positions[i - 1], positions[i])
    other = read(bytes.utf8_lossy().replace(",", "")) else continue
    if other.figure != figure { swapped.push(other.figure) }
  }

  swapped
}
