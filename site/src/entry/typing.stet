// Reads what the clerk types for a line, whether it's from our books or from their paperwork.
import unicode
import ../rules/figures { Figure, Money, Written }
import ../rules/paperwork { Heading }
import ../rules/weights { Weight }
import ../rules/worksheet { Percent, Premium, Price, Purity, Rate, Sum }

pub data Problem { message: Text }

pub fn read(heading: Heading, typed: Str) -> Written {
  text = unicode.trim(typed)
  written = (if heading == :purity { read_purity(text) } else { read_plain(heading, text) })
    else fail Problem { message: advice(heading) }
  if not is_in_range(heading, written.figure) { fail Problem { message: advice(heading) } }
  written
}

fn read_plain(heading: Heading, text: Str) -> Written? {
  figures.read(if heading == :vat { text.strip_suffix("%") else text } else { text })
}

// A purity may be written as 995, 0.995 or 99.5%. Karats aren't accepted, since 22 karat is 916 in
// one office and 916.7 in the next, and that's just the kind of gap that this page is looking for.
fn read_purity(text: Str) -> Written? {
  percent = text.strip_suffix("%")
  written = try figures.read(percent else text)
  shift = if percent is not none { 1 } else if written.figure <= 1 { 3 } else { 0 }
  figure = try written.figure.mul_div(10.pow(shift), 1, :down)
  Written { figure, places: max(written.places - shift, 0) }
}

// Returns none unless the figure is a whole number of fils.
pub fn as_sum(figure: Figure) -> Sum? {
  if figure % 0.01 != 0 { return none }
  Sum.of(try Money.from_decimal(figure, :down))
}

pub fn is_in_range(heading: Heading, figure: Figure) -> Bool {
  match heading {
    :weight | :priced_weight | :ounces => figure > 0 and Weight.of(figure) is not none
    :purity => Purity.of(figure) is not none
    :price => Price.of(figure) is not none
    :premium => Premium.of(figure) is not none
    :rate => Rate.of(figure) is not none
    :charges => as_sum(figure) is not none
    :vat => Percent.of(figure) is not none
    :sum => figure > 0 and as_sum(figure) is not none
  }
}

table advice(heading: Heading) -> Str {
  :weight or :priced_weight => "Enter a weight such as 1,243.50, up to a million."
  :ounces                   => "Enter ounces such as 31.990, up to a million."
  :purity                   => "Enter a fineness such as 916, 0.995 or 99.99%, and not karats."
  :price                    => "Enter a price such as 4,412.35, up to 100,000."
  :premium                  => "Enter a premium such as 1.50, or a discount such as -2."
  :rate                     => "Enter a rate such as 3.6725, up to 100."
  :charges                  => "Enter an amount such as 250.00, to two places at most."
  :vat                      => "Enter a percentage from 0 to 100."
  :sum                      => "Enter an amount such as 469,932.99, up to a billion."
}
