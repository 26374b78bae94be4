// The currency that the bridge and the query are given in. Nothing that's found depends on it.
import ./figures { Cents, Figure, Money }
import ./worksheet { Rate, Terms, Worksheet }

// `dollars` are converted from dirhams, at so many to the dollar.
pub type Currency = as_paid | dollars(Rate)

// A choice of dollars is set aside while the terms have no exchange.
pub fn Currency.new(ours: Worksheet, is_in_dollars: Bool) -> Currency {
  claim (result != :as_paid) == (is_in_dollars and ours.terms == :ounces_in_dirhams)
  claim if result is :dollars(rate) { rate == ours.rate }

  if is_in_dollars and ours.terms.has_exchange() { :dollars(ours.rate) } else { :as_paid }
}

pub fn Currency.code(self, terms: Terms) -> Str {
  if self == :as_paid { terms.currency } else { "USD" }
}

pub fn Currency.total(self, paid: Money) -> Cents {
  claim match self {
    :as_paid => result == paid.units
    :dollars(rate) => 2 * (result * rate.units - paid.units * Figure(1).units).abs() <= rate.units
  }

  :dollars(rate) = self else return paid.units
  (i128(paid.units) * Figure(1).units).div_round(rate.units, :half_up) else never
}

// Changes that were each rounded to the cent might not add up to the gap, so only totals are.
pub fn Currency.change(self, from: Money, to: Money) -> Cents {
  // It's within a cent of what a calculator makes of it.
  claim match self {
    :as_paid => result == to.units - from.units
    :dollars(rate) =>
      (result * rate.units - (to.units - from.units) * Figure(1).units).abs() <= rate.units
  }

  // Rounding never makes a change out of nothing, or turns a rise into a fall or a fall into a
  // rise.
  claim (if to >= from { result >= 0 }) and (if to <= from { result <= 0 })

  @total(to) - @total(from)
}
