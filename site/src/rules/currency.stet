// The currency that the bridge and the query are given in. Nothing that's found depends on it.
import ./figures { Cents, Figure, Money }
import ./worksheet { Rate, Terms, Worksheet }

// `dollars` are converted from dirhams, at so many to the dollar.
pub type Currency = as_paid | dollars(Rate)

// A choice of dollars is set aside while the terms have no exchange.
pub fn Currency.new(ours: Worksheet, is_in_dollars: Bool) -> Currency {
  if is_in_dollars and ours.terms.has_exchange() { :dollars(ours.rate) } else { :as_paid }
}

pub fn Currency.code(self, terms: Terms) -> Str {
  if self == :as_paid { terms.currency } else { "USD" }
}

pub fn Currency.total(self, paid: Money) -> Cents {
  :dollars(rate) = self else return paid.units
  (i128(paid.units) * Figure(1).units).div_round(rate.units, :half_up) else never
}

// Changes that were each rounded to the cent might not add up to the gap, so only totals are.
pub fn Currency.change(self, from: Money, to: Money) -> Cents { @total(to) - @total(from) }
