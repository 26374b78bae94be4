// The parcel that most tests of the rules start from.
import ./worksheet { Mass, Worksheet }

// A kilobar of 995 gold at 4,000 dollars an ounce, which comes to AED 469,932.99.
pub fn kilobar() -> Worksheet {
  Worksheet {
    terms: :ounces_in_dirhams,
    weight: Mass { amount: 1000, unit: :gram },
    purity: 995,
    price: 4000,
  }
}
