// What each grower's gain or loss from timing is worth, at a price of sugar.
import ./timing { Tonnes }

pub type Money = Decimal(2)

// What a tonne of sugar is worth.
pub type Price = Money where 0.01 <= it <= 50_000

// A kilogram at a cent a tonne is worth a thousandth of a cent, so errors are counted in those.
const cent = 1_000

// Returns each gain times the price, to the nearest cent. But what's taken from some growers is
// paid to the others, so if those don't add up to zero, just enough are rounded the other way.
pub fn values(gains: [Tonnes], price: Price) -> List<Money> {
  var rounded = gains.map(gain => nearest_value(gain, price))
  errors = List.filled_by(gains.size, at => rounding_error(rounded[at], gains[at], price))

  // The gains add up to zero, so the errors add up to what the values are over or short.
  surplus = errors.sum() / cent
  direction = surplus.sign()
  furthest_first = List.filled_by(gains.size, at => at).sorted_by(at => -direction * errors[at])
  for at in furthest_first[..surplus.abs()] { rounded[at] -= Money.units(direction) }
  rounded
}

fn nearest_value(gain: Tonnes, price: Price) -> Money {
  Money(price).mul(gain, :half_even)
    else panic("a billion loads of pure sugar at the highest price fit in 64 bits")
}

// How far the value is above the exact figure.
fn rounding_error(value: Money, gain: Tonnes, price: Price) -> Int {
  Int(i128(value.units) * cent - i128(gain.units) * price.units)
}
