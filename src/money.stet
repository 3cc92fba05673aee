// What each grower's gain or loss from timing is worth, at a price of sugar.
import ./timing { Tonnes }

pub type Money = Decimal(2)

// What a tonne of sugar is worth.
pub type Price = Money where 0.01 <= it <= 50_000

// A kilogram at a cent a tonne is worth a thousandth of a cent, so errors are counted in those.
// The claims about values spell the figure out, so that a slip here can't change them too.
const cent = 1_000

// Returns each gain times the price, to the nearest cent. But what's taken from some growers is
// paid to the others, so if those don't add up to zero, just enough are rounded the other way.
pub fn values(gains: [Tonnes], price: Price) -> List<Money> {
  proved require gains.sum(gain => gain.units) == 0

  claim result.size == gains.size
  claim result.sum(value => value.units) == 0

  // Each is less than a cent from the exact figure, which is in thousandths of a cent.
  claim every at, gain in gains {
    (result[at].units * 1_000 - gain.units * price.units).abs() < 1_000
  }

  // Each is the nearest cent, apart from one value for each cent that those are over or short.
  spec nearest = gains.map(gain => nearest_cents(gain, price))
  claim range_list(0, gains.size).count(at => result[at].units != nearest[at])
    == nearest.sum().abs()
  claim if nearest.sum() == 0 { result.map(value => value.units) == nearest }

  var rounded = gains.map(gain => nearest_value(gain, price))
  errors = List.filled_by(gains.size, at => rounding_error(rounded[at], gains[at], price))

  // The gains add up to zero, so the errors add up to what the values are over or short.
  proof errors_add_up(gains, price, nearest, errors)
  surplus = errors.sum() / cent
  prove surplus == nearest.sum()
  direction = surplus.sign()
  moved = furthest(errors.map(error => direction * error), surplus.abs())
  for done, at in moved {
    invariant rounded.size == gains.size and every other, value in rounded {
      value.units == nearest[other] - if moved[..done].has(other) { direction } else { 0 }
    }

    invariant rounded.sum(value => value.units) == surplus - direction * done
    invariant range_list(0, gains.size).count(other => rounded[other].units != nearest[other])
      == done

    rounded[at] -= Money.units(direction)
  }

  rounded
}

// The positions of the `count` largest errors. Of equals, the earlier is taken.
fn furthest(errors: [Int], count: Size) -> List<Int> {
  proved require errors.sum() == count * cent and every error in errors { error <= cent / 2 }

  claim result.size == count and every at in result { 0 <= at < errors.size and errors[at] > 0 }
  claim every later in 0..count { not result[..later].has(result[later]) }

  var order = List.filled_by(errors.size, at => (-errors[at], at))
  order.sort_by_int(((rank, _)) => rank)
  spec sorted = order.map(((rank, _)) => -rank)
  proof enough_are_over(sorted, count)
  order[..count].map(((_, at)) => at)
}

fn nearest_value(gain: Tonnes, price: Price) -> Money {
  claim result.units == nearest_cents(gain, price)

  Money(price).mul(gain, :half_even)
    else panic("a billion loads of pure sugar at the highest price fit in 64 bits")
}

// How far the value is above the exact figure.
fn rounding_error(value: Money, gain: Tonnes, price: Price) -> Int {
  Int(i128(value.units) * cent - i128(gain.units) * price.units)
}

// The gain times the price, to the nearest cent. A tie goes to the even one.
spec fn nearest_cents(gain: Tonnes, price: Price) -> Int {
  exact = gain.units * price.units  // in thousandths of a cent
  (whole, rest) = (exact.floor_div(1_000), exact.floor_mod(1_000))
  if rest > 500 or (rest == 500 and whole % 2 != 0) { whole + 1 } else { whole }
}

proof fn errors_add_up(gains: [Tonnes], price: Price, cents: [Int], errors: [Int]) {
  require cents.size == gains.size, errors.size == gains.size
  require every at, gain in gains { errors[at] == cents[at] * cent - gain.units * price.units }

  claim errors.sum() == cents.sum() * cent - gains.sum(gain => gain.units) * price.units
}

// No error is more than half a cent, so there's at least one for each cent of their total.
proof fn enough_are_over(errors: [Int], count: Int) {
  require count >= 0, errors.sum() == count * cent, every error in errors { error <= cent / 2 }
  require every later in 0..errors.size {
    every at in 0..later { errors[at] >= errors[later] }
  }

  claim count <= errors.size and every at in 0..count { errors[at] > 0 }

  if count > 0 {
    // The first `count - 1` fall short of the total, so the next has to be above zero too.
    (first, rest) = (errors[..count - 1], errors[count - 1..])
    prove first.sum() <= (count - 1) * (cent / 2)

    // If it weren't, the rest couldn't make up the difference.
    prove if errors[count - 1] <= 0 { rest.sum() <= 0 }
  }
}
