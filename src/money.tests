test "a value is the gain times the price, to the nearest cent" {
  expect values([-0.2, 0.2, 0], 450) == [-90, 90, 0]
  expect values([-0.45, 0.225, 0.225], 431.86) == [-194.34, 97.17, 97.17]  // from 97.1685
  expect values([-0.2, 0.2], 0.01) == [0, 0]
  expect values([], 450) == []
}

test "half a cent goes to the even figure" {
  expect values([-0.125, 0.125], 450.12) == [-56.26, 56.26]  // from 56.265
  expect values([-0.125, 0.125], 450.2) == [-56.28, 56.28]   // from 56.275
}

test "if the nearest cents don't add up to zero, the furthest is rounded the other way" {
  expect values([0.003, 0.004, 0.002, -0.009], 1) == [0, 0.01, 0, -0.01]
  expect values([-0.003, -0.004, -0.002, 0.009], 1) == [0, -0.01, 0, 0.01]
  expect values([0.007, 0.006, 0.008, -0.021], 1) == [0.01, 0, 0.01, -0.02]
}

test "of values that are equally far, those listed first move, and by one cent each" {
  expect values([0, 0.004, 0.004, 0.004, 0.004, 0.004, -0.02], 1) == [0, 0.01, 0.01, 0, 0, 0, -0.02]
}

// No grower can gain or lose more than a billion loads of a thousand tonnes.
const most_kilograms = 1_000_000_000_000_000

test "the largest gains are valued exactly at the highest prices" {
  most = Tonnes.units(most_kilograms)
  worth: Money = 50_000_000_000_000_000
  expect values([most, most, -most, -most], 50_000) == [worth, worth, -worth, -worth]
  expect values([most - 0.001, 0.001, -most], 49_999.99)
    == [49_999_989_999_999_950, 50, -49_999_990_000_000_000]
}

type Kilograms = Int where -most_kilograms / 20 <= it <= most_kilograms / 20
type Gains = List<Kilograms> where it.size <= 20

// Written from README.md and NOTES.md. It has to stay clear of `values`, or one slip would change
// both.
fn plain_cents(kilograms: [Int], price: Price) -> List<i128> {
  exact = kilograms.map(gain => i128(gain) * price.units)
  var cents = exact.map(figure => {
    (whole, rest) = (figure.abs() / 1_000, figure.abs() % 1_000)
    size = if rest > 500 or (rest == 500 and whole % 2 == 1) { whole + 1 } else { whole }
    if figure < 0 { -size } else { size }
  })

  while cents.sum() != 0 {
    over = List.filled_by(cents.size, at => cents[at] * 1_000 - exact[at])
    (furthest, step) = if cents.sum() > 0 { (over.max(), -1) } else { (over.min(), 1) }
    cents[over.find_where(error => error == furthest) else panic("there's a value")] += step
  }

  cents
}

test "values match a plain model, which moves a cent at a time" (others: Gains, price: Price) {
  var kilograms = others.map(gain => Int(gain))
  kilograms.push(-kilograms.sum())
  expect values(kilograms.map(gain => Tonnes.units(gain)), price).map(value => i128(value.units))
    == plain_cents(kilograms, price)
}
