// What each grower gained or lost by when their cane was crushed.
import ./accounts { Loads }
import ./calendar { Percent, Sweetness }

pub type Tonnes = Decimal(3)

// The upper limit is far above any truck, and keeps a season's sugar within 64 bits.
pub type LoadWeight = Tonnes where 0 < it <= 1_000

// What one grower has delivered. `sweetness` is added up over the loads.
pub data Tally { loads: Loads = 0, sweetness: Sweetness = 0, sugar: Tonnes = 0 }

pub fn Tally.add(edit self, loads: Loads, weight: LoadWeight, percent: Percent) {
  claim @has_added(old self, loads, weight, percent)

  // Rounding each load, and not each delivery, makes loads of one sweetness worth exactly the same.
  per_load = Tonnes(weight).mul_div(percent.units, Sweetness(100).units, :half_even)
    else panic("sugar weighs less than its cane")
  @loads += loads
  @sweetness += percent * loads
  @sugar += per_load * loads
}

pub spec fn Tally.has_added(
  self,
  before: Tally,
  loads: Int,
  weight: LoadWeight,
  percent: Percent,
) -> Bool {
  @loads == before.loads + loads
    and @sweetness.units == before.sweetness.units + loads * percent.units
    and @sugar.units == before.sugar.units + loads * kilograms_of_sugar(weight, percent)
}

// The sugar in one load, to the nearest kilogram. A tie goes to the even one.
spec fn kilograms_of_sugar(weight: LoadWeight, percent: Percent) -> Int {
  exact = weight.units * percent.units  // in ten-thousandths of a kilogram
  (whole, rest) = (exact / 10_000, exact % 10_000)
  if rest > 5_000 or (rest == 5_000 and whole % 2 == 1) { whole + 1 } else { whole }
}

pub fn Tally.average_sweetness(self) -> Sweetness? {
  if @loads == 0 { none } else { @sweetness.div(@loads, :half_even) }
}

// Returns each grower's sugar, less what their loads would have held at the mill's average.
pub fn gains(tallies: [Tally]) -> List<Tonnes> {
  spec all_loads = tallies.sum(tally => tally.loads)
  spec all_sugar = tallies.sum(tally => tally.sugar.units)

  claim result.size == tallies.size
  claim result.sum(gain => gain.units) == 0

  // Each is less than a kilogram from the exact figure. This is multiplied through by `all_loads`.
  claim if all_loads > 0 {
    every at, tally in tallies {
      ((tally.sugar.units - result[at].units) * all_loads - all_sugar * tally.loads).abs()
        < all_loads
    }
  }

  sugar = Tonnes.units(tallies.sum(tally => tally.sugar.units))
  at_average = sugar.split_by_weights(tallies.map(tally => Int(tally.loads)))
    else return List.filled(tallies.size, Tonnes(0))  // Nothing has been delivered.
  List.filled_by(tallies.size, at => tallies[at].sugar - at_average[at])
}
