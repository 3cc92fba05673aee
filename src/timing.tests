fn tally(deliveries: [(Loads, Percent)], weight: LoadWeight = 20) -> Tally {
  var total = Tally {}
  for (loads, percent) in deliveries { total.add(loads, weight, percent) }
  total
}

test "a tally weighs the sugar in each load" {
  delivered = tally([(1, 10), (2, 14)])
  expect delivered.sugar == 7.6
  expect delivered.average_sweetness() == 12.67
  expect Tally {}.average_sweetness() is none
}

test "each load's sugar is rounded to the nearest kilogram, and a tie to the even one" {
  expect tally([(1, 13.25)], 22.5).sugar == 2.981  // from 2.98125
  expect tally([(1, 13.23)], 22.5).sugar == 2.977  // from 2.97675
  expect tally([(1, 13.22)], 22.5).sugar == 2.974  // from 2.9745
  expect tally([(1, 13.26)], 22.5).sugar == 2.984  // from 2.9835
  expect tally([(100, 13.23)], 22.5).sugar == 297.7
}

test "the grower with the sweeter days gains what the other loses" {
  // The average is 13%, so the first is 3 points short on 20 tonnes.
  expect gains([tally([(1, 10)]), tally([(3, 14)]), Tally {}]) == [-0.6, 0.6, 0]
}

test "nobody gains before the first delivery" {
  expect gains([Tally {}, Tally {}]) == [0, 0]
  expect gains([]) == []
}

test "nobody gains when sweetness never changes" (
  loads: List<Loads>,
  weight: LoadWeight,
  percent: Percent,
) {
  expect gains(loads.map(count => tally([(count, percent)], weight))).all(gain => gain == 0)
}
