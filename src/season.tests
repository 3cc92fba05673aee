import ./names { NameError }
import ./samples { group, july, mill, small_mill }

fn Season.loads(self) -> List<Loads> { @allotments().map(allotment => allotment.loads) }

fn Season.left(self) -> List<Loads> { @members.map(member => member.account.left()) }

fn Season.finish(edit self) {
  while @today() is not none { _ = @close_day() }
}

test "growers advance together, and finish on the same day" {
  var season = Season.new(small_mill())
  for day in 1..=10 {
    expect season.today()?.date == july(day)
    expect season.close_day().deliveries.map(delivery => delivery.loads()) == [2, 3, 5]
  }

  expect season.left() == [0, 0, 0]
  expect season.close_day().deliveries == []
}

test "a crop of less than a load a day is spread over the season" {
  var season = Season.new(mill(10, 10, [group("All", 10, [("Large", 97), ("Small", 3)])]))
  var days = List<Int>()
  for day in 1..=10 {
    if season.loads()[1] > 0 { days.push(day) }
    _ = season.close_day()
  }

  expect days == [2, 6, 9]  // A sixth, a half and five sixths of the way through.
}

test "a season that's too short leaves everyone the same part of their crop" {
  var season = Season.new(small_mill(days: 9))
  season.finish()
  expect season.left() == [2, 3, 5]
  expect season.allotments() fails SeasonIsOver {}
  expect season.close_day() fails SeasonIsOver {}
}

test "a grower can't be in two groups" {
  expect Season.new(mill(1, 1, [
    group("A", 1, [("Ann", 1)]),
    group("B", 1, [("Ann", 1)]),
  ])) fails NameError.repeated(:grower, "Ann")
}
