import ./samples { july, period, reading }

fn flat() -> List<Reading> { [reading(1, 12), reading(31, 12)] }

test "the mill is shut between periods, which may come in any order" {
  days = crushing_days([period(5, 5, 7), period(1, 2)], flat())
  expect days.map(day => day.date) == july(1).through(july(5))
  expect days.map(day => day.capacity) == [10, 10, 0, 0, 7]
}

test "sweetness runs straight between points, which may come in any order" {
  days = crushing_days([period(1, 6)], [reading(4, 14), reading(1, 10), reading(8, 12)])
  expect days.map(day => "{day.sweetness}").join(" ") == "10.00 11.33 12.67 14.00 13.50 13.00"
}

test "sweetness that's halfway between two hundredths goes to the even one" {
  days = crushing_days([period(1, 5)], [reading(1, 10), reading(5, 10.02)])
  expect days.map(day => "{day.sweetness}").join(" ") == "10.00 10.00 10.01 10.02 10.02"
}

test "a season may be one day, even the calendar's last" {
  date = Date.of(9999, 12, 31) else panic("that's a date")
  expect crushing_days([Period { from: date, to: date, loads: 1 }], [Reading { date, percent: 9 }])
    == [CrushingDay { date, capacity: 1, sweetness: 9 }]
}

test "a calendar that leaves a day in doubt is refused" {
  expect crushing_days([], flat()) fails CalendarError.no_periods
  expect crushing_days([period(1, 3), period(3, 4)], flat()) fails CalendarError.two_capacities(
    Date { day: 3, .. }
  )
  expect crushing_days([period(1, 9), period(4, 5)], flat()) fails CalendarError.two_capacities(
    Date { day: 4, .. }
  )
  expect crushing_days([period(1, 2)], flat() + [reading(1, 13)]) fails CalendarError.two_readings(
    Date { day: 1, .. }
  )
  expect crushing_days([period(1, 2)], []) fails CalendarError.outside_curve(Date { day: 1, .. })
  expect crushing_days([period(1, 2)], [reading(2, 12)]) fails CalendarError.outside_curve(Date {
    day: 1,
    ..,
  })

  expect crushing_days([period(1, 2)], [reading(1, 12)]) fails CalendarError.outside_curve(Date {
    day: 2,
    ..,
  })
}

type Day = Int where 1 <= it <= 31
type Periods = List<(Day, Day, Loads)> where 1 <= it.size <= 4

test "each day has the capacity of the one period that covers it" (spans: Periods) {
  periods = spans.map(((a, b, loads)) => period(min(a, b), max(a, b), loads))
  var expected = List<(Date, Loads)>()
  for date in july(1).through(july(31)) {
    covering = periods.filter(each_period => each_period.from <= date <= each_period.to)
    if covering.size > 1 {
      expect crushing_days(periods, flat()) fails CalendarError.two_capacities(_)
      return
    }

    if periods.any(earlier => earlier.from <= date) and periods.any(later => date <= later.to) {
      expected.push((date, covering.first()?.loads else 0))
    }
  }

  expect crushing_days(periods, flat()).map(day => (day.date, day.capacity)) == expected
}
