// The days of the season, each with the mill's capacity and the cane's sweetness.
import time { Date }
import ./accounts { Loads }

// Sugar as a percentage of the cane's weight.
pub type Sweetness = Decimal(2)
pub type Percent = Sweetness where 0 <= it <= 100

// The mill can crush `loads` on each day from `from` to `to`, including both.
pub data Period { from: Date, to: Date, loads: Loads } where from <= to, "ends before it starts"

// A point on the sweetness curve, which runs straight from each point to the next.
pub data Reading { date: Date, percent: Percent }

pub data CrushingDay { date: Date, capacity: Loads, sweetness: Percent }

pub type CalendarError =
  | no_periods
  | two_capacities(Date)
  | two_readings(Date)
  | outside_curve(Date)

pub CalendarError is Shown {
  fn text(self) -> Text {
    match self {
      :no_periods => "the mill has no days of capacity"
      :two_capacities(date) => "two periods of capacity cover {date}"
      :two_readings(date) => "the sweetness curve has two points for {date}"
      :outside_curve(date) => "the sweetness curve doesn't reach {date}"
    }
  }
}

// Returns every day from the start of the first period to the end of the last. The mill is shut on
// a day between periods. Both lists may be in any order.
pub fn crushing_days(periods: [Period], readings: [Reading]) -> List<CrushingDay> {
  curve = readings.sorted_by(reading => reading.date)
  for at in 1..curve.size {
    if curve[at].date == curve[at - 1].date { fail CalendarError.two_readings(curve[at].date) }
  }

  in_order = periods.sorted_by(period => period.from)
  first = in_order.first() else fail CalendarError.no_periods
  var next: Int = first.from.day_number()
  var days = List<CrushingDay>()
  for period in in_order {
    if period.from.day_number() < next { fail CalendarError.two_capacities(period.from) }
    for number in next..=period.to.day_number() {
      date = Date.from_day_number(number)
      capacity = if date < period.from { 0 } else { period.loads }
      days.push(CrushingDay { date, capacity, sweetness: sweetness_on(curve, date) })
    }

    next = period.to.day_number() + 1
  }

  days
}

fn sweetness_on(curve: [Reading], date: Date) -> Percent {
  at = curve.partition_point(reading => reading.date < date)
  after = curve.get(at) else fail CalendarError.outside_curve(date)
  if after.date == date { return after.percent }

  before = curve.get(at - 1) else fail CalendarError.outside_curve(date)
  since = time.days_between(before.date, date)
  until = time.days_between(date, after.date)
  (before.percent * until + after.percent * since).div(since + until, :half_even)
}
