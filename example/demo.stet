// Drives the library directly: two growers, and a stoppage on the first of three days.
import cane_shares { Group, Grower, GrowerLoads, Mill, Period, Reading, Season, Stoppage }
import time { Date }

fn july(day: Int) -> Date { Date.of(2027, 7, day) else panic("July has no such day") }

fn main() {
  growers: List<Grower> = [
    Grower { name: "Ann", estimate: 8 },
    Grower { name: "Bob", estimate: 16 },
  ]
  var season = Season.new(Mill {
    tonnes_per_load: 24,
    capacity: [Period { from: july(1), to: july(3), loads: 10 }],
    sweetness: [Reading { date: july(1), percent: 11 }, Reading { date: july(3), percent: 14 }],
    groups: [Group { name: "River", capacity: 12, growers }],
  })

  // The mill stops after four loads, and the next morning Ann has five lying cut.
  _ = season.close_day([:mill_stoppage(Stoppage { capacity: 4 })])
  season.note(:cut(GrowerLoads { grower: "Ann", loads: 5 }))
  for allotment in season.allotments() {
    Console.print("{allotment.grower} sends {allotment.loads} loads today")
  }

  while season.today() is not none { _ = season.close_day() }
  for outcome in season.outcomes() {
    Console.print("{outcome.grower} gained {outcome.gain} tonnes of sugar")
  }
}
