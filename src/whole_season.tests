// Runs generated seasons, and checks the rules on what a user of the library is told.
import ./accounts { Loads }
import ./notices { GroupLoads, GrowerLoads, MillLoads }
import ./samples { UpTo12, UpTo40, estimate, group, mill, miss }
import ./season { Allotment, Season }
import ./setbacks { Breakdown, Cause, Rain, Setback, Stoppage }

type Who = Int where 0 <= it <= 3

const growers: List<Text> = ["Ann", "Bob", "Cho", "Dee"]

fn group_of(who: Who) -> Str {
  if who < 2 { "North" } else { "South" }
}

data Day {
  mill: UpTo12,
  north: UpTo12,
  cut: (Who, UpTo12)?,
  new_estimate: (Who, UpTo40)?,
  stoppage: UpTo12?,
  rain: UpTo12?,
  south_breakdown: UpTo12?,
  shortfall: (Who, UpTo12, Cause)?,
}

type Days = List<Day> where it.size <= 31

const south_capacity = 6

fn Day.setbacks(self, allotments: [Allotment]) -> List<Setback> {
  var setbacks = List<Setback>()
  if @stoppage is some(capacity) { setbacks.push(:mill_stoppage(Stoppage { capacity })) }
  if @rain is some(capacity) { setbacks.push(:rain(Rain { capacity })) }
  if @south_breakdown is some(capacity) {
    setbacks.push(:breakdown(Breakdown { group: "South", capacity }))
  }

  if @shortfall is some((who, loads, cause)) {
    setbacks.push(miss(growers[who], min(loads, allotments[who].loads), cause))
  }

  setbacks
}

test "whatever happens, capacity is kept to and every load is accounted for" (
  crops: [UpTo40; 4],
  days: Days,
) {
  var season = Season.new(mill(31, 10, [
    group("North", 9, [("Ann", crops[0]), ("Bob", crops[1])]),
    group("South", south_capacity, [("Cho", crops[2]), ("Dee", crops[3])]),
  ]))

  // The test keeps its own books.
  var left = crops.map(crop => Int(crop)), delivered = [0; 4], cut = [0; 4]
  for day in days {
    season.note(:mill_capacity(MillLoads { loads: day.mill }))
    season.note(:group_capacity(GroupLoads { group: "North", loads: day.north }))
    if day.new_estimate is some((who, standing)) {
      left[who] = cut[who] + standing
      season.note(estimate(growers[who], delivered[who] + left[who]))
    }

    if day.cut is some((who, loads)) {
      cut[who] = min(loads, left[who])
      season.note(:cut(GrowerLoads { grower: growers[who], loads: cut[who] }))
    }

    allotments = season.allotments()
    north = allotments[0].loads + allotments[1].loads
    south = allotments[2].loads + allotments[3].loads
    expect north <= day.north and south <= south_capacity
    expect north + south
      == min(day.mill, min(day.north, left[0] + left[1]) + min(south_capacity, left[2] + left[3]))
    cut_first = min(day.north, cut[0] + cut[1]) + min(south_capacity, cut[2] + cut[3])
    expect allotments.sum(allotment => allotment.cut) == min(day.mill, cut_first)

    var arrived = [0, 0]
    for delivery in season.close_day(day.setbacks(allotments)).deliveries {
      who = growers.find(delivery.allotment.grower) else panic("a grower has one of the names")
      expect delivery.allotment == allotments[who] and delivery.allotment.group == group_of(who)
      arrived[who / 2] += delivery.loads()
      delivered[who] += delivery.loads()
      left[who] -= delivery.loads()
      cut[who] = max(cut[who] - delivery.loads(), 0)
    }

    // The setbacks cost just what they had to.
    var could_come = [north, south]
    if day.shortfall is some((who, loads, _)) {
      could_come[who / 2] -= min(loads, allotments[who].loads)
    }

    for edit loads in could_come { loads = min(loads, day.rain else loads) }
    could_come[1] = min(could_come[1], day.south_breakdown else could_come[1])
    expect arrived[0] <= could_come[0] and arrived[1] <= could_come[1]
    expect arrived.sum() == min(could_come.sum(), day.stoppage else day.mill)

    for who, outcome in season.outcomes() {
      expect (outcome.delivered, outcome.left) == (delivered[who], left[who])
    }
  }
}

test "on a smooth season, no two growers are ever more than half a load each apart" (
  crops: List<UpTo40>,
  daily: UpTo12,
) {
  members = List.filled_by(crops.size, at => ("Grower {at}", Loads(crops[at])))
  var season = Season.new(mill(31, daily, [group("All", daily, members)]))
  while season.today() is not none {
    _ = season.close_day()
    outcomes = season.outcomes()
    for a, first in outcomes {
      for b, second in outcomes {
        expect (2 * first.delivered - 1) * crops[b] <= (2 * second.delivered + 1) * crops[a]
      }
    }
  }
}
