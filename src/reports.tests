import ./accounts { Missed }
import ./calendar { CrushingDay }
import ./samples { july }
import ./season { Allotment, Delivery }

// No two figures are the same, so that none can stand in for another.
test "each figure of an allotment is under its own heading" {
  allotment = Allotment {
    grower: "Ann",
    group: "North",
    loads: 50,
    cut: 1,
    catch_up: Missed { stoppage: 2, field: 3, choice: 4 },
  }

  report = DayReport {
    day: CrushingDay { date: july(9), capacity: 60, sweetness: 12 },
    deliveries: [Delivery { allotment, missed: Missed { stoppage: 5, field: 6, choice: 7 } }],
  }

  expect allotments([report]).csv().lines() == [
    "date,group,grower,allotted,cut,stoppage,field,choice,delivered",
    "2027-07-09,North,Ann,50,1,2,3,4,32",
  ]
}
