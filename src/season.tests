import ./names { NameError }
import ./notices { GroupLoads, MillLoads }
import ./samples {
  Subject, UpTo12, UpTo2, cut, estimate, group, july, mill, miss, notice_on, small_mill,
}
import ./setbacks { Breakdown, Cause, MoreThanAllotted, Rain, Stoppage }

fn Season.loads(self) -> List<Loads> { @allotments().map(allotment => allotment.loads) }

fn Season.left(self) -> List<Loads> { @members.map(member => member.account.left()) }

fn Season.owed(self) -> List<Missed> { @members.map(member => member.account.owed) }

fn Season.gains(self) -> List<Tonnes> { @outcomes().map(outcome => outcome.gain) }

fn Season.finish(edit self) {
  while @today() is not none { _ = @close_day() }
}

test "growers advance together, and finish on the same day" {
  var season = Season.new(small_mill())
  for day in 1..=10 {
    expect season.today()?.date == july(day)
    expect season.close_day().deliveries.map(delivery => delivery.loads()) == [2, 3, 5]
  }

  expect season.left() == [0, 0, 0]
  expect season.close_day().deliveries == []
}

test "a crop of less than a load a day is spread over the season" {
  var season = Season.new(mill(10, 10, [group("All", 10, [("Large", 97), ("Small", 3)])]))
  var days = List<Int>()
  for day in 1..=10 {
    if season.loads()[1] > 0 { days.push(day) }
    _ = season.close_day()
  }

  expect days == [2, 6, 9]  // A sixth, a half and five sixths of the way through.
}

test "a season that's too short leaves everyone the same part of their crop" {
  var season = Season.new(small_mill(days: 9))
  season.finish()
  expect season.left() == [2, 3, 5]
  expect season.allotments() fails SeasonIsOver {}
  expect season.close_day() fails SeasonIsOver {}
}

test "a grower can't be in two groups" {
  expect Season.new(mill(1, 1, [
    group("A", 1, [("Ann", 1)]),
    group("B", 1, [("Ann", 1)]),
  ])) fails NameError.repeated(:grower, "Ann")
}

test "a stoppage is shared fairly, and restored the next day" {
  var season = Season.new(small_mill())
  report = season.close_day([:mill_stoppage(Stoppage { capacity: 4 })])
  expect report.deliveries.map(delivery => delivery.loads()) == [1, 1, 2]
  expect season.allotments().map(allotment => allotment.catch_up.stoppage) == [1, 2, 3]
  _ = season.close_day()
  expect season.owed() == [Missed {}, Missed {}, Missed {}]
}

test "a group catches up after rain as fast as its machines allow, until all are level" {
  var season = Season.new(small_mill())
  for _ in 0..2 { _ = season.close_day([:rain(Rain { group: "South" })]) }
  expect season.left() == [17, 25, 50]
  expect season.loads() == [1, 1, 8]
  for _ in 0..3 { _ = season.close_day() }
  expect season.left() == [12, 19, 31]  // 38 loads of the 100 are in.
}

test "rain that names no group falls on them all" {
  var season = Season.new(small_mill())
  _ = season.close_day([:rain(Rain { capacity: 1 })])
  expect season.owed() == [Missed { field: 2 }, Missed { field: 2 }, Missed { field: 4 }]
}

test "loads missed by choice wait until everyone's other loads are in" {
  var season = Season.new(small_mill())
  _ = season.close_day([miss("Ann", 2, :choice), miss("Bob", 2, :mill_stoppage)])
  expect season.allotments()[1].catch_up == Missed { stoppage: 2 }
  for _ in 0..9 { _ = season.close_day() }
  expect season.left() == [2, 1, 1]
  expect season.allotments()[0].catch_up == Missed { choice: 2 }
}

test "one grower's missed loads are owed under their cause" {
  (cause, owed) = each(
    (Cause.mill_stoppage, Missed { stoppage: 2 }),
    (Cause.rain, Missed { field: 2 }),
    (Cause.breakdown, Missed { field: 2 }),
    (Cause.choice, Missed { choice: 2 }),
  )

  var season = Season.new(small_mill())
  _ = season.close_day([miss("Bob", 2, cause)])
  expect season.owed() == [Missed {}, owed, Missed {}]
}

test "of two stoppages in a day, the lower sets the capacity" {
  (first, second) = each((4, 7), (7, 4))
  var season = Season.new(small_mill())
  report = season.close_day([
    :mill_stoppage(Stoppage { capacity: first }),
    :mill_stoppage(Stoppage { capacity: second }),
  ])

  expect report.deliveries.map(delivery => delivery.loads()) == [1, 1, 2]
}

test "of a group's rain and its breakdown, the lower sets the capacity" {
  (rain, breakdown) = each((1, 3), (3, 1))
  setbacks: List<Setback> = [
    :rain(Rain { group: each(none, some("South")), capacity: rain }),
    :breakdown(Breakdown { group: "South", capacity: breakdown }),
  ]

  var season = Season.new(small_mill())
  _ = season.close_day(if each(false, true) { setbacks.reversed() } else { setbacks })
  expect season.owed()[2] == Missed { field: 4 }
}

test "a load is lost at the first step that fails it, whatever the order of the setbacks" {
  setbacks: List<Setback> = [
    :mill_stoppage(Stoppage {}),
    :breakdown(Breakdown { group: "South", capacity: 1 }),
    miss("Ann", 1, :choice),
  ]

  var season = Season.new(small_mill())
  _ = season.close_day(if each(false, true) { setbacks.reversed() } else { setbacks })
  expect season.owed()
    == [Missed { stoppage: 1, choice: 1 }, Missed { stoppage: 3 }, Missed { stoppage: 1, field: 4 }]
}

test "a setback that can't be right is refused, and the day stays open" {
  var season = Season.new(small_mill())
  expect season.close_day([miss("Ann", 2, :rain), miss("Ann", 1, :choice)]) fails MoreThanAllotted {
    grower: "Ann",
    allotted: 2,
  }

  expect season.close_day([miss("Dee", 1, :rain)]) fails NameError.unknown(:grower, "Dee")
  expect season.close_day([:rain(Rain { group: "Ann" })]) fails NameError.unknown(:group, "Ann")
  expect season.today()?.date == july(1)
}

test "of several bad setbacks, a repeated miss is named, or else the first" {
  (too_many, nobody) = (miss("Ann", 3, :rain), miss("Dee", 1, :rain))
  nowhere = Setback.rain(Rain { group: "East" })
  once = miss("Bob", 1, :choice)

  var season = Season.new(small_mill())
  expect season.close_day([too_many, nobody, nowhere]) fails MoreThanAllotted { .. }
  expect season.close_day([nobody, nobody, nowhere, too_many]) fails NameError.unknown(:grower, _)
  expect season.close_day([nowhere, too_many, nobody]) fails NameError.unknown(:group, _)
  expect season.close_day([too_many, nobody, nowhere, once, once]) fails RepeatedMiss { .. }
}

test "cut cane goes first, within its group's capacity, and the others then draw level" {
  var season = Season.new(small_mill())
  season.note(cut("Ann", 10))
  expect season.loads() == [8, 0, 2]
  _ = season.close_day()
  expect season.allotments()[0].cut == 2
  for _ in 0..4 { _ = season.close_day() }
  expect season.left() == [10, 15, 25]
}

test "cut cane is what gets through a stoppage" {
  var season = Season.new(small_mill())
  season.note(cut("Ann", 2))
  report = season.close_day([:mill_stoppage(Stoppage { capacity: 2 })])
  expect report.deliveries.map(delivery => delivery.loads()) == [2, 0, 0]
}

test "capacity that's announced in time goes to others, and lasts one day" {
  var season = Season.new(small_mill())
  season.note(:group_capacity(GroupLoads { group: "South", loads: 0 }))
  season.note(:mill_capacity(MillLoads { loads: 5 }))
  expect season.loads() == [2, 3, 0]
  _ = season.close_day()
  expect season.capacity() == Capacity { mill: 10, groups: [8, 8] }
  expect season.loads() == [1, 2, 7]
}

test "a new estimate changes the shares" {
  var season = Season.new(small_mill())
  season.note(estimate("Ann", 120))
  expect season.loads() == [6, 2, 2]
}

test "a notice that contradicts the account is refused" {
  var season = Season.new(small_mill(days: 2))
  _ = season.close_day()
  expect season.note(cut("Ann", 19)) fails NoticeError.too_much_cut("Ann", 18)
  season.note(cut("Ann", 3))
  expect season.note(estimate("Ann", 4)) fails NoticeError.estimate_too_low("Ann", 5)
  season.note(estimate("Ann", 5))
  season.finish()
  expect season.note(cut("Ann", 0)) fails SeasonIsOver {}
}

test "growers who advance together neither gain nor lose" {
  var season = Season.new(small_mill())
  season.finish()
  expect season.gains() == [0, 0, 0]
  expect season.outcomes()[0] == Outcome {
    grower: "Ann",
    group: "North",
    delivered: 20,
    left: 0,
    sweetness: 13,
    sugar: 52,
    gain: 0,
  }
}

test "only loads that arrive count toward a gain" {
  var season = Season.new(small_mill())
  _ = season.close_day([miss("Cho", 5, :choice)])
  _ = season.close_day([miss("Ann", 2, :choice), miss("Bob", 3, :choice)])

  // Five loads came at 10% and five at 11%, and half a point of 20 tonnes is 0.1.
  expect season.gains() == [-0.2, -0.3, 0.5]
}

test "each grower's gain so far is valued at the caller's price" {
  var season = Season.new(small_mill())
  expect season.values(450) == [0, 0, 0]
  _ = season.close_day([miss("Cho", 5, :choice)])
  _ = season.close_day([miss("Ann", 2, :choice), miss("Bob", 3, :choice)])
  expect season.values(450) == [-90, -135, 225]
  expect season.values(0.1) == [-0.02, -0.03, 0.05]
}

test "an estimate that's corrected the same morning writes off nothing" {
  (cause, owed) =
    each((Cause.mill_stoppage, Missed { stoppage: 5 }), (Cause.choice, Missed { choice: 5 }))

  var season = Season.new(small_mill())
  _ = season.close_day([miss("Cho", 5, cause)])
  season.note(estimate("Cho", 0))
  season.note(estimate("Cho", 50))
  expect season.owed()[2] == owed
}

test "a notice that's replaced the same morning leaves no trace" (
  lost: [UpTo2; 3],
  earlier: List<UpTo12>,
  last: UpTo12,
) {
  var season = Season.new(mill(2, 6, [group("All", 6, [("Ann", 10)])]))
  _ = season.close_day([
    miss("Ann", lost[0], :mill_stoppage),
    miss("Ann", lost[1], :rain),
    miss("Ann", lost[2], :choice),
  ])

  subject = each(Subject.all)
  var corrected = copy season
  for loads in earlier + [last] {
    corrected.note(notice_on(subject, loads, cut_by: "Ann", group: "All")) catch NoticeError(_) {}
  }

  season.note(notice_on(subject, last, cut_by: "Ann", group: "All")) catch NoticeError(_) { return }
  expect corrected == season
}

// Ann's and Bob's parts are 4 loads each, and the mill takes just one part a day.
fn two_rounds() -> Season {
  Season.new(mill(9, 4, [group("All", 9, [("Ann", 8), ("Bob", 8)], rounds: 2)]))
}

test "a harvester stays until its next load, so a larger estimate can lengthen a visit" {
  var season = two_rounds()
  _ = season.close_day()
  expect season.loads() == [0, 4]
  season.note(estimate("Ann", 11))
  expect season.loads() == [2, 2]
}

test "a harvester doesn't turn back for a larger estimate" {
  var season = two_rounds()
  season.note(cut("Bob", 2))
  season.note(:mill_capacity(MillLoads { loads: 7 }))
  expect season.close_day().deliveries.map(delivery => delivery.loads()) == [4, 3]
  season.note(estimate("Ann", 16))
  expect season.loads() == [0, 4]
}

test "round loads keep their places in the morning's order when earlier ones are missed" {
  var season = Season.new(mill(1, 8, [
    group("North", 9, [("Ann", 2), ("Bob", 2)], rounds: 1),
    group("South", 9, [("Cho", 4)]),
  ]))

  report = season.close_day([miss("Ann", 2, :rain), :mill_stoppage(Stoppage { capacity: 3 })])
  expect report.deliveries.map(delivery => delivery.loads()) == [0, 1, 2]
}

test "only a group in rounds is limited to a billion loads in all" {
  growers: List<(Text, Loads)> = [("Ann", 999_999_990), ("Bob", 11)]
  expect Season.new(mill(1, 4, [group("All", 9, growers, rounds: 2)])) fails TooMuchCane {
    group: "All",
  }

  var season = Season.new(mill(1, 4, [group("All", 9, growers)]))
  season.note(estimate("Bob", 1_000_000_000))
  expect season.loads() == [2, 2]
}

test "an estimate can take a group in rounds up to its limit, and one that passes it changes nothing" {
  var season = Season.new(mill(1, 4, [
    group("North", 0, [("Cho", 1_000_000_000)], rounds: 1),
    group("South", 9, [("Ann", 999_999_990), ("Bob", 5)], rounds: 100),
  ]))

  season.note(estimate("Bob", 10))
  before = copy season
  expect season.note(estimate("Bob", 11)) fails NoticeError.estimate_too_high("Bob", 10)
  expect season == before
  season.note(estimate("Ann", 999_999_989))
  season.note(estimate("Bob", 11))
  expect season.loads() == [0, 4, 0]
}

test "a visit counts its round loads once, delivered or not, and only when their day is closed" {
  var season = two_rounds()
  season.note(:mill_capacity(MillLoads { loads: 3 }))
  expect season.visits() == []
  _ = season.close_day([:mill_stoppage(Stoppage {})])
  expect season.close_day([miss("Ann", 5, :rain)]) fails MoreThanAllotted { .. }
  _ = season.close_day()
  expect season.visits()
    == [Visit { group: "All", grower: "Ann", from: july(1), to: july(2), round: 1, loads: 4 }]
}
