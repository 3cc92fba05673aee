import ./accounts { Missed }
import ./rounds { Harvester, Rounds }
import ./samples { UpTo4, UpTo40 }

// A grower who has had some allotments, and asks for all that's left.
fn grower(
  estimate: Loads,
  delivered: Loads = 0,
  missed: Missed = Missed {},
  cut: Loads = 0,
  group: Size = 0,
) -> Request {
  var account = Account.new(estimate)
  account.settle(delivered + missed.total(), missed)
  account.set_cut(cut)
  Request { group, account, ready: account.left() }
}

fn share(requests: [Request], mill: Loads) -> List<Loads> {
  allot(requests, Capacity { mill, groups: [1_000] })
}

test "shares follow the size of the crop" {
  expect share([grower(100), grower(300), grower(600)], 10) == [1, 3, 6]
}

test "whoever is behind goes first" {
  expect share([grower(100, delivered: 10), grower(100, delivered: 4)], 10) == [2, 8]
}

test "a tie goes to the grower who is listed first" {
  expect share([grower(10), grower(10)], 3) == [2, 1]
}

test "what a full group can't use goes to the others" {
  requests = [grower(100), grower(100), grower(100, group: 1)]
  expect allot(requests, Capacity { mill: 30, groups: [4, 50] }) == [2, 2, 26]
}

test "nobody gets more than they have" {
  expect share([grower(3), grower(0), grower(5, delivered: 5)], 10) == [3, 0, 0]
  expect share([], 10) == []
}

test "the order is cut cane, stoppage, rain, ordinary loads and then choice" {
  requests = [
    grower(1, missed: Missed { choice: 1 }),
    grower(10, delivered: 9),
    grower(20, delivered: 19, missed: Missed { field: 1 }),
    grower(30, delivered: 29, missed: Missed { stoppage: 1 }),
    grower(40, delivered: 39, missed: Missed { choice: 1 }, cut: 1),
  ]

  for mill in 0..=5 {
    expect share(requests, mill)
      == List<Loads>.filled_by(5, at => if at >= 5 - mill { 1 } else { 0 })
  }
}

test "among cut cane, a stoppage is restored before a choice" {
  skipper = grower(100, missed: Missed { choice: 3 }, cut: 3)
  stopped = grower(100, delivered: 50, missed: Missed { stoppage: 3 }, cut: 3)
  expect share([skipper, stopped], 4) == [1, 3]
}

test "skipping loads earns no extra turns" {
  expect share([grower(100, missed: Missed { choice: 10 }), grower(100, delivered: 10)], 10)
    == [5, 5]
}

test "progress is compared exactly in the largest crops" {
  nearly_done = grower(1_000_000_000, delivered: 999_999_999)
  a_little_behind = grower(999_999_999, delivered: 999_999_998)
  expect share([nearly_done, a_little_behind], 1) == [0, 1]
}

// The same growers, as a group whose harvester is about to set out.
fn in_rounds(count: Rounds, requests: [Request]) -> List<Request> {
  farms = requests.map(request => request.account)
  schedules = Harvester.new(count, 0, farms.size).plan(farms, 1_000)
  List.filled_by(requests.size, at => Request {
    ..requests[at],
    schedule: Frozen.of(schedules[at]),
  })
}

test "round loads follow the route" {
  requests = in_rounds(2, [grower(8), grower(4), grower(5)])
  expect share(requests, 5) == [4, 1, 0]
  expect share(requests, 12) == [4, 3, 5]
}

test "a group in rounds competes as one grower, and a tie goes to whoever is listed first" {
  group = in_rounds(1, [grower(6), grower(6)])
  expect share(group + [grower(12)], 15) == [6, 2, 7]
  expect share([grower(12)] + group, 15) == [8, 6, 1]
}

test "cut cane and owed loads don't wait for the harvester, and skipped ones still go last" {
  requests = in_rounds(1, [
    grower(4, missed: Missed { choice: 1 }),
    grower(4, missed: Missed { field: 1 }),
    grower(4, cut: 2),
  ])

  expect share(requests, 4) == [1, 1, 2]
  expect share(requests, 11) == [3, 4, 4]
}

test "a group's progress is compared exactly in the largest crops" {
  group = in_rounds(1, [grower(999_999_990, delivered: 999_999_990), grower(10, delivered: 9)])
  expect share(group + [grower(999_999_999, delivered: 999_999_998)], 1) == [0, 0, 1]
}

data Farm {
  is_in_second_group: Bool,
  delivered: UpTo4,
  stoppage: UpTo4,
  field: UpTo4,
  ordinary: UpTo4,
  choice: UpTo4,
  cut: UpTo4,
}

fn Farm.left(self) -> Int { @stoppage + @field + @ordinary + @choice }

fn Farm.group(self) -> Size {
  if @is_in_second_group { 1 } else { 0 }
}

// Lists every load of every farm, sorts them all, and takes each one that fits.
fn model(farms: [Farm], mill: Int, groups: [Int]) -> List<Int> {
  var loads = List<(Bool, Int, F64, Int)>()
  for at, farm in farms {
    var ahead = 0
    for rank, count in [farm.stoppage, farm.field, farm.ordinary, farm.choice] {
      for _ in 0..count {
        done = farm.delivered + ahead + if rank == 3 { 0 } else { farm.choice }
        loads.push(
          (ahead >= farm.cut, rank, (F64(done) + 0.5) / F64(farm.delivered + farm.left()), at)
        )
        ahead += 1
      }
    }
  }

  var given = List.filled(farms.size, 0), by_group = [0, 0]
  for (_, _, _, at) in loads.sorted_by(load => load) {
    group = farms[at].group()
    if given.sum() < mill and by_group[group] < groups[group] {
      given[at] += 1
      by_group[group] += 1
    }
  }

  given
}

test "matches a model that sorts every load" (
  farms: List<Farm>,
  mill: UpTo40,
  a: UpTo40,
  b: UpTo40,
) {
  requests = farms.map(
    farm => grower(
      farm.delivered + farm.left(),
      farm.delivered,
      Missed { stoppage: farm.stoppage, field: farm.field, choice: farm.choice },
      min(farm.cut, farm.left()),
      farm.group(),
    )
  )

  allotted = allot(requests, Capacity { mill, groups: [a, b] })
  expect allotted.map(loads => Int(loads)) == model(farms, mill, [a, b])
}
