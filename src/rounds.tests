import ./accounts { Missed }

const first_stop = Stop { round: 1, farm: 0 }

fn untouched(estimates: [Loads]) -> List<Account> { estimates.map(loads => Account.new(loads)) }

// Each stint's round, farm and loads.
fn outline(stints: [Stint]) -> List<(Int, Int, Int)> {
  stints.map(stint => (Int(stint.stop.round), Int(stint.stop.farm), stint.until - stint.from))
}

test "a part is rounded up, and is the whole crop from the last round on" {
  expect List.filled_by(5, at => part(10, at + 1, 3)) == [4, 7, 10, 10, 10]
  expect (part(0, 1, 3), part(1, 1, 100), part(1_000_000_000, 99, 100)) == (0, 1, 990_000_000)
}

test "the route goes out in the order listed, and comes back in reverse" {
  expect outline(route(untouched([8, 4, 5]), 2, first_stop, 99))
    == [(1, 0, 4), (1, 1, 2), (1, 2, 3), (2, 2, 2), (2, 1, 2), (2, 0, 4)]
}

test "the route ends when there's no more room, even in the middle of a part" {
  expect route(untouched([8, 4, 5]), 2, first_stop, 5) == [
    Stint { stop: first_stop, from: 0, until: 4, others: 0 },
    Stint { stop: Stop { round: 1, farm: 1 }, from: 0, until: 1, others: 4 },
  ]
}

test "a farm whose part is finished is passed by, and cut cane and owed loads count toward it" {
  var farms = untouched([8, 0, 8, 8])
  farms[0].set_cut(5)
  farms[2].settle(3, Missed { stoppage: 1, field: 1, choice: 1 })
  expect outline(route(farms, 2, first_stop, 99))
    == [(1, 2, 1), (1, 3, 4), (2, 3, 4), (2, 2, 4), (2, 0, 3)]
}

test "a farm that was passed waits for its next visit, even after the last round" {
  expect outline(route(untouched([2, 4]), 2, Stop { round: 2, farm: 0 }, 99))
    == [(2, 0, 2), (3, 1, 4)]
}

test "a group with no round loads has no route" {
  expect route(untouched([]), 1, first_stop, 9) == []
  expect route(untouched([0, 0]), 100, first_stop, 9) == []
}

test "each round load has its place among the group's, and those beyond the route come last" {
  farms = untouched([4, 6])
  [ann, bob] = Harvester.new(2, 0, 2).plan(farms, 9) else panic("there are two farms")
  expect List.filled_by(4, done => ann.place(done)) == [0, 1, 8, 13]
  expect List.filled_by(6, done => bob.place(done)) == [2, 3, 4, 5, 6, 7]
}
