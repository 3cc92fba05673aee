fn Account.queue(self) -> List<Priority> { List.filled_by(@left(), ahead => @priority(ahead)) }

test "missed loads queue by their reason" {
  var account = Account.new(6)
  account.settle(4, Missed { stoppage: 1, field: 1, choice: 1 })
  expect account.delivered == 1
  expect account.queue() == [:stoppage, :field, :ordinary, :ordinary, :choice]
  expect account.catch_up(3) == Missed { stoppage: 1, field: 1 }
  expect account.catch_up(5) == account.owed
}

test "a load that's lost twice is owed once" {
  var account = Account.new(10)
  account.settle(3, Missed { stoppage: 3 })
  account.settle(3, Missed { stoppage: 3 })
  expect account.owed == Missed { stoppage: 3 }
}

test "a restored load that the grower then skips goes to the back" {
  var account = Account.new(3)
  account.settle(1, Missed { stoppage: 1 })
  account.settle(1, Missed { choice: 1 })
  expect account.queue() == [:ordinary, :ordinary, :choice]
}

test "cut cane is delivered first, and stays cut until it is" {
  var account = Account.new(10)
  account.set_cut(4)
  account.settle(5, Missed { field: 2 })
  expect account.cut == 1
  account.settle(3, Missed {})
  expect account.cut == 0
}

test "a smaller estimate loses ordinary loads first, and a stoppage's last" {
  var account = Account.new(10)
  account.settle(4, Missed { stoppage: 1, field: 1, choice: 1 })
  opening = account
  account.set_estimate(4, opening)
  expect account.queue() == [:stoppage, :field, :choice]
  account.set_estimate(3, opening)
  expect account.queue() == [:stoppage, :field]
  account.set_estimate(2, opening)
  expect account.queue() == [:stoppage]
}

// Each call stands for another day.
fn Account.revise(edit self, estimate: Loads) { @set_estimate(estimate, self) }

test "a dropped load takes no owed load's place, however urgent it is" {
  var account = Account.new(10)
  account.settle(5, Missed { stoppage: 5 })
  account.revise(2)
  account.settle(2, Missed { choice: 2 })
  account.revise(2)
  expect account.queue() == [:choice, :choice]
  account.revise(6)
  expect account.queue() == [:stoppage, :stoppage, :stoppage, :ordinary, :choice, :choice]
}

test "a load that has come back is remembered again if it's dropped again, and only once" {
  var account = Account.new(most_loads)
  account.settle(most_loads, Missed { field: most_loads })
  for _ in 0..3 {
    account.revise(0)
    expect (account.owed, account.dropped) == (Missed {}, Missed { field: most_loads })
    account.revise(most_loads)
    expect (account.owed, account.dropped) == (Missed { field: most_loads }, Missed {})
  }
}

test "all of a crop counts as done, except the round loads that aren't allotted" {
  var account = Account.new(10)
  account.settle(4, Missed { stoppage: 1, field: 1, choice: 1 })
  cut = each(0..=9)
  account.set_cut(cut)
  round_loads = List.filled_by(9, ahead => account.is_round_load(ahead))
  expect round_loads == List.filled_by(9, ahead => max(cut, 2) <= ahead < 8)
  for allotted in 0..=9 {
    expect account.done(allotted) == 10 - round_loads[allotted..].count(is_one => is_one)
  }
}
