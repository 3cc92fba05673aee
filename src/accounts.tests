fn Account.queue(self) -> List<Priority> { List.filled_by(@left(), ahead => @priority(ahead)) }

test "missed loads queue by their reason" {
  var account = Account.new(6)
  account.settle(4, Missed { stoppage: 1, field: 1, choice: 1 })
  expect account.delivered == 1
  expect account.queue() == [:stoppage, :field, :ordinary, :ordinary, :choice]
  expect account.catch_up(3) == Missed { stoppage: 1, field: 1 }
  expect account.catch_up(5) == account.owed
}

test "a load that's lost twice is owed once" {
  var account = Account.new(10)
  account.settle(3, Missed { stoppage: 3 })
  account.settle(3, Missed { stoppage: 3 })
  expect account.owed == Missed { stoppage: 3 }
}

test "a restored load that the grower then skips goes to the back" {
  var account = Account.new(3)
  account.settle(1, Missed { stoppage: 1 })
  account.settle(1, Missed { choice: 1 })
  expect account.queue() == [:ordinary, :ordinary, :choice]
}

test "cut cane is delivered first, and stays cut until it is" {
  var account = Account.new(10)
  account.set_cut(4)
  account.settle(5, Missed { field: 2 })
  expect account.cut == 1
  account.settle(3, Missed {})
  expect account.cut == 0
}

test "a smaller estimate loses ordinary loads first, and a stoppage's last" {
  var account = Account.new(10)
  account.settle(4, Missed { stoppage: 1, field: 1, choice: 1 })
  debts = account.owed
  account.set_estimate(4, debts)
  expect account.queue() == [:stoppage, :field, :choice]
  account.set_estimate(3, debts)
  expect account.queue() == [:stoppage, :field]
  account.set_estimate(2, debts)
  expect account.queue() == [:stoppage]
}
