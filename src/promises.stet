// What the order of turns means for a grower who is kept waiting. These are worded from the
// accounts alone, so a mistake in how a turn is worked out can't hide in them.
import ./accounts { Account }
import ./sharing { Capacity, Request, allot, is_passed_over }
import ./turns

// While my cut cane waits, nobody who has taken my place is delivering standing cane.
pub proof fn cut_cane_goes_first(requests: [Request], capacity: Capacity, me: Size, other: Size) {
  require every request in requests { request.group < capacity.groups.size }
  require me < requests.size, other < requests.size

  spec allotted = allot(requests, capacity)
  claim if is_passed_over(requests, capacity, allotted, me, other)
      and allotted[me] < requests[me].account.cut {
    allotted[other] <= requests[other].account.cut
  }
}

// While I'm still owed a load from a mill stoppage, nobody who has taken my place is making up one
// that they missed by choice, unless theirs is cut and mine is standing.
pub proof fn stoppage_goes_before_choice(
  requests: [Request],
  capacity: Capacity,
  me: Size,
  other: Size,
) {
  require every request in requests { request.group < capacity.groups.size }
  require me < requests.size, other < requests.size

  spec allotted = allot(requests, capacity)
  spec mine = requests[me].account
  spec theirs = requests[other].account
  claim if is_passed_over(requests, capacity, allotted, me, other)
      and allotted[me] < mine.owed.stoppage {
    allotted[other] <= theirs.left() - theirs.owed.choice
      or (allotted[other] <= theirs.cut and allotted[me] >= mine.cut)
  }
}

// Nobody takes my place with an ordinary load of standing cane that puts them further through their
// crop than my next would put me. Each is measured at the middle of the load, and counts what was
// missed by choice.
pub proof fn growers_advance_together(
  requests: [Request],
  capacity: Capacity,
  me: Size,
  other: Size,
) {
  require every request in requests { request.group < capacity.groups.size }
  require me < requests.size, other < requests.size

  spec allotted = allot(requests, capacity)
  spec mine = requests[me].account
  spec theirs = requests[other].account
  spec my_next = 2 * (mine.delivered + mine.owed.choice + allotted[me]) + 1
  spec their_last = 2 * (theirs.delivered + theirs.owed.choice + allotted[other]) - 1
  claim if is_passed_over(requests, capacity, allotted, me, other)
      and is_ordinary_and_standing(mine, allotted[me])
      and is_ordinary_and_standing(theirs, allotted[other] - 1) {
    their_last * mine.estimate <= my_next * theirs.estimate
  } by {
    turns.rounding_keeps_order(their_last, theirs.estimate, my_next, mine.estimate)
  }
}

spec fn is_ordinary_and_standing(account: Account, ahead: Int) -> Bool {
  owed = account.owed
  max(account.cut, owed.stoppage + owed.field) <= ahead < account.left() - owed.choice
}
