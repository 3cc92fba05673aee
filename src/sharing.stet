// Shares out one day's capacity, a truckload at a time.
import ./accounts { Account, Loads }
import ./rounds { Schedule }
import ./turns { Line, Turn }

// The most truckloads that the mill, and each harvesting group, can handle in the day.
pub data Capacity { mill: Loads, groups: List<Loads> }

// One grower's call on the day's capacity, for the first `ready` loads of their queue. It has a
// schedule if their group is in rounds.
pub data Request { group: Size, account: Account, ready: Loads, schedule: Frozen<Schedule>? = none }
  where ready <= account.left() and turns.fits_group_crop(account, schedule)

internal fn Request.turn(self, grower: Size, ahead: Loads) -> Turn {
  require ahead < @account.left()

  turns.turn(@account, @schedule, grower, ahead)
}

// Returns each request's loads. Every load goes to whoever's turn is next, among the growers whose
// group still has room.
pub fn allot(requests: [Request], capacity: Capacity) -> List<Loads> {
  require every request in requests { request.group < capacity.groups.size }

  claim result.size == requests.size
  claim every grower, request in requests { result[grower] <= request.ready }
  claim result.sum() <= capacity.mill
  claim every group, limit in capacity.groups { group_total(requests, result, group) <= limit }

  // The mill only has room to spare when nobody can use it.
  claim result.sum() == capacity.mill or every grower, request in requests {
    result[grower] == request.ready or is_full(requests, capacity, result, request.group)
  }

  // Nobody jumps the queue. promises.stet says what that means for a grower.
  claim every waiter, request in requests {
    every served, other in requests {
      if is_passed_over(requests, capacity, result, waiter, served) {
        other.turn(served, result[served] - 1) <= request.turn(waiter, result[waiter])
      }
    }
  }

  var allotted = List<Loads>.filled(requests.size, 0)
  var mill_room = capacity.mill, group_room = copy capacity.groups
  var line = Line.new()
  for grower, request in requests {
    invariant every waiting: Turn {
      line.has(waiting) == (waiting.grower < grower and is_next(requests, allotted, waiting))
    }

    if request.ready > 0 { line.join(request.turn(grower, 0)) }
  }

  while mill_room > 0 {
    invariant allotted.sum() + mill_room == capacity.mill
    invariant every group, limit in capacity.groups {
      group_total(requests, allotted, group) + group_room[group] == limit
    }

    invariant every grower, request in requests { allotted[grower] <= request.ready }
    invariant every waiting: Turn {
      if line.has(waiting) { is_next(requests, allotted, waiting) }
    }

    invariant every grower, request in requests {
      if allotted[grower] < request.ready and group_room[request.group] > 0 {
        line.has(request.turn(grower, allotted[grower]))
      }
    }

    invariant every waiter, request in requests {
      every served, other in requests {
        if allotted[waiter] < request.ready
            and allotted[served] > 0
            and (request.group == other.group or group_room[request.group] > 0) {
          other.turn(served, allotted[served] - 1) <= request.turn(waiter, allotted[waiter])
        }
      }
    }

    next = line.serve() else break
    grower = next.grower
    request = requests[grower]
    if group_room[request.group] == 0 { continue }

    mill_room -= 1
    group_room[request.group] -= 1
    spec before = allotted
    allotted[grower] += 1
    proof one_more_load(requests, before, allotted, grower)
    if allotted[grower] < request.ready {
      proof turns.turns_rise(request.account, request.schedule, grower, allotted[grower])
      line.join(request.turn(grower, allotted[grower]))
    }
  }

  allotted
}

// Whether `waiter` has a load ready that could have gone in place of one that `served` was given.
pub spec fn is_passed_over(
  requests: [Request],
  capacity: Capacity,
  allotted: [Loads],
  waiter: Int,
  served: Int,
) -> Bool {
  count = min(requests.size, allotted.size)
  if not (0 <= waiter < count and 0 <= served < count) { return false }
  group = requests[waiter].group
  allotted[waiter] < requests[waiter].ready
    and allotted[served] > 0
    and (group == requests[served].group or not is_full(requests, capacity, allotted, group))
}

pub spec fn is_full(
  requests: [Request],
  capacity: Capacity,
  allotted: [Loads],
  group: Int,
) -> Bool {
  capacity.groups.get(group) is some(limit) and group_total(requests, allotted, group) == limit
}

// All that's allotted to the members of one group.
pub spec fn group_total(requests: [Request], allotted: [Int], group: Int) -> Int {
  range_list(0, requests.size).sum(grower => in_group(requests, allotted, group, grower))
}

spec fn in_group(requests: [Request], allotted: [Int], group: Int, grower: Int) -> Int {
  is_listed = 0 <= grower < min(requests.size, allotted.size)
  if is_listed and requests[grower].group == group { allotted[grower] } else { 0 }
}

// A load adds one to its own group's total, and nothing to any other's.
proof fn one_more_load(requests: [Request], before: [Loads], after: [Loads], grower: Int) {
  require 0 <= grower < requests.size, before.size == requests.size, after.size == requests.size
  require every at in 0..requests.size {
    after[at] == before[at] + if at == grower { 1 } else { 0 }
  }

  claim every group: Int {
    group_total(requests, after, group)
      == group_total(requests, before, group) + if group == requests[grower].group { 1 } else { 0 }
  } by {
    sum_differs_at(
      range_list(0, requests.size),
      grower,
      at => in_group(requests, before, group, at),
      at => in_group(requests, after, group, at),
    )
  }
}

// If nobody in a group has more loads than before, then nor has the group.
pub proof fn fewer_loads(a: [Request], b: [Request], fewer: [Int], more: [Int]) {
  require b.size == a.size, fewer.size == a.size, more.size == a.size
  require every at in 0..a.size { a[at].group == b[at].group and fewer[at] <= more[at] }

  claim every group: Int { group_total(b, fewer, group) <= group_total(a, more, group) }
}

// If one of them also has fewer, then so has their group, and so has the mill.
pub proof fn one_fewer(a: [Request], b: [Request], fewer: [Int], more: [Int], grower: Int) {
  require b.size == a.size, fewer.size == a.size, more.size == a.size
  require every at in 0..a.size { a[at].group == b[at].group and fewer[at] <= more[at] }
  require 0 <= grower < a.size, fewer[grower] < more[grower]

  claim fewer.sum() < more.sum()
  claim group_total(b, fewer, a[grower].group) < group_total(a, more, a[grower].group)
}

// A group's round loads are allotted in the order of its schedules, and within both capacities. Its
// growers' requests are side by side, from `first` on.
pub proof fn round_loads_go_in_order(
  requests: [Request],
  capacity: Capacity,
  group: Size,
  first: Size,
  farms: [Account],
  schedules: [Schedule],
) {
  spec end = first + farms.size

  require every request in requests { request.group < capacity.groups.size }
  require group < capacity.groups.size, end <= requests.size, schedules.size == farms.size
  require every at, request in requests { (request.group == group) == (first <= at < end) }
  require every farm, account in farms {
    requests[first + farm].account == account
      and requests[first + farm].ready == account.left()
      and requests[first + farm].schedule is some(schedule)
      and schedule == schedules[farm]
      and schedule.crop == schedules[0].crop
  }

  require allot(requests, capacity) returns _

  spec all = allot(requests, capacity)
  spec allotted = all[first..end]
  claim rounds.are_in_order(farms, schedules, allotted)
  claim allotted.sum() <= min(capacity.mill, capacity.groups[group])

  range_total(requests, all, group, first, end)
  prove every waiter, mine in farms {
    every served, theirs in farms {
      if mine.done(allotted[waiter]) < mine.estimate
          and theirs.done(allotted[served]) > theirs.done() {
        schedules[served].place(theirs.done(allotted[served]) - 1)
          <= schedules[waiter].place(mine.done(allotted[waiter]))
      }
    }
  } by {
    prove requests[first + served].turn(first + served, allotted[served] - 1)
      <= requests[first + waiter].turn(first + waiter, allotted[waiter])
    prove mine.is_round_load(allotted[waiter]) and theirs.is_round_load(allotted[served] - 1)
    prove theirs.done(allotted[served]) - 1 == theirs.done(allotted[served] - 1)
    turns.rounding_keeps_order(
      2 * schedules[served].place(theirs.done(allotted[served] - 1)) + 1,
      schedules[0].crop,
      2 * schedules[waiter].place(mine.done(allotted[waiter])) + 1,
      schedules[0].crop,
    )
  }
}

proof fn range_total(requests: [Request], allotted: [Loads], group: Int, first: Int, end: Int) {
  require 0 <= first <= end <= requests.size, allotted.size == requests.size
  require every at, request in requests { (request.group == group) == (first <= at < end) }

  claim group_total(requests, allotted, group) == allotted[first..end].sum()

  prove every count in 0..=requests.size {
    range_list(0, count).sum(grower => in_group(requests, allotted, group, grower))
      == allotted[min(first, count)..min(end, count)].sum()
  }
}

// Whether this is the turn of a grower's first load that's ready and not yet allotted.
spec fn is_next(requests: [Request], allotted: [Loads], waiting: Turn) -> Bool {
  grower = waiting.grower
  grower < requests.size
    and grower < allotted.size
    and allotted[grower] < requests[grower].ready
    and waiting == requests[grower].turn(grower, allotted[grower])
}
