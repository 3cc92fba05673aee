// The terms that the claims about setbacks are worded in. None of this runs.
part of setbacks

// Which setbacks are accepted.

// Whether every name is known, no miss is repeated, and nobody is said to have missed more than
// they were allotted.
pub spec fn are_possible(
  setbacks: [Setback],
  allotted: [Request],
  growers: Names,
  groups: Names,
) -> Bool {
  (every setback in setbacks { has_known_names(setback, growers, groups) })
    and has_no_repeat(setbacks, growers)
    and every at, request in allotted {
      reported(setbacks, growers, at, :stoppage)
          + reported(setbacks, growers, at, :field)
          + reported(setbacks, growers, at, :choice)
        <= request.ready
    }
}

spec fn has_known_names(setback: Setback, growers: Names, groups: Names) -> Bool {
  match setback {
    :mill_stoppage(_) | :rain(Rain { group: none, .. }) => true
    :rain(Rain { group: some(group), .. }) | :breakdown(Breakdown { group, .. }) =>
      groups.find(group) is not none
    :missed(shortfall) => growers.find(shortfall.grower) is not none
  }
}

spec fn has_no_repeat(setbacks: [Setback], growers: Names) -> Bool {
  every at, later in setbacks {
    every earlier in 0..at { not is_same_miss(setbacks[earlier], later, growers) }
  }
}

spec fn is_same_miss(one: Setback, other: Setback, growers: Names) -> Bool {
  one is :missed(first)
    and other is :missed(second)
    and growers.find(first.grower) is some(grower)
    and growers.find(second.grower) == grower
    and first.cause == second.cause
}

spec fn Effect.is_miss(self, grower: Size, cause: Cause) -> Bool {
  self is :on_grower(at, shortfall) and at == grower and shortfall.cause == cause
}

// What they say.

// Whether each grower has just the misses that were reported, and those fit their allotment.
spec fn is_booked(
  booked: [Missed],
  allotted: [Request],
  setbacks: [Setback],
  growers: Names,
) -> Bool {
  booked.size == allotted.size and every at, lost in booked {
    lost.total() <= allotted[at].ready
      and lost.stoppage == reported(setbacks, growers, at, :stoppage)
      and lost.field == reported(setbacks, growers, at, :field)
      and lost.choice == reported(setbacks, growers, at, :choice)
  }
}

// Whether this is the capacity that the setbacks leave the mill and each group.
spec fn is_left(left: Capacity, planned: Capacity, setbacks: [Setback], groups: Names) -> Bool {
  left.mill == mill_left(planned.mill, setbacks)
    and left.groups.size == planned.groups.size
    and every group, limit in planned.groups {
      left.groups[group] == group_left(limit, setbacks, groups, group)
    }
}

// The loads that the setbacks say one grower missed, for causes that are owed with that priority.
pub spec fn reported(setbacks: [Setback], growers: Names, grower: Int, priority: Priority) -> Int {
  setbacks.sum(setback => reported_in(setback, growers, grower, priority))
}

spec fn reported_in(setback: Setback, growers: Names, grower: Int, priority: Priority) -> Int {
  :missed(shortfall) = setback else return 0
  is_theirs = growers.find(shortfall.grower) == grower
  if is_theirs and owed_as(shortfall.cause) == priority { shortfall.loads } else { 0 }
}

spec fn owed_as(cause: Cause) -> Priority {
  match cause {
    :mill_stoppage => :stoppage
    :rain | :breakdown => :field
    :choice => :choice
  }
}

// The capacity that the day's stoppages leave the mill.
pub spec fn mill_left(planned: Int, setbacks: [Setback]) -> Int {
  claim result <= planned
  claim every setback in setbacks {
    if setback is :mill_stoppage(stoppage) { result <= stoppage.capacity }
  }

  last = setbacks.last() else return planned
  before = mill_left(planned, setbacks[..setbacks.size - 1])
  if last is :mill_stoppage(stoppage) { min(before, stoppage.capacity) } else { before }
}

// The capacity that the day's rain and breakdowns leave one group.
pub spec fn group_left(planned: Int, setbacks: [Setback], groups: Names, group: Int) -> Int {
  claim result <= planned
  claim every setback in setbacks {
    if limit_on(setback, groups, group) is some(limit) { result <= limit }
  }

  last = setbacks.last() else return planned
  before = group_left(planned, setbacks[..setbacks.size - 1], groups, group)
  if limit_on(last, groups, group) is some(limit) { min(before, limit) } else { before }
}

spec fn limit_on(setback: Setback, groups: Names, group: Int) -> Loads? {
  match setback {
    :rain(Rain { group: none, capacity }) => capacity
    :rain(Rain { group: some(name), capacity }) if groups.find(name) == group => capacity
    :breakdown(Breakdown { group: name, capacity }) if groups.find(name) == group => capacity
    else => none
  }
}

// What gets through.

// The loads that each grower's group sent for them: those crushed, and those that the mill's
// capacity then turned away.
pub spec fn loads_sent(
  allotted: [Request],
  missed: [Missed],
  setbacks: [Setback],
  growers: Names,
) -> [Int] {
  range_list(0, min(allotted.size, missed.size)).map(
    at => allotted[at].ready
      - missed[at].field
      - missed[at].choice
      - reported(setbacks, growers, at, :stoppage)
  )
}

// The loads that the mill crushed for each grower, which are those that they delivered.
pub spec fn loads_crushed(allotted: [Request], missed: [Missed]) -> [Int] {
  range_list(0, min(allotted.size, missed.size)).map(at => allotted[at].ready - missed[at].total())
}

// Whether all of `other`'s loads that got through had their turn before the next of `loser`'s.
spec fn went_in_turn(requests: [Request], through: [Int], other: Size, loser: Size) -> Bool {
  through[other] == 0
    or requests[other].turn(other, through[other] - 1)
      <= requests[loser].turn(loser, through[loser])
}
