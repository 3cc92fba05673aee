// The lemmas about setbacks.
part of setbacks

// If I enter any setback again, that's refused, or it changes nobody's misses and no capacity.
pub proof fn no_setback_counts_twice(
  setbacks: [Setback],
  again: Size,
  allotted: [Request],
  growers: Names,
  groups: Names,
) {
  require again < setbacks.size

  spec twice = setbacks + [setbacks[again]]
  claim if are_possible(twice, allotted, growers, groups) {
    every grower: Int, priority: Priority {
      reported(twice, growers, grower, priority) == reported(setbacks, growers, grower, priority)
    }
  }

  claim every planned: Int { mill_left(planned, twice) == mill_left(planned, setbacks) }
  claim every planned: Int, group: Int {
    group_left(planned, twice, groups, group) == group_left(planned, setbacks, groups, group)
  }
}

// Any lost load leaves a total below what was allotted, and so below a limit that had room for it.
// The totals of `coming` and `allotted` are over the same groups.
proof fn losses_lower_totals(allotted: [Request], coming: [Request], through: [Int]) {
  require coming.size == allotted.size, through.size == allotted.size
  require every at, request in allotted {
    coming[at].group == request.group and through[at] <= request.ready
  }

  spec ready = allotted.map(request => request.ready)
  claim every group: Int {
    group_total(coming, through, group) == group_total(allotted, through, group)
  }

  claim every at, request in allotted {
    if through[at] < request.ready {
      through.sum() < allotted.sum(other => other.ready)
        and group_total(allotted, through, request.group)
          < group_total(allotted, ready, request.group)
    }
  } by {
    sharing.one_fewer(allotted, allotted, through, ready, at)
  }
}
