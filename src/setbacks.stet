// What can go wrong after a day's allotments are issued, and whose loads it costs.
import json { Json }
import ./accounts { Loads, Missed }
import ./names { Names }
import ./sharing { Capacity, Request, group_total }

pub type Setback = mill_stoppage(Stoppage) | rain(Rain) | breakdown(Breakdown) | missed(Shortfall)

pub Setback is Json { tag = :member("type") }

// In each of these three, `capacity` is how many loads could still be handled that day.
pub data Stoppage { capacity: Loads = 0 }

// With no group, it applies to each of them.
pub data Rain { group: Text? = none, capacity: Loads = 0 }
pub data Breakdown { group: Text, capacity: Loads = 0 }

// Loads that one grower is known to have missed.
pub data Shortfall { grower: Text, loads: Loads, cause: Cause }

pub type Cause = mill_stoppage | rain | breakdown | choice

pub data MoreThanAllotted { grower: Text, allotted: Loads }

pub MoreThanAllotted is Shown {
  fn text(self) -> Text {
    "\"{@grower}\" can't miss more than the {@allotted.with_noun("load", "loads")} allotted"
  }
}

// Returns what each grower missed of their allotment, which is their request's `ready`.
//
// A load is lost at the first step that fails it: the grower, then the group's machines, and then
// the mill. So a grower who stays home during a stoppage isn't owed those loads by the mill. What
// capacity remains is shared by the usual order of turns.
pub fn missed_loads(
  allotted: [Request],
  planned: Capacity,
  setbacks: [Setback],
  growers: Names,
  groups: Names,
) -> List<Missed> {
  claim if succeeds {
    result.size == allotted.size
      and every at, request in allotted { result[at].total() <= request.ready }
  }

  // What arrives fits the capacity that the setbacks left.
  claim if succeeds {
    arrivals(allotted, result).sum() <= mill_left(planned.mill, setbacks)
  }

  claim if succeeds {
    every group, limit in planned.groups {
      group_total(allotted, arrivals(allotted, result), group)
        <= group_left(limit, setbacks, groups, group)
    }
  }

  var missed = List.filled(allotted.size, Missed {})
  var coming = copy allotted, actual = planned
  for done, setback in setbacks {
    invariant every at, request in allotted {
      coming[at].group == request.group and coming[at].ready + missed[at].total() == request.ready
    }

    invariant actual.mill == mill_left(planned.mill, setbacks[..done])
    invariant actual.groups.size == planned.groups.size
    invariant every group, limit in planned.groups {
      actual.groups[group] == group_left(limit, setbacks[..done], groups, group)
    }

    match setback {
      :mill_stoppage(stoppage) => actual.mill = min(actual.mill, stoppage.capacity)
      :rain(Rain { group: none, capacity }) => for edit limit in actual.groups {
        limit = min(limit, capacity)
      }
      :rain(Rain { group: some(group), capacity }) | :breakdown(Breakdown { group, capacity }) => {
        edit limit = actual.groups[groups.position(group)]
        limit = min(limit, capacity)
      }
      :missed(shortfall) => {
        at = growers.position(shortfall.grower)
        if shortfall.loads > coming[at].ready {
          fail MoreThanAllotted { grower: shortfall.grower, allotted: allotted[at].ready }
        }

        coming[at].ready -= shortfall.loads
        match shortfall.cause {
          :mill_stoppage => missed[at].stoppage += shortfall.loads
          :rain | :breakdown => missed[at].field += shortfall.loads
          :choice => missed[at].choice += shortfall.loads
        }
      }
    }
  }

  (hauled, crushed) = haul_and_crush(coming, planned.mill, actual)
  all_missed = List.filled_by(allotted.size, at => Missed {
    stoppage: missed[at].stoppage + hauled[at] - crushed[at],
    field: missed[at].field + coming[at].ready - hauled[at],
    choice: missed[at].choice,
  })

  prove arrivals(allotted, all_missed) == crushed
  proof sharing.fewer_loads(coming, allotted, crushed, crushed)
  all_missed
}

// Returns the loads of each grower that their group can still send, and then those of them that the
// mill can still crush.
fn haul_and_crush(
  coming: [Request],
  planned_mill: Loads,
  actual: Capacity,
) -> (List<Loads>, List<Loads>) {
  spec sent = result.0
  spec taken = result.1
  claim sent.size == coming.size and taken.size == coming.size
  claim every at, request in coming { taken[at] <= sent[at] <= request.ready }
  claim taken.sum() <= actual.mill
  claim every group, limit in actual.groups { group_total(coming, taken, group) <= limit }

  hauled = sharing.allot(coming, Capacity { mill: planned_mill, groups: actual.groups })
  at_mill = List.filled_by(coming.size, at => Request { ..coming[at], ready: hauled[at] })
  crushed = sharing.allot(at_mill, actual)
  proof sharing.fewer_loads(at_mill, coming, crushed, crushed)
  (hauled, crushed)
}

// The loads that each grower delivered.
pub spec fn arrivals(allotted: [Request], missed: [Missed]) -> [Int] {
  range_list(0, min(allotted.size, missed.size)).map(at => allotted[at].ready - missed[at].total())
}

// The capacity that the day's stoppages leave the mill.
pub spec fn mill_left(planned: Int, setbacks: [Setback]) -> Int {
  claim result <= planned
  claim every setback in setbacks {
    if setback is :mill_stoppage(stoppage) { result <= stoppage.capacity }
  }

  last = setbacks.last() else return planned
  before = mill_left(planned, setbacks[..setbacks.size - 1])
  if last is :mill_stoppage(stoppage) { min(before, stoppage.capacity) } else { before }
}

// The capacity that the day's rain and breakdowns leave one group.
pub spec fn group_left(planned: Int, setbacks: [Setback], groups: Names, group: Int) -> Int {
  claim result <= planned
  claim every setback in setbacks {
    if limit_on(setback, groups, group) is some(limit) { result <= limit }
  }

  last = setbacks.last() else return planned
  before = group_left(planned, setbacks[..setbacks.size - 1], groups, group)
  if limit_on(last, groups, group) is some(limit) { min(before, limit) } else { before }
}

spec fn limit_on(setback: Setback, groups: Names, group: Int) -> Loads? {
  match setback {
    :rain(Rain { group: none, capacity }) => capacity
    :rain(Rain { group: some(name), capacity })
      | :breakdown(Breakdown { group: name, capacity }) => if groups.find(name) == group {
        capacity
      } else {
        none
      }
    :mill_stoppage(_) | :missed(_) => none
  }
}
