// What can go wrong after a day's allotments are issued, and whose loads it costs.
import json { Json }
import ./accounts { Loads, Missed }
import ./names { Names }
import ./sharing { Capacity, Request }

pub type Setback = mill_stoppage(Stoppage) | rain(Rain) | breakdown(Breakdown) | missed(Shortfall)

pub Setback is Json { tag = :member("type") }

// In each of these three, `capacity` is how many loads could still be handled that day.
pub data Stoppage { capacity: Loads = 0 }

// With no group, it applies to each of them.
pub data Rain { group: Text? = none, capacity: Loads = 0 }
pub data Breakdown { group: Text, capacity: Loads = 0 }

// Loads that one grower is known to have missed.
pub data Shortfall { grower: Text, loads: Loads, cause: Cause }

pub type Cause = mill_stoppage | rain | breakdown | choice

pub data MoreThanAllotted { grower: Text, allotted: Loads }

pub MoreThanAllotted is Shown {
  fn text(self) -> Text {
    "\"{@grower}\" can't miss more than the {@allotted.with_noun("load", "loads")} allotted"
  }
}

// Returns what each grower missed of their allotment, which is their request's `ready`.
//
// A load is lost at the first step that fails it: the grower, then the group's machines, and then
// the mill. So a grower who stays home during a stoppage isn't owed those loads by the mill. What
// capacity remains is shared by the usual order of turns.
pub fn missed_loads(
  allotted: [Request],
  planned: Capacity,
  setbacks: [Setback],
  growers: Names,
  groups: Names,
) -> List<Missed> {
  var missed = List.filled(allotted.size, Missed {})
  var coming = copy allotted, actual = planned
  for setback in setbacks {
    match setback {
      :mill_stoppage(stoppage) => actual.mill = min(actual.mill, stoppage.capacity)
      :rain(Rain { group: none, capacity }) => for edit limit in actual.groups {
        limit = min(limit, capacity)
      }
      :rain(Rain { group: some(group), capacity }) | :breakdown(Breakdown { group, capacity }) => {
        edit limit = actual.groups[groups.position(group)]
        limit = min(limit, capacity)
      }
      :missed(shortfall) => {
        at = growers.position(shortfall.grower)
        if shortfall.loads > coming[at].ready {
          fail MoreThanAllotted { grower: shortfall.grower, allotted: allotted[at].ready }
        }

        coming[at].ready -= shortfall.loads
        match shortfall.cause {
          :mill_stoppage => missed[at].stoppage += shortfall.loads
          :rain | :breakdown => missed[at].field += shortfall.loads
          :choice => missed[at].choice += shortfall.loads
        }
      }
    }
  }

  for at, hauled in sharing.allot(coming, Capacity { mill: planned.mill, groups: actual.groups }) {
    missed[at].field += coming[at].ready - hauled
    coming[at].ready = hauled
  }

  for at, crushed in sharing.allot(coming, actual) {
    missed[at].stoppage += coming[at].ready - crushed
  }

  missed
}
