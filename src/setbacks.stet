// What can go wrong after a day's allotments are issued, and whose loads it costs.
part setbacks_damage, setbacks_terms, setbacks_lemmas

import json { Json }
import ./accounts { Loads, Missed, Priority }
import ./names { NameError, Names }
import ./sharing { Capacity, Request, group_total }

pub type Setback = mill_stoppage(Stoppage) | rain(Rain) | breakdown(Breakdown) | missed(Shortfall)

pub Setback is Json { tag = :member("type") }

// In each of these three, `capacity` is how many loads could still be handled that day.
pub data Stoppage { capacity: Loads = 0 }

// With no group, it applies to each of them.
pub data Rain { group: Text? = none, capacity: Loads = 0 }
pub data Breakdown { group: Text, capacity: Loads = 0 }

// Loads that one grower is known to have missed.
pub data Shortfall { grower: Text, loads: Loads, cause: Cause }

pub type Cause = mill_stoppage | rain | breakdown | choice

pub data MoreThanAllotted { grower: Text, allotted: Loads }

pub MoreThanAllotted is Shown {
  fn text(self) -> Text {
    "\"{@grower}\" can't miss more than the {@allotted.with_noun("load", "loads")} allotted"
  }
}

// A repeat can't be told from a second miss, so a day has one total for each grower and cause.
pub data RepeatedMiss { grower: Text }

pub RepeatedMiss is Shown {
  fn text(self) -> Text {
    "\"{@grower}\" has more than one missed setback for the same cause, so enter one total"
  }
}

// Returns what each grower missed of their allotment, which is their request's `ready`.
//
// A load is lost at the first step that fails it: the grower, then the group's machines, and then
// the mill. So a grower who stays home during a stoppage isn't owed those loads by the mill. What
// capacity remains is shared by the usual order of turns.
pub fn missed_loads(
  allotted: [Request],
  planned: Capacity,
  setbacks: [Setback],
  growers: Names,
  groups: Names,
) -> List<Missed> {
  proved require allotted.sum(request => request.ready) <= planned.mill

  claim succeeds == are_possible(setbacks, allotted, growers, groups)
  claim if succeeds {
    result.size == allotted.size
      and every at, request in allotted { result[at].total() <= request.ready }
  }

  // What's crushed fits the capacity that the setbacks left.
  claim if succeeds {
    loads_crushed(allotted, result).sum() <= mill_left(planned.mill, setbacks)
  }

  claim if succeeds {
    every group, limit in planned.groups {
      group_total(allotted, loads_crushed(allotted, result), group)
        <= group_left(limit, setbacks, groups, group)
    }
  }

  // Loads are owed under the cause that was reported, and none is put down to choice otherwise.
  claim if succeeds {
    every at, lost in result {
      lost.choice == reported(setbacks, growers, at, :choice)
        and lost.field >= reported(setbacks, growers, at, :field)
        and lost.stoppage >= reported(setbacks, growers, at, :stoppage)
    }
  }

  // Any more are only lost to a mill that crushed all that it still could.
  claim if succeeds {
    every at, lost in result {
      if lost.stoppage > reported(setbacks, growers, at, :stoppage) {
        loads_crushed(allotted, result).sum() == mill_left(planned.mill, setbacks)
      }
    }
  }

  // Or to a group that sent all that it still could. The mill never owes what couldn't be sent.
  claim if succeeds {
    every group, limit in planned.groups {
      spec total = group_total(allotted, loads_sent(allotted, result, setbacks, growers), group)
      spec room = group_left(limit, setbacks, groups, group)
      total <= room and every at, lost in result {
        if allotted[at].group == group and lost.field > reported(setbacks, growers, at, :field) {
          total == room
        }
      }
    }
  }

  // No load that the mill's capacity turned away had an earlier turn than one that it crushed.
  claim if succeeds {
    every loser, lost in result {
      every other in 0..allotted.size {
        if lost.stoppage > reported(setbacks, growers, loser, :stoppage) {
          went_in_turn(allotted, loads_crushed(allotted, result), other, loser)
        }
      }
    }
  }

  // Nor had a load that its group couldn't send, compared with one that the group sent.
  claim if succeeds {
    every loser, lost in result {
      every other in 0..allotted.size {
        if lost.field > reported(setbacks, growers, loser, :field)
            and allotted[other].group == allotted[loser].group {
          went_in_turn(allotted, loads_sent(allotted, result, setbacks, growers), other, loser)
        }
      }
    }
  }

  // With no setbacks, allotments that fit their groups lose nothing.
  spec ready = allotted.map(request => request.ready)
  claim if setbacks.is_empty()
      and (every group, limit in planned.groups { group_total(allotted, ready, group) <= limit }) {
    succeeds and every lost in result { lost == Missed {} }
  }

  Damage { booked, left } = assess(allotted, planned, setbacks, growers, groups)
  coming = still_coming(allotted, booked)
  Throughput { sent, crushed } = send_and_crush(coming, planned.mill, left)
  missed = List.filled_by(allotted.size, at => Missed {
    stoppage: booked[at].stoppage + sent[at] - crushed[at],
    field: booked[at].field + coming[at].ready - sent[at],
    choice: booked[at].choice,
  })

  prove loads_crushed(allotted, missed) == crushed
  prove loads_sent(allotted, missed, setbacks, growers) == sent
  proof losses_lower_totals(allotted, coming, sent)
  proof losses_lower_totals(allotted, coming, crushed)
  missed
}

// The requests, less the loads that their growers are known to have missed.
fn still_coming(allotted: [Request], booked: [Missed]) -> List<Request> {
  List.filled_by(allotted.size, at => Request {
    ..allotted[at],
    ready: allotted[at].ready - booked[at].total(),
  })
}

// The loads of each grower that their group sent, and those of them that the mill crushed.
data Throughput { sent: List<Loads>, crushed: List<Loads> }

// Shares what's left of each group's capacity, and then of the mill's, among the loads still
// coming.
fn send_and_crush(coming: [Request], planned_mill: Loads, left: Capacity) -> Throughput {
  proved require coming.sum(request => request.ready) <= planned_mill

  claim result.sent.size == coming.size and result.crushed.size == coming.size
  claim every at, request in coming { result.crushed[at] <= result.sent[at] <= request.ready }
  claim result.crushed.sum() <= left.mill
  claim every group, limit in left.groups { group_total(coming, result.crushed, group) <= limit }
  claim every group, limit in left.groups { group_total(coming, result.sent, group) <= limit }
  claim every at, request in coming {
    result.sent[at] == request.ready or sharing.is_full(coming, left, result.sent, request.group)
  }

  claim result.crushed.sum() == left.mill
    or every at in 0..coming.size { result.crushed[at] == result.sent[at] }
  claim every loser in 0..coming.size {
    every other in 0..coming.size {
      if result.crushed[loser] < result.sent[loser] {
        went_in_turn(coming, result.crushed, other, loser)
      }
    }
  }

  claim every loser, request in coming {
    every other in 0..coming.size {
      if result.sent[loser] < request.ready and coming[other].group == request.group {
        went_in_turn(coming, result.sent, other, loser)
      }
    }
  }

  sent = sharing.allot(coming, Capacity { mill: planned_mill, groups: left.groups })
  at_mill = List.filled_by(coming.size, at => Request { ..coming[at], ready: sent[at] })
  crushed = sharing.allot(at_mill, left)

  // A grower can't have lost a load at either step to a limit that already had room for them all.
  spec ready = coming.map(request => request.ready)
  prove every at, request in coming {
    if sent[at] < request.ready { sent.sum() < ready.sum() }
  }

  prove every at, request in coming {
    if crushed[at] < sent[at] {
      group_total(at_mill, crushed, request.group) < group_total(coming, sent, request.group)
    }
  }

  Throughput { sent, crushed }
}
