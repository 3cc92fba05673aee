// The lemmas behind the claims about rounds.
part of rounds

pub proof fn parts_grow(estimate: Loads, round: Int, later: Int, rounds: Rounds) {
  require 0 <= round <= later

  claim whole_part(estimate, round, rounds) <= whole_part(estimate, later, rounds)
}

// Leaving a stop finishes the part there, and changes nothing else.
proof fn moving_on(outset: Outset, stop: Stop, farm: Size) {
  require stop.farm < outset.farms.size <= 1 << 56,
    farm < outset.farms.size,
    not stop.is_before(outset.start)
  require stop.round < Int.max_value()

  claim outset.done_by(stop.next(outset.farms.size), farm)
    == if farm == stop.farm {
      max(outset.done_by(stop, farm), outset.part(farm, stop.round))
    } else {
      outset.done_by(stop, farm)
    }

  parts_grow(outset.farms[farm].estimate, stop.round - 1, stop.round, outset.rounds)
}

// A grower's round loads come in the order of their queue.
pub proof fn places_rise(schedule: Schedule, earlier: Loads, later: Loads) {
  require earlier <= later

  claim schedule.place(later) - schedule.place(earlier) >= later - earlier
}

// Loads that are allotted by their places fill the route from its front, and can't outrun it.
proof fn allotted_along_route(
  outset: Outset,
  stints: [Stint],
  schedules: [Schedule],
  allotted: [Loads],
  room: Loads,
) {
  require outset.leads_to(stints),
    outset.is_scheduled(stints, schedules),
    outset.farms.size <= 1 << 56
  require are_in_order(outset.farms, schedules, allotted), allotted.sum() <= room
  require outset.all_after(stints, stints.size)
    == min(outset.all_after(stints, 0) + room, all_estimates(outset.farms))

  claim every count in 0..=stints.size {
    outset.has_reached(stints, count, allotted) or outset.has_not_passed(stints, count, allotted)
  }

  claim outset.has_not_passed(stints, stints.size, allotted)

  spec all = range_list(0, outset.farms.size)
  prove every count in 0..=stints.size {
    outset.has_reached(stints, count, allotted) or outset.has_not_passed(stints, count, allotted)
  }

  running_total_adds_up(outset, stints, stints.size)
  prove all.sum(farm => outset.done_with(allotted, farm)) <= all_estimates(outset.farms)
  prove all.sum(farm => outset.done_with(allotted, farm))
    <= outset.all_after(stints, 0) + allotted.sum()
}

spec fn Outset.has_reached(self, stints: [Stint], count: Int, allotted: [Loads]) -> Bool {
  every farm in 0..@farms.size {
    @done_with(allotted, farm) >= @done_after(stints, count, farm)
  }
}

spec fn Outset.has_not_passed(self, stints: [Stint], count: Int, allotted: [Loads]) -> Bool {
  every farm in 0..@farms.size {
    @done_with(allotted, farm) <= @done_after(stints, count, farm)
  }
}

// The group's running total is the sum of what its farms have done.
proof fn running_total_adds_up(outset: Outset, stints: [Stint], count: Int) {
  require outset.leads_to(stints), 0 <= count <= stints.size, outset.farms.size <= 1 << 56
  decreases count

  spec all = range_list(0, outset.farms.size)
  claim outset.all_after(stints, count) == all.sum(farm => outset.done_after(stints, count, farm))

  if count > 0 {
    running_total_adds_up(outset, stints, count - 1)
    sum_differs_at(
      all,
      stints[count - 1].stop.farm,
      farm => outset.done_after(stints, count - 1, farm),
      farm => outset.done_after(stints, count, farm),
    )
  }
}
