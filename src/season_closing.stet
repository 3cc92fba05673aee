// Closing a day, with whatever went wrong on it.
part of season

// A day that has been closed. It lists the growers who were allotted anything.
pub data DayReport { day: CrushingDay, deliveries: List<Delivery> }

pub data Delivery { allotment: Allotment, missed: Missed }

pub fn Delivery.loads(self) -> Loads {
  claim result == @arrived()

  @allotment.loads - @missed.total()
}

// Records that today's allotments were delivered, apart from what the setbacks cost, and moves on
// to the next day.
pub fn Season.close_day(edit self, setbacks: [Setback] = []) -> DayReport
    fails MoreThanAllotted | NameError | RepeatedMiss | SeasonIsOver {
  spec before = old self
  claim succeeds == (before.today() is not none and before.deliveries(setbacks) succeeds)
  claim if fails { identical(self, before) }

  // The report lists everyone who was allotted anything. Each grower's account and tally move by
  // just what it says, and so not at all if it leaves them out.
  claim if succeeds {
    spec due = before.deliveries(setbacks)
    result.deliveries == due.filter(delivery => delivery.allotment.loads > 0)
      and @members.size == before.members.size
      and every at, member in @members {
        member.has_recorded(before.members[at], due[at], @tonnes_per_load, result.day.sweetness)
      }
  }

  // What the report says was delivered fits the capacity that the setbacks left.
  claim if succeeds {
    all_loads(result.deliveries) <= mill_left(result.day.capacity, setbacks)
      and every at, group in @groups {
        loads_from(result.deliveries, group.name)
          <= group_left(before.group_capacities[at], setbacks, @group_names, at)
      }
  }

  // The round loads follow each harvester's route, and it stays where the last one was allotted.
  claim if succeeds {
    every group, maybe_harvester in @harvesters {
      before.has_moved(group, maybe_harvester, before.deliveries(setbacks))
    }
  }

  // On a day without setbacks, everything that was allotted is delivered.
  claim if setbacks.is_empty() and before.today() is not none {
    succeeds and every delivery in result.deliveries { delivery.missed == Missed {} }
  }

  // The next day opens afresh, and nothing else changes.
  claim if succeeds {
    before.today() == result.day
      and result.day == @days[before.days_closed]
      and @days_closed == before.days_closed + 1
      and @has_just_opened()
      and identical(self, Season {
        ..before,
        days_closed: @days_closed,
        members: @members,
        group_capacities: @group_capacities,
        harvesters: @harvesters,
        opening_accounts: @opening_accounts,
      })
  }

  day = @today() else fail SeasonIsOver {}
  all = @deliveries(setbacks)
  @move_harvesters(all, day.date)
  deliveries = record(edit @members, all, @tonnes_per_load, day.sweetness)

  @days_closed += 1
  @group_capacities = usual_capacities(@groups)
  @opening_accounts = accounts_of(@members)
  DayReport { day, deliveries }
}

// What the setbacks leave of today's allotments, for each member.
fn Season.deliveries(self, setbacks: [Setback]) -> List<Delivery> {
  claim succeeds
    == (@today() is not none
      and are_possible(setbacks, @limited_to(@allotments()), @grower_names, @group_names))
  claim if succeeds {
    result.size == @members.size and every at, delivery in result {
      delivery.allotment == @allotments()[at]
        and delivery.missed.total() <= delivery.allotment.loads
        and delivery.missed
          == missed_loads(
            @limited_to(@allotments()),
            @capacity(),
            setbacks,
            @grower_names,
            @group_names,
          )[at]
    }
  }

  claim if succeeds {
    all_loads(result) <= mill_left(@days[@days_closed].capacity, setbacks)
      and every at, group in @groups {
        loads_from(result, group.name)
          <= group_left(@group_capacities[at], setbacks, @group_names, at)
      }
  }

  claim if succeeds and setbacks.is_empty() {
    every delivery in result { delivery.missed == Missed {} }
  }

  allotments = @allotments()
  allotted = @limited_to(allotments)

  // The allotments fit today's capacity, so only a setback can cost a load.
  spec ready = allotted.map(request => request.ready)
  prove ready == sharing.allot(@requests(), @capacity())
  proof sharing.fewer_loads(@requests(), allotted, ready, ready)
  missed = missed_loads(allotted, @capacity(), setbacks, @grower_names, @group_names)

  var deliveries = List<Delivery>()
  deliveries.reserve(allotments.size)
  for at, allotment in take allotments {
    deliveries.push(Delivery { allotment, missed: missed[at] })
  }

  spec crushed = loads_crushed(allotted, missed)
  prove every at, group in @groups {
    loads_from(deliveries, group.name) == sharing.group_total(allotted, crushed, at)
  } by {
    name_finds_group_total(deliveries, group.name, allotted, crushed, at)
  }

  deliveries
}

// Each member's request, for just the loads that they were allotted.
fn Season.limited_to(self, allotments: [Allotment]) -> List<Request> {
  // So a setback is shared by the same groups, accounts and schedules as the allotments were.
  claim result.size == @members.size and every at, request in @requests() {
    (result[at].group, result[at].account) == (request.group, request.account)
      and result[at].schedule == request.schedule
      and result[at].ready == allotments[at].loads
  }

  var requests = @requests()
  for at, edit request in requests { request.ready = allotments[at].loads }
  requests
}

// Enters each member's delivery in their account and their tally. Returns the deliveries of those
// who were allotted anything.
fn record(
  edit members: [Member],
  take all: List<Delivery>,
  weight: LoadWeight,
  sweetness: Percent,
) -> List<Delivery> {
  proved require all.size == members.size
  proved require every delivery in all { delivery.missed.total() <= delivery.allotment.loads }

  spec before = old members
  spec due = old all
  claim result == due.filter(delivery => delivery.allotment.loads > 0)
  claim every at, member in members { member.has_recorded(before[at], due[at], weight, sweetness) }

  // Leaving out the others changes no total.
  claim all_loads(result) == all_loads(due)
  claim every group: Text { loads_from(result, group) == loads_from(due, group) }

  // Reports are kept for a whole season, so this is a new list, with no room for idle growers.
  var deliveries = List<Delivery>()
  for at, delivery in take all {
    invariant deliveries == due[..at].filter(earlier => earlier.allotment.loads > 0)

    if delivery.allotment.loads == 0 { continue }
    edit member = members[at]
    member.account.settle(delivery.allotment.loads, delivery.missed)
    member.tally.add(delivery.loads(), weight, sweetness)
    deliveries.push(delivery)
  }

  proof idle_growers_add_nothing(due)
  deliveries
}
