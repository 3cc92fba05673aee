// The harvesters of the groups that are in rounds. A group's members are side by side in the
// season's list, and its harvester knows where, by `own` and `member`.
part of season

// Each group's harvester, or none if it isn't in rounds.
fn harvesters_for(groups: [Group], members: [Member]) -> List<Harvester?> {
  proved require are_in_group_order(members)

  claim if succeeds {
    result.size == groups.size and every group in 0..groups.size {
      result[group]?.rounds == groups[group].rounds
        and if result[group] is some(harvester) {
          serves(harvester, group, members)
            and harvester.stays.is_empty()
            and groups[group].growers.sum(grower => grower.estimate) <= most_loads
        } else {
          true
        }
    }
  }

  for group in groups {
    if group.rounds is not none and group.growers.sum(grower => Int(grower.estimate)) > most_loads {
      fail TooMuchCane { group: group.name }
    }
  }

  List.filled_by(groups.size, group => {
    count = groups[group].rounds else return none
    first = members.partition_point(member => member.group < group)
    Harvester.new(count, first, members.partition_point(member => member.group <= group))
  })
}

// What the others in a member's group leave of its limit, if it's in rounds.
fn Season.largest_estimate(self, at: Size) -> Loads {
  harvester = @harvesters[@members[at].group] else return most_loads
  crop = harvester.own(@members).sum(member => Int(member.account.estimate))
  most_loads - (crop - @members[at].account.estimate)
}

// The most loads that the group can be allotted today.
fn Season.room(self, group: Size) -> Loads {
  if @today() is some(today) { min(today.capacity, @group_capacities[group]) } else { 0 }
}

// Gives each member of a group in rounds their schedule, from its harvester's plan for today.
fn Season.add_schedules(self, edit requests: [Request]) {
  proved require requests.size == @members.size

  spec before = old requests
  claim every group in 0..@groups.size { @has_plan(group, requests) }
  claim every at, member in @members {
    is_same_call(requests[at], before[at])
      and (@groups[member.group].rounds is not none or requests[at] == before[at])
  }

  for group in 0..@harvesters.size {
    invariant every earlier in 0..group { @has_plan(earlier, requests) }
    invariant every at, member in @members {
      is_same_call(requests[at], before[at])
        and (@groups[member.group].rounds is not none or requests[at] == before[at])
    }

    harvester = @harvesters[group] else continue
    plan = harvester.plan(accounts_of(harvester.own(@members)), @room(group))
    hand_out(plan, harvester, edit requests)
  }
}

// Puts each farm's schedule in its own member's request.
fn hand_out(take plan: List<Schedule>, harvester: Harvester, edit requests: [Request]) {
  spec before = old requests
  spec schedules = old plan
  claim has_handed_out(requests, before, harvester.first, schedules)

  for farm, schedule in take plan {
    requests[harvester.member(farm)].schedule = Frozen.of(schedule)
  }
}

// A harvester goes by what was allotted, whether or not it was delivered.
fn Season.move_harvesters(edit self, deliveries: [Delivery], date: Date) {
  proved require @today() is not none
  proved require @requests() returns _ and sharing.allot(@requests(), @capacity()) returns _
  proved require deliveries.map(delivery => delivery.allotment.loads)
    == sharing.allot(@requests(), @capacity())

  spec before = old self
  claim identical(self, Season { ..before, harvesters: @harvesters })
  claim every group, maybe_harvester in @harvesters {
    before.has_moved(group, maybe_harvester, deliveries)
  }

  for group in 0..@harvesters.size {
    invariant every other, maybe_harvester in @harvesters {
      if other < group {
        before.has_moved(other, maybe_harvester, deliveries)
      } else {
        maybe_harvester == before.harvesters[other]
      }
    }

    room = @room(group)
    edit harvester = @harvesters[group] else continue
    allotted = harvester.own(deliveries).map(delivery => delivery.allotment.loads)
    farms = accounts_of(harvester.own(@members))
    prove before.has_plan(group, before.requests())
    prove farms == before.farms(harvester)
    proof sharing.round_loads_go_in_order(
      before.requests(),
      before.capacity(),
      group,
      harvester.first,
      farms,
      harvester.plan(farms, room),
    )
    prove allotted
      == sharing.allot(before.requests(), before.capacity())[harvester.first..harvester.end]
    harvester.follow_plan(farms, room, allotted, date)
  }
}
