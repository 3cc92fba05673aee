// The harvesters of the groups that are in rounds.
part of season

fn farms_of(members: [Member], harvester: Harvester) -> List<Account> {
  accounts_of(members[harvester.first..harvester.end])
}

// What the others in a member's group leave of its limit, if it's in rounds.
fn Season.largest_estimate(self, at: Size) -> Loads {
  harvester = @harvesters[@members[at].group] else return most_loads
  crop = @members[harvester.first..harvester.end].sum(member => Int(member.account.estimate))
  most_loads - (crop - @members[at].account.estimate)
}

// The most loads that the group can be allotted today.
fn Season.room(self, group: Size) -> Loads {
  if @today() is some(today) { min(today.capacity, @group_capacities[group]) } else { 0 }
}

// A harvester goes by what was allotted, whether or not it was delivered.
fn Season.move_harvesters(edit self, deliveries: [Delivery], date: Date) {
  proved require @today() is not none
  proved require @requests() returns _ and sharing.allot(@requests(), @capacity()) returns _
  proved require deliveries.map(delivery => delivery.allotment.loads)
    == sharing.allot(@requests(), @capacity())

  spec before = old self
  claim identical(self, Season { ..before, harvesters: @harvesters })
  claim every group, machines in @harvesters { before.has_moved(group, machines, deliveries) }

  for group in 0..@harvesters.size {
    invariant every other, machines in @harvesters {
      if other < group {
        before.has_moved(other, machines, deliveries)
      } else {
        machines == before.harvesters[other]
      }
    }

    room = @room(group)
    edit harvester = @harvesters[group] else continue
    allotted = deliveries[harvester.first..harvester.end].map(delivery => delivery.allotment.loads)
    farms = farms_of(@members, harvester)
    prove before.has_plan(group, before.requests())
    prove farms == before.farms(harvester)
    proof sharing.round_loads_go_in_order(
      before.requests(),
      before.capacity(),
      group,
      harvester.first,
      farms,
      harvester.plan(farms, room),
    )
    prove allotted
      == sharing.allot(before.requests(), before.capacity())[harvester.first..harvester.end]
    harvester.follow_plan(farms, room, allotted, date)
  }
}
