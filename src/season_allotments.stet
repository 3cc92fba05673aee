// Issuing the day's allotments.
part of season

// One grower's loads for a day. Of those, `cut` are already cut, and `catch_up` make up for missed
// ones. A load can be both.
pub data Allotment { grower: Text, group: Text, loads: Loads, cut: Loads, catch_up: Missed }

// Today's allotments, one for each member. Asking changes nothing.
pub fn Season.allotments(self) -> List<Allotment> fails SeasonIsOver {
  claim succeeds == (@days_closed < @days.size)

  // These are the shares that sharing.stet and promises.stet make their claims about.
  claim if succeeds {
    result.map(allotment => allotment.loads) == sharing.allot(@requests(), @capacity())
  }

  // Each is under its own grower's name and group.
  claim if succeeds {
    every at, member in @members {
      (result[at].grower, result[at].group) == (member.name, @groups[member.group].name)
        and result[at].cut == min(result[at].loads, member.account.cut)
        and result[at].catch_up == member.account.catch_up(result[at].loads)
    }
  }

  allotted = sharing.allot(@requests(), @capacity())
  List.filled_by(@members.size, at => @describe(@members[at], allotted[at]))
}

fn Season.describe(self, member: Member, loads: Loads) -> Allotment {
  Allotment {
    grower: member.name,
    group: @groups[member.group].name,
    loads,
    cut: min(loads, member.account.cut),
    catch_up: member.account.catch_up(loads),
  }
}

// Today's capacity, with the groups in the mill's order.
pub fn Season.capacity(self) -> Capacity fails SeasonIsOver {
  claim succeeds == (@days_closed < @days.size)
  claim if succeeds {
    result.mill == @days[@days_closed].capacity and result.groups == @group_capacities
  }

  today = @today() else fail SeasonIsOver {}
  Capacity { mill: today.capacity, groups: @group_capacities }
}

// Each member's call on today's capacity, which is for all that they have left.
pub fn Season.requests(self) -> List<Request> {
  claim result.size == @members.size and every at, member in @members {
    (result[at].group, result[at].account) == (member.group, member.account)
      and member.account.delivered + result[at].ready == member.account.estimate
  }

  // Only the growers of a group in rounds have schedules, and those are their harvester's plan.
  claim every at, member in @members {
    if @groups[member.group].rounds is none { result[at].schedule is none }
  }

  claim every group in 0..@groups.size { @has_plan(group, result) }

  var requests = @members.map(member => Request {
    group: member.group,
    account: member.account,
    ready: member.account.left(),
  })

  @add_schedules(edit requests)
  requests
}
