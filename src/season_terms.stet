// The terms that the claims about a season are worded in. None of this runs.
part of season

// Opening the season, and each day.

spec fn Member.is_new_in(self, groups: [Group]) -> Bool {
  @group < groups.size
    and groups[@group].growers.has(Grower { name: @name, estimate: @account.estimate })
    and (@account.delivered, @account.cut) == (0, 0)
    and (@account.owed, @account.dropped) == (Missed {}, Missed {})
    and @tally == Tally {}
}

// How a day opens: the groups have their usual capacities, and no notice has changed an account.
spec fn Season.has_just_opened(self) -> Bool {
  @group_capacities.size == @groups.size
    and (every at, group in @groups { @group_capacities[at] == group.capacity })
    and @opening_accounts.size == @members.size
    and every at, member in @members { @opening_accounts[at] == member.account }
}

// Notices.

// Whether the notice's name is known, and its figure fits the grower's account and their group.
spec fn Season.agrees_with(self, notice: Notice) -> Bool {
  match notice {
    :cut(news) => @account_of(news.grower) is some(account)
      and account.delivered + news.loads <= account.estimate
    :estimate(news) => @account_of(news.grower) is some(account)
      and account.delivered + account.cut <= news.loads
      and @grower_names.find(news.grower) is some(at)
      and @can_grow_by(@members[at].group, news.loads - account.estimate)
    :mill_capacity(_) => true
    :group_capacity(news) => @group_names.find(news.group) is not none
  }
}

// The limit is spelled out, to keep the claim independent of the code's `most_loads`.
spec fn Season.can_grow_by(self, group: Size, loads: Int) -> Bool {
  harvester = @harvesters[group] else return true
  @members[harvester.first..harvester.end].sum(member => member.account.estimate) + loads
    <= 1_000_000_000
}

spec fn Season.account_of(self, grower: Text) -> Account? {
  @members.get(try @grower_names.find(grower))?.account
}

spec fn is_noted(before: Account, after: Account, notice: Notice, opening: Account) -> Bool {
  match notice {
    :cut(news) => after.cut == news.loads
      and after.estimate == before.estimate
      and after.delivered == before.delivered
      and after.owed == before.owed
      and after.dropped == before.dropped
    :estimate(news) => after.is_resized(before, news.loads, opening)
    else => after == before
  }
}

// Closing a day.

spec fn Member.has_recorded(
  self,
  before: Member,
  delivery: Delivery,
  weight: LoadWeight,
  sweetness: Percent,
) -> Bool {
  (@name, @group) == (before.name, before.group)
    and @account.is_settled(before.account, delivery.allotment.loads, delivery.missed)
    and @tally.has_added(before.tally, delivery.arrived(), weight, sweetness)
}

spec fn Delivery.arrived(self) -> Int {
  @allotment.loads - @missed.stoppage - @missed.field - @missed.choice
}

spec fn all_loads(deliveries: [Delivery]) -> Int { deliveries.sum(delivery => delivery.arrived()) }

spec fn loads_from(deliveries: [Delivery], group: Text) -> Int {
  deliveries.sum(delivery => if delivery.allotment.group == group { delivery.arrived() } else { 0 })
}

// Harvesters.

spec fn are_in_group_order(members: [Member]) -> Bool {
  every at, later in members {
    every earlier in 0..at { members[earlier].group <= later.group }
  }
}

spec fn serves(harvester: Harvester, group: Int, members: [Member]) -> Bool {
  harvester.first <= harvester.end <= members.size and every at, member in members {
    (member.group == group) == (harvester.first <= at < harvester.end)
  }
}

spec fn Season.farms(self, harvester: Harvester) -> [Account] {
  @members[harvester.first..harvester.end].map(member => member.account)
}

// Whether two requests differ in nothing but their schedules.
spec fn is_same_call(one: Request, other: Request) -> Bool {
  (one.group, one.account, one.ready) == (other.group, other.account, other.ready)
}

// Whether the requests from `first` on now have these schedules, and nothing else has changed.
spec fn has_handed_out(after: [Request], before: [Request], first: Int, plan: [Schedule]) -> Bool {
  after.size == before.size and every at, request in after {
    if first <= at < first + plan.size {
      is_same_call(request, before[at])
        and request.schedule is some(given)
        and given == plan[at - first]
    } else {
      request == before[at]
    }
  }
}

// Whether the group's requests carry its harvester's plan for today.
spec fn Season.has_plan(self, group: Size, requests: [Request]) -> Bool {
  harvester = @harvesters[group] else return true
  farms = @farms(harvester)
  harvester.plan(farms, @room(group)) returns _
    and every farm, planned in harvester.plan(farms, @room(group)) {
      requests[harvester.first + farm].schedule is some(schedule) and schedule == planned
    }
}

// Whether the round loads in the group's allotments are just those that its route leads to.
spec fn Season.has_moved(self, group: Size, moved: Harvester?, deliveries: [Delivery]) -> Bool {
  harvester = @harvesters[group] else return moved is none
  allotted = deliveries[harvester.first..harvester.end].map(delivery => delivery.allotment.loads)
  moved is some(after) and harvester.outset(@farms(harvester)).ends_at(after.stop(), allotted)
}
