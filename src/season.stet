// A crushing season, run a day at a time. This is where a user of the library starts.
import ./accounts { Account, Loads, Missed }
import ./calendar { CrushingDay, Period, Reading }
import ./names { Names }
import ./sharing { Capacity, Request }

// All that the mill supplies before the season.
pub data Mill { capacity: List<Period>, sweetness: List<Reading>, groups: List<Group> }

// Growers who share harvesting machines, which can send in `capacity` loads a day among them.
pub data Group { name: Text, capacity: Loads, growers: List<Grower> }

pub data Grower { name: Text, estimate: Loads }

// A grower during the season. `group` is a position in the season's groups.
pub data Member { name: Text, group: Size, account: Account }

// One grower's loads for a day. Of those, `cut` are already cut, and `catch_up` make up for missed
// ones. A load can be both.
pub data Allotment { grower: Text, group: Text, loads: Loads, cut: Loads, catch_up: Missed }

pub data SeasonIsOver {}

pub SeasonIsOver is Shown {
  fn text(self) -> Text { "the season is over" }
}

pub type Season {
  pub readonly days: List<CrushingDay>,
  pub readonly days_closed: Size = 0,
  pub readonly members: List<Member>,
  groups: List<Group>,
  grower_names: Names,
  group_names: Names,
}

pub fn Season.new(mill: Mill) -> Season {
  var members = List<Member>()
  for position, group in mill.groups {
    for grower in group.growers {
      members.push(Member {
        name: grower.name,
        group: position,
        account: Account.new(grower.estimate),
      })
    }
  }

  Season {
    days: calendar.crushing_days(mill.capacity, mill.sweetness),
    grower_names: Names.new(:grower, members.map(member => member.name)),
    group_names: Names.new(:group, mill.groups.map(group => group.name)),
    members,
    groups: mill.groups,
  }
}

// The first day that hasn't been closed, or none once the season is over.
pub fn Season.today(self) -> CrushingDay? { @days.get(@days_closed) }

// Today's capacity, with the groups in the mill's order.
pub fn Season.capacity(self) -> Capacity {
  today = @today() else fail SeasonIsOver {}
  Capacity { mill: today.capacity, groups: @groups.map(group => group.capacity) }
}

// Each member's call on today's capacity, which is for all that they have left.
pub fn Season.requests(self) -> List<Request> {
  @members.map(member => Request {
    group: member.group,
    account: member.account,
    ready: member.account.left(),
  })
}

// Today's allotments, one for each member. Asking changes nothing.
pub fn Season.allotments(self) -> List<Allotment> {
  // These are the shares that sharing.stet and promises.stet make their claims about.
  claim if succeeds {
    result.map(allotment => allotment.loads) == sharing.allot(@requests(), @capacity())
  }

  allotted = sharing.allot(@requests(), @capacity())
  List.filled_by(@members.size, at => @describe(@members[at], allotted[at]))
}

fn Season.describe(self, member: Member, loads: Loads) -> Allotment {
  Allotment {
    grower: member.name,
    group: @groups[member.group].name,
    loads,
    cut: min(loads, member.account.cut),
    catch_up: member.account.catch_up(loads),
  }
}

// A day that has been closed. It lists the growers who were allotted anything.
pub data DayReport { day: CrushingDay, deliveries: List<Delivery> }

pub data Delivery { allotment: Allotment, missed: Missed }

pub fn Delivery.loads(self) -> Loads { @allotment.loads - @missed.total() }

// Records that today's allotments were delivered, and moves on to the next day.
pub fn Season.close_day(edit self) -> DayReport {
  day = @today() else fail SeasonIsOver {}
  allotments = @allotments()
  var deliveries = List<Delivery>()
  for at, allotment in take allotments {
    if allotment.loads == 0 { continue }
    @members[at].account.settle(allotment.loads, Missed {})
    deliveries.push(Delivery { allotment, missed: Missed {} })
  }

  @days_closed += 1
  DayReport { day, deliveries }
}
