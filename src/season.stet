// A crushing season, run a day at a time. This is where a user of the library starts.
part season_terms, season_lemmas

import time { Date }
import ./accounts { Account, Loads, Missed, most_loads }
import ./calendar { CalendarError, CrushingDay, Percent, Sweetness }
import ./figures { Group, Grower, Mill, TooMuchCane }
import ./money { Money, Price }
import ./names { NameError, Names }
import ./notices { GrowerLoads, Notice, NoticeError }
import ./rounds { Harvester, Round, Stop }
import ./setbacks {
  MoreThanAllotted, RepeatedMiss, Setback, are_possible, arrivals, group_left, mill_left,
  missed_loads,
}
import ./sharing { Capacity, Request }
import ./timing { LoadWeight, Tally, Tonnes }

// A grower during the season. `group` is a position in the season's groups.
pub data Member { name: Text, group: Size, account: Account, tally: Tally = Tally {} }

// One grower's loads for a day. Of those, `cut` are already cut, and `catch_up` make up for missed
// ones. A load can be both.
pub data Allotment { grower: Text, group: Text, loads: Loads, cut: Loads, catch_up: Missed }

pub data SeasonIsOver {}

pub SeasonIsOver is Shown {
  fn text(self) -> Text { "the season is over" }
}

pub type Season {
  pub readonly days: List<CrushingDay>,
  pub readonly days_closed: Size = 0,
  pub readonly members: List<Member>,
  tonnes_per_load: LoadWeight,
  groups: List<Group>,
  group_capacities: List<Loads>,    // today's
  harvesters: List<Harvester?>,     // for each group that's in rounds
  opening_accounts: List<Account>,  // each member's, before today's notices
  grower_names: Names,
  group_names: Names,
}
  // The loads that a gain is worked out from are those that the grower delivered.
  claim every member in @members { member.tally.loads == member.account.delivered }

  // A name in a notice, a setback or a report stands for just one grower or group.
  claim every at, member in @members { @grower_names.find(member.name) == at }
  claim every at, group in @groups { @group_names.find(group.name) == at }
  claim @group_capacities.size == @groups.size
  claim every member in @members { member.group < @groups.size }

  // A group has a harvester if it's in rounds, whose farms are just that group's members.
  claim @harvesters.size == @groups.size and every group, machines in @harvesters {
    machines?.rounds == @groups[group].rounds
      and if machines is some(harvester) { serves(harvester, group, @members) } else { true }
  }

  // Going back to the day's opening account loses no delivery, and no load that was missed.
  claim @opening_accounts.size == @members.size and every at, member in @members {
    member.account.delivered == @opening_accounts[at].delivered
      and member.account.has_same_debts(@opening_accounts[at])
  }

pub fn Season.new(mill: Mill) -> Season fails CalendarError | NameError | TooMuchCane {
  // Every grower starts in their own group, with their whole crop still to deliver.
  claim if succeeds {
    result.members.size == mill.groups.sum(group => group.growers.size)
      and every member in result.members { member.is_new_in(mill.groups) }
  }

  // They keep the order that the mill listed them in, which is what settles a tie.
  claim if succeeds {
    result.members.map(member => member.name)
      == mill.groups.flat_map(group => group.growers.map(grower => grower.name))
  }

  claim if succeeds {
    result.days_closed == 0
      and result.groups == mill.groups
      and result.has_just_opened()
      and result.tonnes_per_load == mill.tonnes_per_load
  }

  // Each harvester starts at its first farm, and its group's crop is within the limit.
  claim if succeeds {
    every group, machines in result.harvesters {
      if machines is some(harvester) {
        harvester.stop() == Stop { round: 1, farm: 0 }
          and mill.groups[group].growers.sum(grower => grower.estimate) <= 1_000_000_000
      }
    }
  }

  var members = List<Member>(), harvesters = List<Harvester?>()
  for position, group in mill.groups {
    invariant harvesters.size == position and every member in members { member.group < position }
    invariant every earlier, machines in harvesters {
      machines?.rounds == mill.groups[earlier].rounds
        and if machines is some(harvester) { serves(harvester, earlier, members) } else { true }
    }

    invariant every earlier, machines in harvesters {
      if machines is some(harvester) {
        harvester.stays.is_empty()
          and mill.groups[earlier].growers.sum(grower => grower.estimate) <= most_loads
      }
    }

    if group.rounds is not none and group.growers.sum(grower => Int(grower.estimate)) > most_loads {
      fail TooMuchCane { group: group.name }
    }

    first = members.size
    harvesters.push(
      group.rounds.map(count => Harvester.new(count, first, first + group.growers.size))
    )
    for grower in group.growers {
      members.push(Member {
        name: grower.name,
        group: position,
        account: Account.new(grower.estimate),
      })
    }
  }

  Season {
    days: calendar.crushing_days(mill.capacity, mill.sweetness),
    grower_names: Names.new(:grower, members.map(member => member.name)),
    group_names: Names.new(:group, mill.groups.map(group => group.name)),
    opening_accounts: accounts_of(members),
    members,
    tonnes_per_load: mill.tonnes_per_load,
    groups: mill.groups,
    group_capacities: usual_capacities(mill.groups),
    harvesters,
  }
}

fn usual_capacities(groups: [Group]) -> List<Loads> { groups.map(group => group.capacity) }

fn accounts_of(members: [Member]) -> List<Account> { members.map(member => member.account) }

fn farms_of(members: [Member], harvester: Harvester) -> List<Account> {
  accounts_of(members[harvester.first..harvester.end])
}

// The first day that hasn't been closed, or none once the season is over.
pub fn Season.today(self) -> CrushingDay? { @days.get(@days_closed) }

// Whether the date is today or a later day of the season.
pub fn Season.is_open_on(self, date: Date) -> Bool {
  @today() is some(today) and @days.last() is some(last) and today.date <= date <= last.date
}

// Takes in news that bears on today's allotments.
pub fn Season.note(edit self, notice: Notice) fails NameError | NoticeError | SeasonIsOver {
  spec before = old self
  claim fails == (before.today() is none or not before.agrees_with(notice))
  claim if fails { identical(self, before) }

  // No notice forgets a load that anyone missed, changes its cause, or invents one.
  claim every at, member in @members { member.account.has_same_debts(before.members[at].account) }

  // A notice does what it says, and no more. None changes what's been delivered.
  claim if succeeds {
    match notice {
      :cut(news) | :estimate(news) => identical(self, Season { ..before, members: @members })
        and @members.size == before.members.size
        and every at, member in @members {
          if before.grower_names.find(news.grower) == at {
            member == Member { ..before.members[at], account: member.account }
              and is_noted(
                before.members[at].account,
                member.account,
                notice,
                @opening_accounts[at],
              )
          } else {
            member == before.members[at]
          }
        }
      :mill_capacity(news) => identical(self, Season { ..before, days: @days })
        and @days == before.days.with_item_at(@days_closed, CrushingDay {
          ..before.days[@days_closed],
          capacity: news.loads,
        })
      :group_capacity(news) => identical(self, Season {
        ..before,
        group_capacities: @group_capacities,
      })
        and before.group_names.find(news.group) is some(at)
        and @group_capacities == before.group_capacities.with_item_at(at, news.loads)
    }
  }

  if @today() is none { fail SeasonIsOver {} }
  match notice {
    :cut(GrowerLoads { grower, loads }) => {
      edit account = @members[@grower_names.position(grower)].account
      if loads > account.left() { fail NoticeError.too_much_cut(grower, account.left()) }
      account.set_cut(loads)
    }
    :estimate(GrowerLoads { grower, loads }) => {
      at = @grower_names.position(grower)
      most = @largest_estimate(at)
      if loads > most { fail NoticeError.estimate_too_high(grower, most) }
      edit account = @members[at].account
      least = account.delivered + account.cut
      if loads < least { fail NoticeError.estimate_too_low(grower, least) }
      account.set_estimate(loads, @opening_accounts[at])
    }
    :mill_capacity(mill) => @days[@days_closed].capacity = mill.loads
    :group_capacity(group) => @group_capacities[@group_names.position(group.group)] = group.loads
  }
}

// What the others in a member's group leave of its limit, if it's in rounds.
fn Season.largest_estimate(self, at: Size) -> Loads {
  harvester = @harvesters[@members[at].group] else return most_loads
  crop = @members[harvester.first..harvester.end].sum(member => Int(member.account.estimate))
  most_loads - (crop - @members[at].account.estimate)
}

// Today's capacity, with the groups in the mill's order.
pub fn Season.capacity(self) -> Capacity fails SeasonIsOver {
  claim succeeds == (@days_closed < @days.size)
  claim if succeeds {
    result.mill == @days[@days_closed].capacity and result.groups == @group_capacities
  }

  today = @today() else fail SeasonIsOver {}
  Capacity { mill: today.capacity, groups: @group_capacities }
}

// Each member's call on today's capacity, which is for all that they have left.
pub fn Season.requests(self) -> List<Request> {
  claim result.size == @members.size and every at, member in @members {
    (result[at].group, result[at].account) == (member.group, member.account)
      and member.account.delivered + result[at].ready == member.account.estimate
  }

  // Only the growers of a group in rounds have schedules, and those are their harvester's plan.
  claim every at, member in @members {
    if @groups[member.group].rounds is none { result[at].schedule is none }
  }

  claim every group in 0..@groups.size { @has_plan(group, result) }

  var requests = @members.map(member => Request {
    group: member.group,
    account: member.account,
    ready: member.account.left(),
  })

  for group, machines in @harvesters {
    invariant every at, member in @members {
      (requests[at].group, requests[at].account) == (member.group, member.account)
        and member.account.delivered + requests[at].ready == member.account.estimate
        and (@groups[member.group].rounds is not none or requests[at].schedule is none)
    }

    invariant every earlier in 0..group { @has_plan(earlier, requests) }

    harvester = machines else continue
    plan = harvester.plan(farms_of(@members, harvester), @room(group))
    spec before = requests
    spec schedules = plan
    for farm, schedule in take plan {
      invariant requests.size == before.size and every at, request in requests {
        if harvester.first <= at < harvester.first + farm {
          (request.group, request.account, request.ready)
              == (before[at].group, before[at].account, before[at].ready)
            and request.schedule is some(given)
            and given == schedules[at - harvester.first]
        } else {
          request == before[at]
        }
      }

      requests[harvester.first + farm].schedule = Frozen.of(schedule)
    }
  }

  requests
}

// The most loads that the group can be allotted today.
fn Season.room(self, group: Size) -> Loads {
  if @today() is some(today) { min(today.capacity, @group_capacities[group]) } else { 0 }
}

// Today's allotments, one for each member. Asking changes nothing.
pub fn Season.allotments(self) -> List<Allotment> fails SeasonIsOver {
  claim succeeds == (@days_closed < @days.size)

  // These are the shares that sharing.stet and promises.stet make their claims about.
  claim if succeeds {
    result.map(allotment => allotment.loads) == sharing.allot(@requests(), @capacity())
  }

  // Each is under its own grower's name and group.
  claim if succeeds {
    every at, member in @members {
      (result[at].grower, result[at].group) == (member.name, @groups[member.group].name)
        and result[at].cut == min(result[at].loads, member.account.cut)
        and result[at].catch_up == member.account.catch_up(result[at].loads)
    }
  }

  allotted = sharing.allot(@requests(), @capacity())
  List.filled_by(@members.size, at => @describe(@members[at], allotted[at]))
}

fn Season.describe(self, member: Member, loads: Loads) -> Allotment {
  Allotment {
    grower: member.name,
    group: @groups[member.group].name,
    loads,
    cut: min(loads, member.account.cut),
    catch_up: member.account.catch_up(loads),
  }
}

// A day that has been closed. It lists the growers who were allotted anything.
pub data DayReport { day: CrushingDay, deliveries: List<Delivery> }

pub data Delivery { allotment: Allotment, missed: Missed }

pub fn Delivery.loads(self) -> Loads {
  claim result == @arrived()

  @allotment.loads - @missed.total()
}

// Records that today's allotments were delivered, apart from what the setbacks cost, and moves on
// to the next day.
pub fn Season.close_day(edit self, setbacks: [Setback] = []) -> DayReport
    fails MoreThanAllotted | NameError | RepeatedMiss | SeasonIsOver {
  spec before = old self
  claim succeeds == (before.today() is not none and before.deliveries(setbacks) succeeds)
  claim if fails { identical(self, before) }

  // The report lists everyone who was allotted anything. Each grower's account and tally move by
  // just what it says, and so not at all if it leaves them out.
  claim if succeeds {
    spec due = before.deliveries(setbacks)
    result.deliveries == due.filter(delivery => delivery.allotment.loads > 0)
      and @members.size == before.members.size
      and every at, member in @members {
        member.has_recorded(before.members[at], due[at], @tonnes_per_load, result.day.sweetness)
      }
  }

  // What the report says was delivered fits the capacity that the setbacks left.
  claim if succeeds {
    all_loads(result.deliveries) <= mill_left(result.day.capacity, setbacks)
      and every at, group in @groups {
        loads_from(result.deliveries, group.name)
          <= group_left(before.group_capacities[at], setbacks, @group_names, at)
      }
  }

  // The round loads follow each harvester's route, and it stays where the last one was allotted.
  claim if succeeds {
    every group, machines in @harvesters {
      before.has_moved(group, machines, before.deliveries(setbacks))
    }
  }

  // On a day without setbacks, everything that was allotted is delivered.
  claim if setbacks.is_empty() and before.today() is not none {
    succeeds and every delivery in result.deliveries { delivery.missed == Missed {} }
  }

  // The next day opens afresh, and nothing else changes.
  claim if succeeds {
    before.today() == result.day
      and result.day == @days[before.days_closed]
      and @days_closed == before.days_closed + 1
      and @has_just_opened()
      and identical(self, Season {
        ..before,
        days_closed: @days_closed,
        members: @members,
        group_capacities: @group_capacities,
        harvesters: @harvesters,
        opening_accounts: @opening_accounts,
      })
  }

  day = @today() else fail SeasonIsOver {}
  all = @deliveries(setbacks)
  spec due = all
  @move_harvesters(all, day.date)

  // Reports are kept for a whole season, so this is a new list, with no room for idle growers.
  var deliveries = List<Delivery>()
  for at, delivery in take all {
    invariant deliveries == due[..at].filter(earlier => earlier.allotment.loads > 0)
    invariant every other, member in @members {
      if other < at {
        member.has_recorded(before.members[other], due[other], @tonnes_per_load, day.sweetness)
      } else {
        member == before.members[other]
      }
    }

    if delivery.allotment.loads == 0 { continue }
    edit member = @members[at]
    member.account.settle(delivery.allotment.loads, delivery.missed)
    member.tally.add(delivery.loads(), @tonnes_per_load, day.sweetness)
    deliveries.push(delivery)
  }

  @days_closed += 1
  @group_capacities = usual_capacities(@groups)
  @opening_accounts = accounts_of(@members)
  proof idle_growers_add_nothing(due)
  DayReport { day, deliveries }
}

// A harvester goes by what was allotted, whether or not it was delivered.
fn Season.move_harvesters(edit self, deliveries: [Delivery], date: Date) {
  proved require @today() is not none
  proved require @requests() returns _ and sharing.allot(@requests(), @capacity()) returns _
  proved require deliveries.map(delivery => delivery.allotment.loads)
    == sharing.allot(@requests(), @capacity())

  spec before = old self
  claim identical(self, Season { ..before, harvesters: @harvesters })
  claim every group, machines in @harvesters { before.has_moved(group, machines, deliveries) }

  for group in 0..@harvesters.size {
    invariant every other, machines in @harvesters {
      if other < group {
        before.has_moved(other, machines, deliveries)
      } else {
        machines == before.harvesters[other]
      }
    }

    room = @room(group)
    edit harvester = @harvesters[group] else continue
    allotted = deliveries[harvester.first..harvester.end].map(delivery => delivery.allotment.loads)
    farms = farms_of(@members, harvester)
    prove before.has_plan(group, before.requests())
    prove farms == before.farms(harvester)
    proof sharing.round_loads_go_in_order(
      before.requests(),
      before.capacity(),
      group,
      harvester.first,
      farms,
      harvester.plan(farms, room),
    )
    prove allotted
      == sharing.allot(before.requests(), before.capacity())[harvester.first..harvester.end]
    harvester.follow_plan(farms, room, allotted, date)
  }
}

// What the setbacks leave of today's allotments, for each member.
fn Season.deliveries(self, setbacks: [Setback]) -> List<Delivery> {
  claim succeeds
    == (@today() is not none
      and are_possible(setbacks, @limited_to(@allotments()), @grower_names, @group_names))
  claim if succeeds {
    result.size == @members.size and every at, delivery in result {
      delivery.allotment == @allotments()[at]
        and delivery.missed.total() <= delivery.allotment.loads
        and delivery.missed
          == missed_loads(
            @limited_to(@allotments()),
            @capacity(),
            setbacks,
            @grower_names,
            @group_names,
          )[at]
    }
  }

  claim if succeeds {
    all_loads(result) <= mill_left(@days[@days_closed].capacity, setbacks)
      and every at, group in @groups {
        loads_from(result, group.name)
          <= group_left(@group_capacities[at], setbacks, @group_names, at)
      }
  }

  claim if succeeds and setbacks.is_empty() {
    every delivery in result { delivery.missed == Missed {} }
  }

  allotments = @allotments()
  allotted = @limited_to(allotments)

  // The allotments fit today's capacity, so only a setback can cost a load.
  spec ready = allotted.map(request => request.ready)
  prove ready == sharing.allot(@requests(), @capacity())
  proof sharing.fewer_loads(@requests(), allotted, ready, ready)
  missed = missed_loads(allotted, @capacity(), setbacks, @grower_names, @group_names)

  var deliveries = List<Delivery>()
  deliveries.reserve(allotments.size)
  for at, allotment in take allotments {
    deliveries.push(Delivery { allotment, missed: missed[at] })
  }

  spec arrived = arrivals(allotted, missed)
  prove every at, group in @groups {
    loads_from(deliveries, group.name) == sharing.group_total(allotted, arrived, at)
  } by {
    totals_agree(deliveries, group.name, allotted, arrived, at)
  }

  deliveries
}

// Each member's request, for just the loads that they were allotted.
fn Season.limited_to(self, allotments: [Allotment]) -> List<Request> {
  // So a setback is shared by the same groups, accounts and schedules as the allotments were.
  claim result.size == @members.size and every at, request in @requests() {
    (result[at].group, result[at].account) == (request.group, request.account)
      and result[at].schedule == request.schedule
      and result[at].ready == allotments[at].loads
  }

  var requests = @requests()
  for at, edit request in requests { request.ready = allotments[at].loads }
  requests
}

// One grower's season so far. `sweetness` is their average, and `gain` is negative for a loss.
pub data Outcome {
  grower: Text,
  group: Text,
  delivered: Loads,
  left: Loads,
  sweetness: Sweetness?,
  sugar: Tonnes,
  gain: Tonnes,
}

// Each member's gain or loss from timing, over the days that have been closed.
pub fn Season.outcomes(self) -> List<Outcome> {
  claim result.sum(outcome => outcome.gain.units) == 0

  // Each grower is told their own figures, and the gain that timing.stet makes its claims about.
  claim result.map(outcome => outcome.gain) == timing.gains(@members.map(member => member.tally))
  claim every at, member in @members {
    (result[at].grower, result[at].sugar) == (member.name, member.tally.sugar)
      and result[at].group == @groups[member.group].name
      and result[at].delivered == member.tally.loads
      and result[at].delivered + result[at].left == member.account.estimate
  }

  gains = timing.gains(@members.map(member => member.tally))
  List.filled_by(@members.size, at => {
    member = @members[at]
    Outcome {
      grower: member.name,
      group: @groups[member.group].name,
      delivered: member.account.delivered,
      left: member.account.left(),
      sweetness: member.tally.average_sweetness(),
      sugar: member.tally.sugar,
      gain: gains[at],
    }
  })
}

// What each of the gains in `outcomes` is worth, in the same order. It's negative for a loss.
pub fn Season.values(self, price: Price) -> List<Money> {
  claim result.size == @members.size and result.sum(value => value.units) == 0

  // Each grower's value is less than a cent from their own gain times the price.
  claim every at, outcome in @outcomes() {
    (result[at].units * 1_000 - outcome.gain.units * price.units).abs() < 1_000
  }

  // These are the values that money.stet makes its claims about.
  claim result == money.values(@outcomes().map(outcome => outcome.gain), price)

  money.values(@outcomes().map(outcome => outcome.gain), price)
}

// The round loads that one farm was allotted in one round, whether or not they were delivered.
// `from` and `to` are the first and last days that had any.
pub data Visit { group: Text, grower: Text, from: Date, to: Date, round: Round, loads: Loads }

// The visits over the days that have been closed, by group and then in the order of the route.
pub fn Season.visits(self) -> List<Visit> {
  var visits = List<Visit>()
  for group, machines in @harvesters {
    harvester = machines else continue
    for stay in harvester.stays {
      visits.push(Visit {
        group: @groups[group].name,
        grower: @members[harvester.first + stay.stop.farm].name,
        from: stay.from,
        to: stay.to,
        round: stay.stop.round,
        loads: stay.loads,
      })
    }
  }

  visits
}
