// A crushing season, run a day at a time. This is where a user of the library starts. `Season.new`
// opens the first day, and the other calls are in these parts:
//
//   season_notices     `note` takes in the morning's news
//   season_allotments  `allotments` shares out the day's capacity
//   season_closing     `close_day` records what was delivered, and opens the next day
//   season_results     `outcomes`, `values` and `visits` report on the days so far
//
// The other parts have nothing that a user calls.
part season_notices, season_allotments, season_closing, season_results
part season_harvesters, season_terms, season_lemmas

import time { Date }
import ./accounts { Account, Loads, Missed, most_loads }
import ./calendar { CalendarError, CrushingDay, Percent, Sweetness }
import ./figures { Group, Grower, Mill, TooMuchCane }
import ./money { Money, Price }
import ./names { NameError, Names }
import ./notices { GrowerLoads, Notice, NoticeError }
import ./rounds { Harvester, Round, Schedule, Stop }
import ./setbacks {
  MoreThanAllotted, RepeatedMiss, Setback, are_possible, group_left, loads_crushed, mill_left,
  missed_loads,
}
import ./sharing { Capacity, Request }
import ./timing { LoadWeight, Tally, Tonnes }

// A grower during the season. `group` is a position in the season's groups.
pub data Member { name: Text, group: Size, account: Account, tally: Tally = Tally {} }

pub data SeasonIsOver {}

pub SeasonIsOver is Shown {
  fn text(self) -> Text { "the season is over" }
}

pub type Season {
  pub readonly days: List<CrushingDay>,
  pub readonly days_closed: Size = 0,
  pub readonly members: List<Member>,
  tonnes_per_load: LoadWeight,
  groups: List<Group>,
  group_capacities: List<Loads>,    // today's
  harvesters: List<Harvester?>,     // for each group that's in rounds
  opening_accounts: List<Account>,  // each member's, before today's notices
  grower_names: Names,
  group_names: Names,
}
  // The loads that a gain is worked out from are those that the grower delivered.
  claim every member in @members { member.tally.loads == member.account.delivered }

  // A name in a notice, a setback or a report stands for just one grower or group.
  claim every at, member in @members { @grower_names.find(member.name) == at }
  claim every at, group in @groups { @group_names.find(group.name) == at }
  claim @group_capacities.size == @groups.size
  claim every member in @members { member.group < @groups.size }

  // A group has a harvester if it's in rounds, whose farms are just that group's members.
  claim @harvesters.size == @groups.size and every group, maybe_harvester in @harvesters {
    maybe_harvester?.rounds == @groups[group].rounds
      and if maybe_harvester is some(harvester) { serves(harvester, group, @members) } else { true }
  }

  // Going back to the day's opening account loses no delivery, and no load that was missed.
  claim @opening_accounts.size == @members.size and every at, member in @members {
    member.account.delivered == @opening_accounts[at].delivered
      and member.account.has_same_debts(@opening_accounts[at])
  }

pub fn Season.new(mill: Mill) -> Season fails CalendarError | NameError | TooMuchCane {
  // Every grower starts in their own group, with their whole crop still to deliver.
  claim if succeeds {
    result.members.size == mill.groups.sum(group => group.growers.size)
      and every member in result.members { member.is_new_in(mill.groups) }
  }

  // They keep the order that the mill listed them in, which is what settles a tie.
  claim if succeeds {
    result.members.map(member => member.name)
      == mill.groups.flat_map(group => group.growers.map(grower => grower.name))
  }

  claim if succeeds {
    result.days_closed == 0
      and result.groups == mill.groups
      and result.has_just_opened()
      and result.tonnes_per_load == mill.tonnes_per_load
  }

  // Each harvester starts at its first farm, and its group's crop is within the limit. That's
  // spelled out, and isn't `most_loads`, to keep the claim independent of the code.
  claim if succeeds {
    every group, maybe_harvester in result.harvesters {
      if maybe_harvester is some(harvester) {
        harvester.stop() == Stop { round: 1, farm: 0 }
          and mill.groups[group].growers.sum(grower => grower.estimate) <= 1_000_000_000
      }
    }
  }

  members = members_of(mill.groups)
  harvesters = harvesters_for(mill.groups, members)
  Season {
    days: calendar.crushing_days(mill.capacity, mill.sweetness),
    grower_names: Names.new(:grower, members.map(member => member.name)),
    group_names: Names.new(:group, mill.groups.map(group => group.name)),
    opening_accounts: accounts_of(members),
    members,
    tonnes_per_load: mill.tonnes_per_load,
    groups: mill.groups,
    group_capacities: usual_capacities(mill.groups),
    harvesters,
  }
}

fn members_of(groups: [Group]) -> List<Member> {
  claim are_in_group_order(result)

  var members = List<Member>()
  for position, group in groups {
    for grower in group.growers {
      members.push(Member {
        name: grower.name,
        group: position,
        account: Account.new(grower.estimate),
      })
    }
  }

  members
}

fn usual_capacities(groups: [Group]) -> List<Loads> { groups.map(group => group.capacity) }

fn accounts_of(members: [Member]) -> List<Account> { members.map(member => member.account) }

// The first day that hasn't been closed, or none once the season is over.
pub fn Season.today(self) -> CrushingDay? { @days.get(@days_closed) }

// Whether the date is today or a later day of the season.
pub fn Season.is_open_on(self, date: Date) -> Bool {
  @today() is some(today) and @days.last() is some(last) and today.date <= date <= last.date
}
