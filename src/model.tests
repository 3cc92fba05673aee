// A slow, plain model of a season, which follows every load by itself. It's written from README.md
// and NOTES.md, and has to stay clear of the library's logic, or one slip would change both.
import time { Date }
import ./accounts { Missed }
import ./season { Allotment, Delivery, Visit }

// Why a load is still to come. The lowest rank goes first.
pub table Why | rank: Int {
  stoppage    | 1
  field       | 2
  ordinary    | 3
  choice      | 4
}

// `queue` has an item for each load that's left, and the first `cut` of them are cut. `remembered`
// has one for each owed load that a smaller estimate dropped.
pub data Farm {
  name: Text,
  group: Text,
  queue: List<Why>,
  remembered: List<Why> = [],
  cut: Int = 0,
  delivered: Int = 0,
  sugar_kilograms: Int = 0,
}

fn Farm.estimate(self) -> Int { @delivered + @queue.size }

pub fn Farm.resize(edit self, left: Int) {
  for why in [Why.stoppage, :field, :choice] {
    while @queue.size < left and @remembered.find(why) is some(at) {
      @queue.push(@remembered.remove(at))
    }
  }

  while @queue.size < left { @queue.push(:ordinary) }
  for why in [Why.ordinary, :choice, :field, :stoppage] {
    while @queue.size > left and @queue.find(why) is some(at) {
      _ = @queue.remove(at)
      if why != :ordinary { @remembered.push(why) }
    }
  }

  @queue.sort_by(why => why.rank)
}

pub fn count_by_reason(reasons: [Why]) -> Missed {
  Missed {
    stoppage: reasons.count(why => why == :stoppage),
    field: reasons.count(why => why == :field),
    choice: reasons.count(why => why == :choice),
  }
}

// Only a round load has a `harvester`, which is where that is as it cuts the load.
pub data Load {
  who: Int,
  group: Text,
  why: Why,
  is_cut: Bool,
  progress: F64,
  harvester: Harvester? = none,
  lost_to: Why? = none,
}

// `ahead` has the farms that are left in this round, starting with the one that it's at.
pub data Harvester { rounds: Int, round: Int = 1, farms: List<Int>, ahead: List<Int> }

fn Harvester.move(edit self) {
  _ = @ahead.remove(0)
  if @ahead.is_empty() {
    @round += 1
    @farms.reverse()
    @ahead = @farms
  }
}

// Replaces the group's ordinary standing loads with the same ones, as its harvester would cut them.
fn put_in_rounds(edit all: List<Load>, farms: [Farm], group: Text, start: Harvester) {
  var waiting = all.filter(load => is_round_load(load, group)), harvester = start
  all.retain(load => not is_round_load(load, group))
  crop = harvester.farms.sum(who => farms[who].estimate())
  while not waiting.is_empty() {
    who = harvester.ahead[0]
    estimate = farms[who].estimate()
    done = estimate - waiting.count(load => load.who == who)
    if done == estimate or done * harvester.rounds >= estimate * harvester.round {
      harvester.move()
      continue
    }

    progress = (F64(crop - waiting.size) + 0.5) / F64(crop)
    load = waiting.remove(waiting.find_where(other => other.who == who) else panic("one is left"))
    all.push(Load { ..load, progress, harvester })
  }
}

fn is_round_load(load: Load, group: Text) -> Bool {
  load.group == group and load.why == :ordinary and not load.is_cut
}

// A day's loads, in the order that they were allotted.
pub data Plan { loads: List<Load> }

// Sorts every load of every farm, and takes each one that fits.
pub fn Plan.new(
  farms: [Farm],
  mill: Int,
  groups: Map<Text, Int>,
  harvesters: Map<Text, Harvester>,
) -> Plan {
  var all = List<Load>()
  for who, farm in farms {
    skipped = farm.queue.count(why => why == :choice)
    for ahead, why in farm.queue {
      done = farm.delivered + ahead + if why == :choice { 0 } else { skipped }
      progress = (F64(done) + 0.5) / F64(farm.estimate())
      all.push(Load { who, group: farm.group, why, is_cut: ahead < farm.cut, progress })
    }
  }

  for group, harvester in harvesters { put_in_rounds(edit all, farms, group, harvester) }
  all.sort_by(load => (not load.is_cut, load.why.rank, load.progress, load.who))
  var loads = List<Load>()
  for load in all {
    limit = groups.get(load.group) else panic("every group has a capacity")
    if loads.size < mill and loads.count(other => other.group == load.group) < limit {
      loads.push(load)
    }
  }

  Plan { loads }
}

pub fn Plan.coming(self, who: Int) -> Int {
  @loads.count(load => load.who == who and load.lost_to is none)
}

// Lets through the first `room` of the loads that are affected and still coming, and loses the
// rest.
pub fn Plan.let_through(edit self, room: Int, why: Why, is_affected: fn(Load) -> Bool) {
  var passed = 0
  for edit load in @loads {
    if load.lost_to is not none or not is_affected(load) { continue }
    if passed < room { passed += 1 } else { load.lost_to = why }
  }
}

pub fn Plan.delivery(self, who: Int, farm: Farm) -> Delivery {
  mine = @loads.filter(load => load.who == who)
  Delivery {
    allotment: Allotment {
      grower: farm.name,
      group: farm.group,
      loads: mine.size,
      cut: mine.count(load => load.is_cut),
      catch_up: count_by_reason(mine.map(load => load.why)),
    },
    missed: count_by_reason(mine.filter_map(load => load.lost_to)),
  }
}

// Counts each round load toward the visit for its farm and its round.
pub fn Plan.add_visits(self, edit visits: List<Visit>, farms: [Farm], date: Date) {
  for load in @loads {
    (grower, round) = (farms[load.who].name, (load.harvester else continue).round)
    if edit visits.first_where(visit => (visit.grower, visit.round) == (grower, round))
        is some(visit) {
      visit.to = date
      visit.loads += 1
    } else {
      visits.push(Visit { group: load.group, grower, from: date, to: date, round, loads: 1 })
    }
  }
}

pub fn Plan.carry_out(
  self,
  edit farms: List<Farm>,
  edit harvesters: Map<Text, Harvester>,
  kilograms_per_load: Int,
) {
  for load in @loads {
    if load.harvester is some(harvester) { harvesters[load.group] = harvester }
    edit farm = farms[load.who]
    _ = farm.queue.remove(0)
    if load.lost_to is some(why) {
      farm.queue.push(why)
    } else {
      farm.delivered += 1
      farm.sugar_kilograms += kilograms_per_load
      if farm.cut > 0 { farm.cut -= 1 }
    }
  }

  for edit farm in farms { farm.queue.sort_by(why => why.rank) }
}
