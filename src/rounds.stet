// Where a group's harvester goes, when it cuts part of one farm and then moves to the next.
import time { Date }
import ./accounts { Account, Loads }

// How many times the harvester is meant to come to each farm.
pub type Rounds = Int where 1 <= it <= 100

// Rounds are numbered from 1, and go on past the last for as long as there's cane.
pub type Round = Int where it >= 1

// How many loads a grower has done when their part for that round is finished.
fn part(estimate: Loads, round: Round, rounds: Rounds) -> Loads {
  (estimate * min(round, rounds)).ceil_div(rounds)
}

// A place on the route. `farm` is a position in the group.
pub data Stop { round: Round, farm: Size }

// Odd rounds take the farms in the order listed, and even ones come back in reverse.
fn Stop.next(self, farms: Size) -> Stop {
  farm = if @round % 2 == 1 { @farm + 1 } else { @farm - 1 }
  if 0 <= farm < farms {
    Stop { round: @round, farm }
  } else {
    Stop { round: @round + 1, farm: @farm }
  }
}

// A day's round loads at one stop, which take the grower from `from` loads done to `until`.
// Meanwhile the group's other growers have done `others` among them.
pub data Stint { stop: Stop, from: Loads, until: Loads, others: Loads }

// The stints that make up the next `room` round loads, or all that remain, for a harvester that's
// at `start`.
fn route(farms: [Account], rounds: Rounds, start: Stop, room: Loads) -> List<Stint> {
  claim never_go_back(result)
  claim every stint in result { stint.others + stint.until <= all_estimates(farms) }

  var done = farms.map(farm => farm.done())
  var all_done = done.sum(loads => Int(loads))
  goal = min(all_done + room, crop_of(farms))
  var stints = List<Stint>(), stop = start
  while all_done < goal {
    invariant never_go_back(stints)
    invariant every stint in stints {
      stint.stop.farm < done.size
        and stint.until <= done[stint.stop.farm]
        and stint.others <= all_done - done[stint.stop.farm]
        and stint.others + stint.until <= goal
    }

    from = done[stop.farm]
    until = min(part(farms[stop.farm].estimate, stop.round, rounds), from + goal - all_done)
    if from < until {
      stints.push(Stint { stop, from, until, others: all_done - from })
      done[stop.farm] = until
      all_done += until - from
    }

    stop = stop.next(farms.size)
  }

  stints
}

// From one stint at a farm to a later one, neither it nor the others have done any less.
spec fn never_go_back(stints: [Stint]) -> Bool {
  every at, later in stints {
    every earlier in 0..at {
      if stints[earlier].stop.farm == later.stop.farm { later.is_after(stints[earlier]) }
    }
  }
}

spec fn Stint.is_after(self, earlier: Stint) -> Bool {
  earlier.until <= @until and earlier.others <= @others
}

// All of a group's estimates.
fn crop_of(farms: [Account]) -> Int { farms.sum(farm => Int(farm.estimate)) }

spec fn all_estimates(farms: [Account]) -> Int { farms.sum(farm => farm.estimate) }

// Where one grower's round loads come among their group's, today. `crop` is the whole group's.
pub type Schedule { pub readonly crop: Loads, stints: List<Stint> = [] }
  claim every at, later in @stints {
    every earlier in 0..at { later.is_after(@stints[earlier]) }
  }
  claim every stint in @stints { stint.others + stint.until <= @crop }

// Divides a route among its farms.
fn schedules(farms: [Account], stints: [Stint]) -> List<Schedule> {
  proved require never_go_back(stints)
  proved require every stint in stints { stint.others + stint.until <= all_estimates(farms) }

  claim result.size == farms.size
    and every schedule in result { schedule.crop == all_estimates(farms) }

  var all = List.filled(farms.size, Schedule { crop: crop_of(farms) })
  for at, stint in stints {
    invariant every schedule in all { schedule.crop == all_estimates(farms) }
    invariant every farm, schedule in all {
      every earlier in schedule.stints {
        every later in at..stints.size {
          if stints[later].stop.farm == farm { stints[later].is_after(earlier) }
        }
      }
    }

    all[stint.stop.farm].stints.push(stint)
  }

  all
}

// How many loads the group has done when the harvester comes to the round load that follows this
// grower's first `done`. One that it can't reach today comes after them all.
internal fn Schedule.place(self, done: Loads) -> Int {
  claim never panics
  claim done <= result <= @crop + done

  at = @stints.partition_point(stint => stint.until <= done)
  if @stints.get(at) is some(stint) { stint.others + done } else { @crop + done }
}

// A grower's round loads come in the order of their queue.
pub proof fn places_rise(schedule: Schedule, earlier: Loads, later: Loads) {
  require earlier <= later

  claim schedule.place(later) - schedule.place(earlier) >= later - earlier
}

// All the round loads that were allotted at one stop, and the first and last days that had any.
pub data Stay { stop: Stop, from: Date, to: Date, loads: Loads }

// The machines of a group in rounds. Its farms are the season's members in `first..end`.
pub type Harvester {
  pub readonly rounds: Rounds,
  pub readonly first: Size,
  pub readonly end: Size,
  pub readonly stays: List<Stay> = [],
}

pub fn Harvester.new(rounds: Rounds, first: Size, end: Size) -> Harvester {
  Harvester { rounds, first, end }
}

// It only moves to cut a load, so it's wherever the last one was.
fn Harvester.stop(self) -> Stop { @stays.last()?.stop else Stop { round: 1, farm: 0 } }

// Each farm's schedule, on a day when the group can be allotted at most `room` loads.
pub fn Harvester.plan(self, farms: [Account], room: Loads) -> List<Schedule> {
  schedules(farms, route(farms, @rounds, @stop(), room))
}

// Follows that plan as far as the last round load in the farms' allotments, and stays there.
pub fn Harvester.follow_plan(
  edit self,
  farms: [Account],
  room: Loads,
  allotted: [Loads],
  date: Date,
) {
  for stint in route(farms, @rounds, @stop(), room) {
    farm = stint.stop.farm
    loads = min(stint.until, farms[farm].done(allotted[farm])) - stint.from
    if loads <= 0 { break }
    @record(stint.stop, loads, date)
  }
}

fn Harvester.record(edit self, stop: Stop, loads: Loads, date: Date) {
  if @stays.last()?.stop == stop {
    edit stay = @stays[@stays.size - 1]
    stay.to = date
    stay.loads += loads
  } else {
    @stays.push(Stay { stop, from: date, to: date, loads })
  }
}
