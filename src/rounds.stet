// Where a group's harvester goes, when it cuts part of one farm and then moves to the next.
import time { Date }
import ./accounts { Account, Loads }

// How many times the harvester is meant to come to each farm.
pub type Rounds = Int where 1 <= it <= 100

// Rounds are numbered from 1, and go on past the last for as long as there's cane.
pub type Round = Int where it >= 1

// How many loads a grower has done when their part for that round is finished.
fn part(estimate: Loads, round: Round, rounds: Rounds) -> Loads {
  (estimate * min(round, rounds)).ceil_div(rounds)
}

// A place on the route. `farm` is a position in the group.
pub data Stop { round: Round, farm: Size }

// Odd rounds take the farms in the order listed, and even ones come back in reverse.
fn Stop.next(self, farms: Size) -> Stop {
  farm = if @round % 2 == 1 { @farm + 1 } else { @farm - 1 }
  if 0 <= farm < farms {
    Stop { round: @round, farm }
  } else {
    Stop { round: @round + 1, farm: @farm }
  }
}

// A day's round loads at one stop, which take the grower from `from` loads done to `until`.
// Meanwhile the group's other growers have done `others` among them.
pub data Stint { stop: Stop, from: Loads, until: Loads, others: Loads }

// The stints that make up the next `room` round loads, or all that remain, for a harvester that's
// at `start`.
pub fn route(farms: [Account], rounds: Rounds, start: Stop, room: Loads) -> List<Stint> {
  var done = farms.map(farm => farm.done())
  var all_done = done.sum(loads => Int(loads))
  goal = min(all_done + room, crop_of(farms))
  var stints = List<Stint>(), stop = start
  while all_done < goal {
    from = done[stop.farm]
    until = min(part(farms[stop.farm].estimate, stop.round, rounds), from + goal - all_done)
    if from < until {
      stints.push(Stint { stop, from, until, others: all_done - from })
      done[stop.farm] = until
      all_done += until - from
    }

    stop = stop.next(farms.size)
  }

  stints
}

// All of a group's estimates.
pub fn crop_of(farms: [Account]) -> Int { farms.sum(farm => Int(farm.estimate)) }

// Where one grower's round loads come among their group's, today. `crop` is the whole group's.
pub type Schedule { pub readonly crop: Loads, stints: List<Stint> = [] }

// Divides a route among its farms.
pub fn schedules(farms: [Account], stints: [Stint]) -> List<Schedule> {
  var all = List.filled(farms.size, Schedule { crop: crop_of(farms) })
  for stint in stints { all[stint.stop.farm].stints.push(stint) }
  all
}

// How many loads the group has done when the harvester comes to the round load that follows this
// grower's first `done`. One that it can't reach today comes after them all.
internal fn Schedule.place(self, done: Loads) -> Int {
  at = @stints.partition_point(stint => stint.until <= done)
  if @stints.get(at) is some(stint) { stint.others + done } else { @crop }
}

// All the round loads that were allotted at one stop, and the first and last days that had any.
pub data Stay { stop: Stop, from: Date, to: Date, loads: Loads }

// The machines of a group in rounds. Its farms are the season's members in `first..end`.
pub type Harvester {
  pub readonly rounds: Rounds,
  pub readonly first: Size,
  pub readonly end: Size,
  pub readonly stays: List<Stay> = [],
}

pub fn Harvester.new(rounds: Rounds, first: Size, end: Size) -> Harvester {
  Harvester { rounds, first, end }
}

// It only moves to cut a load, so it's wherever the last one was.
fn Harvester.stop(self) -> Stop { @stays.last()?.stop else Stop { round: 1, farm: 0 } }

// Each farm's schedule, on a day when the group can be allotted at most `room` loads.
pub fn Harvester.plan(self, farms: [Account], room: Loads) -> List<Schedule> {
  schedules(farms, route(farms, @rounds, @stop(), room))
}

// Follows that plan as far as the last round load in the farms' allotments, and stays there.
pub fn Harvester.follow_plan(
  edit self,
  farms: [Account],
  room: Loads,
  allotted: [Loads],
  date: Date,
) {
  for stint in route(farms, @rounds, @stop(), room) {
    farm = stint.stop.farm
    loads = min(stint.until, farms[farm].done(allotted[farm])) - stint.from
    if loads <= 0 { break }
    @record(stint.stop, loads, date)
  }
}

fn Harvester.record(edit self, stop: Stop, loads: Loads, date: Date) {
  if @stays.last()?.stop == stop {
    edit stay = @stays[@stays.size - 1]
    stay.to = date
    stay.loads += loads
  } else {
    @stays.push(Stay { stop, from: date, to: date, loads })
  }
}
