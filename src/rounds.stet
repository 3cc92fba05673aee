// Where a group's harvester goes, when it cuts part of one farm and then moves to the next.
//
// Four words are close in meaning:
//   Stop   a place on the route, which is one farm in one round
//   Stint  the loads that one day's plan has at a stop, which may not all be allotted
//   Stay   the loads that were allotted at a stop, over all the days that the harvester was there
//   Visit  a stay as the season reports it, with the names of its grower and its group
part rounds_terms, rounds_lemmas

import time { Date }
import ./accounts { Account, Loads }

// How many times the harvester is meant to come to each farm.
pub type Rounds = Int where 1 <= it <= 100

// Rounds are numbered from 1, and go on past the last for as long as there's cane.
pub type Round = Int where it >= 1

// How many loads a grower has done when their part for that round is finished.
fn part(estimate: Loads, round: Round, rounds: Rounds) -> Loads {
  claim result == whole_part(estimate, round, rounds)

  (estimate * min(round, rounds)).ceil_div(rounds)
}

// A place on the route. `farm` is a position in the group.
pub data Stop { round: Round, farm: Size }

// Odd rounds take the farms in the order listed, and even ones come back in reverse.
fn Stop.next(self, farms: Size) -> Stop {
  farm = if @round % 2 == 1 { @farm + 1 } else { @farm - 1 }
  if 0 <= farm < farms {
    Stop { round: @round, farm }
  } else {
    Stop { round: @round + 1, farm: @farm }
  }
}

// A day's round loads at one stop, which take the grower from `from` loads done to `until`.
// Meanwhile the group's other growers have done `others` among them.
pub data Stint { stop: Stop, from: Loads, until: Loads, others: Loads }

// The stints that make up the next `room` round loads, or all that remain, for a harvester that's
// at `start`.
fn route(farms: [Account], rounds: Rounds, start: Stop, room: Loads) -> List<Stint> {
  spec outset = Outset { farms, rounds, start }
  claim outset.leads_to(result)

  // It fills the room, unless the round loads run out.
  claim outset.all_after(result, result.size)
    == min(outset.all_after(result, 0) + room, all_estimates(farms))

  claim never_go_back(result)
  claim every stint in result { stint.others + stint.until <= all_estimates(farms) }

  var done = farms.map(farm => farm.done())
  var all_done = done.sum(loads => Int(loads))
  goal = min(all_done + room, crop_of(farms))
  var stints = List<Stint>(), stop = start
  while all_done < goal {
    invariant outset.leads_to(stints)
    invariant not stop.is_before(start)
    invariant all_done == outset.all_after(stints, stints.size) and all_done <= goal
    invariant every farm in 0..farms.size {
      done[farm] == outset.done_after(stints, stints.size, farm)
    }

    invariant every farm in 0..farms.size {
      all_done == goal or done[farm] == outset.done_by(stop, farm)
    }

    invariant never_go_back(stints)
    invariant every stint in stints {
      stint.stop.farm < done.size
        and stint.until <= done[stint.stop.farm]
        and stint.others <= all_done - done[stint.stop.farm]
        and stint.others + stint.until <= goal
    }

    from = done[stop.farm]
    until = min(part(farms[stop.farm].estimate, stop.round, rounds), from + goal - all_done)
    if from < until {
      stints.push(Stint { stop, from, until, others: all_done - from })
      done[stop.farm] = until
      all_done += until - from
    }

    next = stop.next(farms.size)
    prove every farm in 0..farms.size {
      all_done == goal or done[farm] == outset.done_by(next, farm)
    } by {
      moving_on(outset, stop, farm)
    }

    stop = next
  }

  stints
}

// All of a group's estimates.
fn crop_of(farms: [Account]) -> Int { farms.sum(farm => Int(farm.estimate)) }

// Where one grower's round loads come among their group's, today. `crop` is the whole group's.
pub type Schedule { pub readonly crop: Loads, stints: List<Stint> = [] }
  claim every at, later in @stints {
    every earlier in 0..at { later.is_after(@stints[earlier]) }
  }
  claim every stint in @stints { stint.others + stint.until <= @crop }

fn Schedule.add(edit self, stint: Stint) {
  proved require stint.others + stint.until <= @crop
  proved require every earlier in @stints { stint.is_after(earlier) }

  claim @crop == old @crop and @stints == old @stints + [stint]

  // It brings its own loads within reach, and moves no others.
  claim every done: Loads {
    @place(done)
      == if (old self).place(done) >= @crop and done < stint.until {
        stint.others + done
      } else {
        (old self).place(done)
      }
  }

  @stints.push(stint)
}

// How many loads the group has done when the harvester comes to the round load that follows this
// grower's first `done`. One that it can't reach today comes after them all.
internal fn Schedule.place(self, done: Loads) -> Int {
  claim never panics
  claim done <= result <= @crop + done

  at = @stints.partition_point(stint => stint.until <= done)
  if @stints.get(at) is some(stint) { stint.others + done } else { @crop + done }
}

// All the round loads that were allotted at one stop, and the first and last days that had any.
pub data Stay { stop: Stop, from: Date, to: Date, loads: Loads }

// The machines of a group in rounds. Its farms are the season's members in `first..end`.
pub type Harvester {
  pub readonly rounds: Rounds,
  pub readonly first: Size,
  pub readonly end: Size,
  pub readonly stays: List<Stay> = [],
}

pub fn Harvester.new(rounds: Rounds, first: Size, end: Size) -> Harvester {
  Harvester { rounds, first, end }
}

// Picks out its farms' items, from a list that has one for each of the season's members.
pub fn Harvester.own<T>(self, all: [T]) -> [T] { all[@first..@end] }

// The position of one of its farms among the season's members.
pub fn Harvester.member(self, farm: Size) -> Size { @first + farm }

// It only moves to cut a load, so it's wherever the last one was.
pub fn Harvester.stop(self) -> Stop { @stays.last()?.stop else Stop { round: 1, farm: 0 } }

// Each farm's schedule, on a day when the group can be allotted at most `room` loads.
pub fn Harvester.plan(self, farms: [Account], room: Loads) -> List<Schedule> {
  spec outset = @outset(farms)
  claim result.size == farms.size
    and every schedule in result { schedule.crop == all_estimates(farms) }

  // Round loads have their places in the order of the route, and each is what the group has done.
  claim outset.is_scheduled(route(farms, @rounds, @stop(), room), result)
  claim every stint in route(farms, @rounds, @stop(), room) {
    every done in stint.from..stint.until {
      result[stint.stop.farm].place(done) == stint.others + done
    }
  }

  stints = route(farms, @rounds, @stop(), room)
  var schedules = List.filled(farms.size, Schedule { crop: crop_of(farms) })
  for at, stint in stints {
    invariant every schedule in schedules { schedule.crop == all_estimates(farms) }
    invariant every farm, schedule in schedules {
      every earlier in schedule.stints {
        every later in at..stints.size {
          if stints[later].stop.farm == farm { stints[later].is_after(earlier) }
        }
      }
    }

    invariant every count in 0..=at {
      outset.all_after(stints, count) <= outset.all_after(stints, at)
    }

    invariant every count in 0..=at {
      every farm in 0..farms.size {
        outset.done_after(stints, count, farm) <= outset.done_after(stints, at, farm)
      }
    }

    invariant every farm, schedule in schedules {
      every done: Loads {
        if done >= outset.done_after(stints, at, farm) { schedule.place(done) >= schedule.crop }
      }
    }

    invariant every count in 0..=at {
      every farm, schedule in schedules {
        every done: Loads { outset.is_placed(stints, count, farm, schedule, done) }
      }
    }

    invariant every earlier in 0..at {
      every done in stints[earlier].from..stints[earlier].until {
        schedules[stints[earlier].stop.farm].place(done) == stints[earlier].others + done
      }
    }

    schedules[stint.stop.farm].add(stint)
  }

  schedules
}

// Follows that plan as far as the last round load in the farms' allotments, and stays there.
pub fn Harvester.follow_plan(
  edit self,
  farms: [Account],
  room: Loads,
  allotted: [Loads],
  date: Date,
) {
  proved require allotted.size == farms.size and allotted.sum() <= room
  proved require @plan(farms, room) returns _ and are_in_order(farms, @plan(farms, room), allotted)

  spec outset = (old self).outset(farms)
  claim outset.ends_at(@stop(), allotted)
  claim (@rounds, @first, @end) == (old @rounds, old @first, old @end)

  stints = route(farms, @rounds, @stop(), room)
  proof allotted_along_route(outset, stints, @plan(farms, room), allotted, room)
  for at, stint in stints {
    invariant if at == 0 {
      @stop() == outset.start
    } else {
      @stop() == stints[at - 1].stop
        and outset.done_with(allotted, @stop().farm) > stints[at - 1].from
    }

    farm = stint.stop.farm
    loads = min(stint.until, farms[farm].done(allotted[farm])) - stint.from
    if loads <= 0 { break }
    @record(stint.stop, loads, date)
  }
}

fn Harvester.record(edit self, stop: Stop, loads: Loads, date: Date) {
  if @stays.last()?.stop == stop {
    edit stay = @stays[@stays.size - 1]
    stay.to = date
    stay.loads += loads
  } else {
    @stays.push(Stay { stop, from: date, to: date, loads })
  }
}
