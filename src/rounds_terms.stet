// The terms that the claims about rounds are worded in. None of this runs.
part of rounds

// A part is estimate × round ÷ rounds, rounded up, and the whole crop after the last round.
pub spec fn whole_part(estimate: Loads, round: Int, rounds: Rounds) -> Int {
  opaque

  claim result <= estimate

  if round > rounds { estimate } else { (estimate * round + rounds - 1) / rounds }
}

// Whether the route comes to this stop before the other.
pub spec fn Stop.is_before(self, other: Stop) -> Bool {
  @round < other.round
    or (@round == other.round
      and if @round % 2 == 1 { @farm < other.farm } else { @farm > other.farm })
}

spec fn all_estimates(farms: [Account]) -> Int { farms.sum(farm => farm.estimate) }

// A group's morning: its farms' accounts, and where its harvester is.
pub spec data Outset { farms: [Account], rounds: Rounds, start: Stop }

pub spec fn Harvester.outset(self, farms: [Account]) -> Outset {
  Outset { farms, rounds: @rounds, start: @stop() }
}

// What a farm has done before any of today's round loads.
pub spec fn Outset.done(self, farm: Int) -> Int { @farms.get(farm)?.done() else 0 }

// What it has done with its allotment.
pub spec fn Outset.done_with(self, allotted: [Loads], farm: Int) -> Int {
  account = @farms.get(farm) else return 0
  account.done(allotted.get(farm) else 0)
}

pub spec fn Outset.part(self, farm: Int, round: Int) -> Int {
  whole_part(@farms.get(farm)?.estimate else 0, round, @rounds)
}

// What a farm has done by the time that the harvester comes to `stop`. If it has been visited since
// the morning, that includes its part for the latest visit, and no more.
pub spec fn Outset.done_by(self, stop: Stop, farm: Int) -> Int {
  if not (0 <= farm < 1 << 56) { return 0 }
  round = if Stop { round: stop.round, farm }.is_before(stop) { stop.round } else { stop.round - 1 }
  was_visited = round >= 1 and not Stop { round, farm }.is_before(@start)
  if was_visited { max(@done(farm), @part(farm, round)) } else { @done(farm) }
}

// The rule of a whole day. The allotments finish each part from the start to `stop`, and the only
// other round loads are within the part at `stop`. The harvester hasn't gone there unless there are
// some.
pub spec fn Outset.ends_at(self, stop: Stop, allotted: [Loads]) -> Bool {
  not stop.is_before(@start) and every farm in 0..@farms.size {
    (done, on_arrival) = (@done_with(allotted, farm), @done_by(stop, farm))
    if farm == stop.farm and done > on_arrival {
      done <= @part(farm, stop.round)
    } else {
      done == on_arrival and (farm != stop.farm or stop == @start)
    }
  }
}

// What a farm has done after the first `count` stints.
spec fn Outset.done_after(self, stints: [Stint], count: Int, farm: Int) -> Int {
  last = stints.get(count - 1) else return @done(farm)
  if farm == last.stop.farm { last.until } else { @done_by(last.stop, farm) }
}

// What the whole group has done after them.
spec fn Outset.all_after(self, stints: [Stint], count: Int) -> Int {
  last = stints.get(count - 1) else return @farms.sum(farm => farm.done())
  last.others + last.until
}

// Each stint takes up where the last left off, passes no unfinished part, and stays within its own.
spec fn Outset.leads_to(self, stints: [Stint]) -> Bool {
  (every at, stint in stints {
    stint.stop.farm < @farms.size
      and not stint.stop.is_before(@start)
      and stint.from == @done_by(stint.stop, stint.stop.farm)
      and stint.from < stint.until <= @part(stint.stop.farm, stint.stop.round)
      and stint.others + stint.from == @all_after(stints, at)
  })
    and every at, stint in stints {
      every farm in 0..@farms.size { @done_by(stint.stop, farm) == @done_after(stints, at, farm) }
    }
}

// From one stint at a farm to a later one, neither it nor the others have done any less.
spec fn never_go_back(stints: [Stint]) -> Bool {
  every at, later in stints {
    every earlier in 0..at {
      if stints[earlier].stop.farm == later.stop.farm { later.is_after(stints[earlier]) }
    }
  }
}

spec fn Stint.is_after(self, earlier: Stint) -> Bool {
  earlier.until <= @until and earlier.others <= @others
}

// The loads of the first so many stints have the first places, and no other load has one of those.
spec fn Outset.is_scheduled(self, stints: [Stint], schedules: [Schedule]) -> Bool {
  every count in 0..=stints.size {
    every farm, schedule in schedules {
      every done: Loads { @is_placed(stints, count, farm, schedule, done) }
    }
  }
}

spec fn Outset.is_placed(
  self,
  stints: [Stint],
  count: Int,
  farm: Size,
  schedule: Schedule,
  done: Loads,
) -> Bool {
  done < @done(farm)
    or (schedule.place(done) < @all_after(stints, count))
      == (done < @done_after(stints, count, farm))
}

// No round load was allotted while one with an earlier place waits.
pub spec fn are_in_order(farms: [Account], schedules: [Schedule], allotted: [Loads]) -> Bool {
  schedules.size == farms.size and allotted.size == farms.size and every waiter, mine in farms {
    every served, theirs in farms {
      if mine.done(allotted[waiter]) < mine.estimate
          and theirs.done(allotted[served]) > theirs.done() {
        schedules[served].place(theirs.done(allotted[served]) - 1)
          <= schedules[waiter].place(mine.done(allotted[waiter]))
      }
    }
  }
}
