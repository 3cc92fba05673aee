// What the order of turns means for a grower who is kept waiting. These are worded from the
// accounts and the schedules alone, so a mistake in how a turn is worked out can't hide in them.
import ./accounts { Account, Loads }
import ./rounds { Outset, Schedule, Stop }
import ./sharing { Capacity, Request, allot, is_passed_over }
import ./turns

// While my cut cane waits, nobody who has taken my place is delivering standing cane.
pub proof fn cut_cane_goes_first(requests: [Request], capacity: Capacity, me: Size, other: Size) {
  require every request in requests { request.group < capacity.groups.size }
  require me < requests.size, other < requests.size

  spec allotted = allot(requests, capacity)
  claim if is_passed_over(requests, capacity, allotted, me, other)
      and allotted[me] < requests[me].account.cut {
    allotted[other] <= requests[other].account.cut
  }
}

// While I'm still owed a load from a mill stoppage, nobody who has taken my place is making up one
// that they missed by choice, unless theirs is cut and mine is standing.
pub proof fn stoppage_goes_before_choice(
  requests: [Request],
  capacity: Capacity,
  me: Size,
  other: Size,
) {
  require every request in requests { request.group < capacity.groups.size }
  require me < requests.size, other < requests.size

  spec allotted = allot(requests, capacity)
  spec mine = requests[me].account
  spec theirs = requests[other].account
  claim if is_passed_over(requests, capacity, allotted, me, other)
      and allotted[me] < mine.owed.stoppage {
    allotted[other] <= theirs.left() - theirs.owed.choice
      or (allotted[other] <= theirs.cut and allotted[me] >= mine.cut)
  }
}

// The whole order of reasons. Nobody takes my place with a less urgent load than my next, unless
// theirs is cut and mine is standing.
pub proof fn urgent_loads_go_first(requests: [Request], capacity: Capacity, me: Size, other: Size) {
  require every request in requests { request.group < capacity.groups.size }
  require me < requests.size, other < requests.size

  spec allotted = allot(requests, capacity)
  spec mine = requests[me].account
  spec theirs = requests[other].account
  claim if is_passed_over(requests, capacity, allotted, me, other) {
    rank(theirs, allotted[other] - 1) <= rank(mine, allotted[me])
      or (allotted[other] <= theirs.cut and allotted[me] >= mine.cut)
  }
}

// Nobody takes my place with a load of the same kind that puts them further through their crop than
// my next would put me. If it would put us level, they're listed before me. For a round
// load, the crop is the whole group's.
pub proof fn growers_advance_together(
  requests: [Request],
  capacity: Capacity,
  me: Size,
  other: Size,
) {
  require every request in requests { request.group < capacity.groups.size }
  require me < requests.size, other < requests.size

  spec allotted = allot(requests, capacity)
  spec mine = requests[me].account
  spec theirs = requests[other].account
  spec my_next = half_loads_done(requests[me], allotted[me])
  spec my_crop = crop(requests[me], allotted[me])
  spec their_last = half_loads_done(requests[other], allotted[other] - 1)
  spec their_crop = crop(requests[other], allotted[other] - 1)
  claim if is_passed_over(requests, capacity, allotted, me, other)
      and rank(mine, allotted[me]) == rank(theirs, allotted[other] - 1)
      and (allotted[me] < mine.cut) == (allotted[other] <= theirs.cut) {
    their_last * my_crop < my_next * their_crop
      or (their_last * my_crop == my_next * their_crop and other < me)
  } by {
    turns.rounding_keeps_order(their_last, their_crop, my_next, my_crop)
    turns.rounding_keeps_ties(their_last, their_crop, my_next, my_crop)
  }
}

// The next two are about a day of a group in rounds, whose harvester ends it at `stop`. Closing a
// day is claimed to meet their `require`.
//
// If the day opens on my visit, nobody else gets a round load unless my part is finished too. Nor
// is any later visit of mine left unfinished by the time that the harvester has moved on.
pub proof fn my_visit_is_not_cut_short(outset: Outset, stop: Stop, allotted: [Loads], mine: Stop) {
  require outset.ends_at(stop, allotted),
    allotted.size == outset.farms.size,
    mine.farm < allotted.size

  spec account = outset.farms[mine.farm]
  spec is_finished = account.done(allotted[mine.farm]) * outset.rounds
    >= account.estimate * min(mine.round, outset.rounds)
  claim every other, theirs in outset.farms {
    if mine == outset.start
        and other != mine.farm
        and theirs.done(allotted[other]) > theirs.done() {
      is_finished
    }
  }

  claim if not mine.is_before(outset.start) and mine.is_before(stop) { is_finished }

  if mine.round <= stop.round {
    rounds.parts_grow(account.estimate, mine.round, stop.round, outset.rounds)
  }

  if mine.round < stop.round {
    rounds.parts_grow(account.estimate, mine.round, stop.round - 1, outset.rounds)
  }
}

// If I got a round load, the harvester came to me today, and before my last load I was still short
// of my part for the round that it last came in.
pub proof fn no_load_passes_my_part(outset: Outset, stop: Stop, allotted: [Loads], me: Size) {
  require outset.ends_at(stop, allotted), allotted.size == outset.farms.size, me < allotted.size

  spec account = outset.farms[me]
  spec done = account.done(allotted[me])
  spec round = if stop.is_before(Stop { round: stop.round, farm: me }) {
    stop.round - 1
  } else {
    stop.round
  }

  claim if done > account.done() {
    round >= 1
      and not Stop { round, farm: me }.is_before(outset.start)
      and (done - 1) * outset.rounds < account.estimate * round
  }
}

// How urgent the load is that has `ahead` others before it in the grower's queue, as README.md
// numbers them: 1 for a stoppage, 2 for rain or a breakdown, 3 if it's ordinary and 4 for a choice.
spec fn rank(account: Account, ahead: Int) -> Int {
  owed = account.owed
  if ahead < owed.stoppage { return 1 }
  if ahead < owed.stoppage + owed.field { return 2 }
  if account.delivered + ahead + owed.choice < account.estimate { 3 } else { 4 }
}

// How much of the crop is done at the middle of that load. What was missed by choice counts as
// done, until it comes up again.
spec fn half_loads_done(request: Request, ahead: Int) -> Int {
  account = request.account
  skipped = if rank(account, ahead) == 4 { 0 } else { account.owed.choice }
  done = account.delivered + skipped + ahead
  2 * (if schedule_for(request, ahead) is some(schedule) { schedule.place(done) } else { done }) + 1
}

spec fn crop(request: Request, ahead: Int) -> Loads {
  schedule_for(request, ahead)?.crop else request.account.estimate
}

// Rounds govern only ordinary loads that are standing.
spec fn schedule_for(request: Request, ahead: Int) -> Frozen<Schedule>? {
  account = request.account
  if account.cut <= ahead and rank(account, ahead) == 3 { request.schedule } else { none }
}
