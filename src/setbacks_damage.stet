// Checks a day's setbacks, and adds up what they say.
part of setbacks

// `booked` has the loads that each grower is said to have missed, and `left` is the capacity that
// remains.
data Damage { booked: List<Missed>, left: Capacity }

// A setback whose name has been looked up. An unknown name isn't refused at once, since another
// mistake may have to be named first.
type Effect =
  | on_mill(capacity: Loads)
  | on_every_group(capacity: Loads)
  | on_group(group: Size, capacity: Loads)
  | on_grower(grower: Size, shortfall: Shortfall)
  | unknown(NameError)

// Of several mistakes, a repeat is named first, since it may be what takes a grower past their
// allotment. Otherwise it's the earliest.
fn assess(
  allotted: [Request],
  planned: Capacity,
  setbacks: [Setback],
  growers: Names,
  groups: Names,
) -> Damage {
  claim succeeds == are_possible(setbacks, allotted, growers, groups)
  claim if succeeds {
    is_booked(result.booked, allotted, setbacks, growers)
      and is_left(result.left, planned, setbacks, groups)
  }

  effects = setbacks.map(setback => look_up(setback, growers, groups))
  refuse_repeats(effects)

  var booked = List.filled(allotted.size, Missed {}), left = planned
  for done, effect in effects {
    invariant every earlier in setbacks[..done] { has_known_names(earlier, growers, groups) }
    invariant is_booked(booked, allotted, setbacks[..done], growers)
    invariant is_left(left, planned, setbacks[..done], groups)

    match effect {
      :on_mill(capacity) => lower(edit left.mill, capacity)
      :on_every_group(capacity) => for edit limit in left.groups { lower(edit limit, capacity) }
      :on_group(at, capacity) => lower(edit left.groups[at], capacity)
      :on_grower(at, shortfall) => book(edit booked[at], shortfall, allotted[at].ready)
      :unknown(problem) => fail problem
    }
  }

  Damage { booked, left }
}

fn look_up(setback: Setback, growers: Names, groups: Names) -> Effect {
  claim (result is not :unknown(_)) == has_known_names(setback, growers, groups)

  match setback {
    :mill_stoppage(stoppage) => :on_mill(stoppage.capacity)
    :rain(Rain { group: none, capacity }) => :on_every_group(capacity)
    :rain(Rain { group: some(group), capacity }) | :breakdown(Breakdown { group, capacity }) => {
      at = groups.position(group) catch problem { return :unknown(problem) }
      :on_group(at, capacity)
    }
    :missed(shortfall) => {
      at = growers.position(shortfall.grower) catch problem { return :unknown(problem) }
      :on_grower(at, shortfall)
    }
  }
}

fn refuse_repeats(effects: [Effect]) fails RepeatedMiss {
  claim succeeds == every at, later in effects {
    every earlier in 0..at {
      not (later is :on_grower(grower, shortfall)
        and effects[earlier].is_miss(grower, shortfall.cause))
    }
  }

  var seen = Set<(Size, Cause)>()
  for done, effect in effects {
    invariant every at: Size, cause: Cause {
      seen.has((at, cause)) == any earlier in effects[..done] { earlier.is_miss(at, cause) }
    }

    :on_grower(grower, shortfall) = effect else continue
    if seen.has((grower, shortfall.cause)) { fail RepeatedMiss { grower: shortfall.grower } }
    seen.add((grower, shortfall.cause))
  }
}

// Of several limits on one capacity, the lowest counts.
fn lower(edit limit: Loads, capacity: Loads) { limit = min(limit, capacity) }

fn book(edit missed: Missed, shortfall: Shortfall, allotted: Loads) {
  if missed.total() + shortfall.loads > allotted {
    fail MoreThanAllotted { grower: shortfall.grower, allotted }
  }

  match shortfall.cause {
    :mill_stoppage => missed.stoppage += shortfall.loads
    :rain | :breakdown => missed.field += shortfall.loads
    :choice => missed.choice += shortfall.loads
  }
}
