// Runs disturbed seasons through both the library and the model. They have to agree each day on who
// is allotted what, whose loads are lost, why each load is owed, and where the harvesters went.
import random
import ./accounts { Loads }
import ./figures { Mill }
import ./model { Farm, Harvester, Plan, Why, count_by_reason }
import ./notices { GroupLoads, GrowerLoads, MillLoads, NoticeError }
import ./rounds { Rounds }
import ./samples { UpTo12, UpTo40, group, july, mill }
import ./season { Season, Visit }
import ./setbacks { Breakdown, Cause, Rain, RepeatedMiss, Setback, Shortfall, Stoppage }

const groups: List<Text> = ["North", "South", "West"]
const usual_mill = 10
const usual_group = 6

type Grower = Int where 0 <= it <= 4
type Group = Int where 0 <= it <= 2

// What a new estimate leaves to deliver. One that's below zero has to be refused.
type Left = Int where -2 <= it <= 40

type Event =
  | cut(Grower, UpTo12)
  | estimate(Grower, Left)
  | mill_capacity(UpTo12)
  | group_capacity(Group, UpTo12)
  | stoppage(UpTo12)
  | rain(Group?, UpTo12)
  | breakdown(Group, UpTo12)
  | missed(Grower, UpTo12, Cause)

type Days = List<List<Event>> where it.size <= 31

table owed_as(cause: Cause) -> Why {
  :mill_stoppage      => :stoppage
  :rain or :breakdown => :field
  :choice             => :choice
}

// Gives the morning's news to both, and returns the model's plan for the day.
fn open_day(
  edit season: Season,
  edit farms: List<Farm>,
  harvesters: Map<Text, Harvester>,
  events: [Event],
) -> Plan {
  var mill_limit = usual_mill, group_limits = Map.of(groups, name => (name, usual_group))
  overnight = farms.map(farm => (farm.queue, farm.remembered))
  for event in events {
    match event {
      :cut(who, loads) => {
        edit farm = farms[who]
        notice = GrowerLoads { grower: farm.name, loads }
        if loads > farm.queue.size {
          expect season.note(:cut(notice)) fails NoticeError.too_much_cut(_, _)
        } else {
          season.note(:cut(notice))
          farm.cut = loads
        }
      }
      :estimate(who, left) => {
        edit farm = farms[who]
        loads = max(farm.delivered + left, 0)
        notice = GrowerLoads { grower: farm.name, loads }
        if loads < farm.delivered + farm.cut {
          expect season.note(:estimate(notice)) fails NoticeError.estimate_too_low(_, _)
        } else {
          season.note(:estimate(notice))

          // It replaces any earlier estimate today.
          farm.queue = overnight[who].0
          farm.remembered = overnight[who].1
          farm.resize(loads - farm.delivered)
        }
      }
      :mill_capacity(loads) => {
        season.note(:mill_capacity(MillLoads { loads }))
        mill_limit = loads
      }
      :group_capacity(at, loads) => {
        season.note(:group_capacity(GroupLoads { group: groups[at], loads }))
        group_limits[groups[at]] = loads
      }
      :stoppage(_) | :rain(_, _) | :breakdown(_, _) | :missed(_, _, _) => {}
    }
  }

  Plan.new(farms, mill_limit, group_limits, harvesters)
}

// Loses loads from the plan, and returns the setbacks that tell the library the same.
fn disturb(edit plan: Plan, farms: [Farm], events: [Event]) -> List<Setback> {
  var setbacks = List<Setback>(), group_limits = List<(Text, Int)>(), mill_limits = List<Int>()
  for event in events {
    match event {
      :missed(who, most, cause) => {
        loads = min(most, plan.coming(who))
        setbacks.push(:missed(Shortfall { grower: farms[who].name, loads, cause }))
        plan.let_through(plan.coming(who) - loads, owed_as(cause), load => load.who == who)
      }
      :rain(none, capacity) => {
        setbacks.push(:rain(Rain { capacity }))
        for name in groups { group_limits.push((name, capacity)) }
      }
      :rain(some(at), capacity) => {
        setbacks.push(:rain(Rain { group: groups[at], capacity }))
        group_limits.push((groups[at], capacity))
      }
      :breakdown(at, capacity) => {
        setbacks.push(:breakdown(Breakdown { group: groups[at], capacity }))
        group_limits.push((groups[at], capacity))
      }
      :stoppage(capacity) => {
        setbacks.push(:mill_stoppage(Stoppage { capacity }))
        mill_limits.push(capacity)
      }
      :cut(_, _) | :estimate(_, _) | :mill_capacity(_) | :group_capacity(_, _) => {}
    }
  }

  for (name, limit) in group_limits { plan.let_through(limit, :field, load => load.group == name) }
  for limit in mill_limits { plan.let_through(limit, :stoppage, _ => true) }
  setbacks
}

// The same setbacks, with one total for each grower and cause.
fn as_totals(setbacks: [Setback]) -> List<Setback> {
  var totals = Map<(Text, Cause), Int>()
  for setback in setbacks {
    if setback is :missed(miss) {
      totals.get_or_insert((miss.grower, miss.cause), 0) += miss.loads
    }
  }

  setbacks.filter(setback => setback is not :missed(_))
    + totals.map(((grower, cause), loads) => Setback.missed(Shortfall { grower, loads, cause }))
}

// Five growers in three groups. `homes` has each grower's group, and `counts` each group's rounds.
fn five_growers(
  crops: [UpTo40],
  homes: [Group] = [0, 0, 1, 1, 2],
  counts: [Rounds?] = [none, none, none],
) -> Mill {
  names: List<Text> = ["Ann", "Bob", "Cho", "Dee", "Eve"]
  mill(31, usual_mill, List.filled_by(3, at => {
    growers = [0, 1, 2, 3, 4].filter(who => homes[who] == at)
    group(groups[at], usual_group, growers.map(who => (names[who], Loads(crops[who]))), counts[at])
  }))
}

fn compare_with_model(figures: Mill, days: Days) {
  var season = Season.new(figures)
  var farms = figures.groups.flat_map(each_group => each_group.growers.map(grower => Farm {
    name: grower.name,
    group: each_group.name,
    queue: List.filled(grower.estimate, Why.ordinary),
  }))

  var harvesters = Map<Text, Harvester>(), visits = List<Visit>()
  for each_group in figures.groups {
    count = each_group.rounds else continue
    route = [0, 1, 2, 3, 4].filter(who => farms[who].group == each_group.name)
    harvesters[each_group.name] = Harvester { rounds: count, farms: route, ahead: route }
  }

  for number, events in days {
    var plan = open_day(edit season, edit farms, harvesters, events)
    var setbacks = disturb(edit plan, farms, events)
    totals = as_totals(setbacks)
    if totals.size < setbacks.size {
      before = copy season
      expect season.close_day(setbacks) fails RepeatedMiss { .. }
      expect season == before
      setbacks = totals
    }

    expected = List.filled_by(farms.size, who => plan.delivery(who, farms[who]))
    expect season.allotments() == expected.map(delivery => delivery.allotment)
    expect season.close_day(setbacks).deliveries
      == expected.filter(delivery => delivery.allotment.loads > 0)
    plan.add_visits(edit visits, farms, july(number + 1))
    expect season.visits() == groups.flat_map(name => visits.filter(visit => visit.group == name))

    // A load of 20 tonnes holds 2,000 kg on the first day, and 3,000 kg on the sixth.
    plan.carry_out(
      edit farms,
      edit harvesters,
      if number <= 5 { 2_000 + 200 * number } else { 3_500 - 100 * number },
    )
    for who, outcome in season.outcomes() {
      farm = farms[who]
      account = season.members[who].account
      expect (account.owed, account.cut) == (count_by_reason(farm.queue), farm.cut)
      expect account.dropped == count_by_reason(farm.remembered)
      expect (outcome.delivered, outcome.left) == (farm.delivered, farm.queue.size)
      expect outcome.sugar.units == farm.sugar_kilograms
    }
  }
}

test "any season agrees with the model" (crops: [UpTo40; 5], days: Days) {
  compare_with_model(five_growers(crops), days)
}

fn draw_event(edit rng: random.Rng) -> Event {
  (who, at, loads) = (rng.below(5), rng.below(3), rng.below(8))
  match rng.below(12) {
    0 => :cut(who, loads)
    1 => :estimate(who, if rng.below(2) == 0 { loads - 2 } else { rng.below(41) })
    2 => :mill_capacity(rng.below(13))
    3 => :group_capacity(at, loads)
    4..=5 => :stoppage(loads)
    6 => :rain(if rng.below(2) == 0 { none } else { at }, loads)
    7 => :breakdown(at, loads)
    else => :missed(who, loads, Cause.all[rng.below(4)])
  }
}

// Generated values lean toward short seasons and empty fields, where few growers are owed at once.
test "a full season with trouble on most days agrees with the model" (seed: u32) {
  var rng = random.new(seed)
  crops = List.filled_by(5, _ => UpTo40(10 + rng.below(31)))
  days = List.filled_by(31, _ => List.filled_by(rng.below(6), _ => draw_event(edit rng)))
  compare_with_model(five_growers(crops), days)
}

// An estimate only drops owed loads when it leaves hardly any cane, which the tests above seldom
// draw twice for one grower.
test "a season of low estimates that keep changing agrees with the model" (seed: u32) {
  var rng = random.new(seed)
  days = List.filled_by(31, _ => List.filled_by(rng.below(10), _ => match rng.below(3) {
    0 => Event.estimate(rng.below(2), rng.below(8))
    1 => :missed(rng.below(2), rng.below(4), Cause.all[rng.below(4)])
    else => draw_event(edit rng)
  }))

  compare_with_model(five_growers([10, 10, 10, 10, 10]), days)
}

test "any season in rounds agrees with the model" (
  crops: [UpTo40; 5],
  homes: [Group; 5],
  counts: [Rounds?; 3],
  days: Days,
) {
  compare_with_model(five_growers(crops, homes, counts), days)
}

// A few rounds make long visits, and small equal crops make ties.
test "a full season in a few rounds, with trouble on most days, agrees with the model" (seed: u32) {
  var rng = random.new(seed)
  crops = List.filled_by(5, _ => UpTo40(10 * rng.below(5)))
  homes = List.filled_by(5, _ => Group(rng.below(3)))
  counts = List.filled_by(3, _ => Rounds.of(rng.below(5)))
  days = List.filled_by(31, _ => List.filled_by(rng.below(6), _ => draw_event(edit rng)))
  compare_with_model(five_growers(crops, homes, counts), days)
}
