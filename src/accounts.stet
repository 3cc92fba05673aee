// Where one grower stands: how much of the crop is in, how much lies cut, and what's owed and why.
//
// The loads that a grower has left form a queue, in the order of `Priority`. A day's allotment is
// the front of that queue, and so is any cane that's already cut.

// This limit keeps exact comparisons of progress within 64 bits. The claims about a group in
// rounds spell the figure out, so that a slip here can't change them along with the code.
pub const most_loads = 1_000_000_000

// Whole truckloads.
pub type Loads = Int where 0 <= it <= most_loads

// Why a load is in the queue, from the most urgent reason to the least.
pub type Priority =
  | stoppage  // lost to a mill stoppage
  | field     // lost to rain, or to a breakdown of the group's machines
  | ordinary  // never yet allotted
  | choice    // missed by the grower's own choice

// Loads that were allotted and not delivered, by the reason.
pub data Missed { stoppage: Loads = 0, field: Loads = 0, choice: Loads = 0 }

pub fn Missed.total(self) -> Int { @stoppage + @field + @choice }

// As many of these loads as fit in `room`.
fn Missed.most_urgent(self, room: Loads) -> Missed {
  stoppage = min(@stoppage, room)
  field = min(@field, room - stoppage)
  Missed { stoppage, field, choice: min(@choice, room - stoppage - field) }
}

fn Missed.plus(self, more: Missed) -> Missed {
  Missed {
    stoppage: @stoppage + more.stoppage,
    field: @field + more.field,
    choice: @choice + more.choice,
  }
}

fn Missed.minus(self, part: Missed) -> Missed {
  Missed {
    stoppage: @stoppage - part.stoppage,
    field: @field - part.field,
    choice: @choice - part.choice,
  }
}

pub type Account {
  pub readonly estimate: Loads,
  pub readonly delivered: Loads = 0,
  pub readonly cut: Loads = 0,
  pub readonly owed: Missed = Missed {},

  // Owed loads that a smaller estimate left no cane for. They're out of the queue until a larger
  // one brings them back.
  pub readonly dropped: Missed = Missed {},
}
  // Only cane that the grower still has can be owed, or lie cut.
  claim @delivered + @owed.total() <= @estimate
  claim @delivered + @cut <= @estimate

  // Nobody has an ordinary load while one that they missed is waiting to come back.
  claim @dropped.total() == 0 or @delivered + @owed.total() == @estimate

  // Dropped loads were all part of some earlier estimate, so they can't pile up without limit.
  claim @estimate + @dropped.total() <= most_loads

pub fn Account.new(estimate: Loads) -> Account { Account { estimate } }

pub fn Account.left(self) -> Loads { @estimate - @delivered }

// The priority of the load that has `ahead` others before it in this grower's queue.
pub fn Account.priority(self, ahead: Loads) -> Priority {
  if ahead < @owed.stoppage { return :stoppage }
  if ahead < @owed.stoppage + @owed.field { return :field }
  if ahead < @left() - @owed.choice { :ordinary } else { :choice }
}

// Whether that load is ordinary and still standing. In a group in rounds, those are the round
// loads.
pub fn Account.is_round_load(self, ahead: Loads) -> Bool {
  ahead >= @cut and @priority(ahead) is :ordinary
}

// The loads that count toward a part, once the first `allotted` in the queue are allotted. That's
// the whole crop, except for the round loads that remain.
pub fn Account.done(self, allotted: Loads = 0) -> Loads {
  claim result == @estimate - @round_loads_from(allotted)

  front = max(allotted, max(@cut, @owed.stoppage + @owed.field))
  min(@delivered + front + @owed.choice, @estimate)
}

// How many loads in the queue, from that one on, are ordinary and standing.
spec fn Account.round_loads_from(self, ahead: Loads) -> Int {
  decreases @estimate - ahead

  if ahead >= @left() { return 0 }
  @round_loads_from(ahead + 1) + if ahead >= @cut and @priority(ahead) == :ordinary { 1 } else { 0 }
}

// How many of the first `loads` in the queue make up for missed ones.
pub fn Account.catch_up(self, loads: Loads) -> Missed {
  require loads <= @left()

  claim result.stoppage == @count_first(loads, :stoppage)
  claim result.field == @count_first(loads, :field)
  claim result.choice == @count_first(loads, :choice)

  stoppage = min(loads, @owed.stoppage)
  field = min(loads - stoppage, @owed.field)
  choice = max(loads - (@left() - @owed.choice), 0)
  Missed { stoppage, field, choice }
}

// How many of the first `loads` in the queue have that priority.
spec fn Account.count_first(self, loads: Loads, priority: Priority) -> Int {
  if loads == 0 { return 0 }
  @count_first(loads - 1, priority) + if @priority(loads - 1) == priority { 1 } else { 0 }
}

// Records how much cane lies cut now, in place of any earlier count.
pub fn Account.set_cut(edit self, loads: Loads) {
  require loads <= @left()

  @cut = loads
}

// Changes the size of the crop from what it was in `opening`, which is this account as the day
// opened. So it replaces any estimate since then.
pub fn Account.set_estimate(edit self, estimate: Loads, opening: Account) {
  require @delivered + @cut <= estimate, opening.delivered == @delivered

  claim @is_resized(old self, estimate, opening)

  // However the estimates swing, no count of loads passes its limit.
  claim never panics

  kept = opening.owed.most_urgent(estimate - @delivered)
  brought_back = opening.dropped.most_urgent(max(estimate - opening.estimate, 0))
  @owed = kept.plus(brought_back)
  @dropped = opening.dropped.minus(brought_back).plus(opening.owed.minus(kept))
  @estimate = estimate
}

// A smaller crop only drops an owed load when there's no cane left for it, and the least urgent
// goes first. Each load that a larger one adds brings back a dropped one, the most urgent first.
pub spec fn Account.is_resized(self, before: Account, estimate: Loads, opening: Account) -> Bool {
  (owed, dropped, added) = (opening.owed, opening.dropped, estimate - opening.estimate)
  @estimate == estimate
    and @delivered == before.delivered
    and @cut == before.cut
    and @has_same_debts(opening)
    and if added <= 0 {
      @owed.stoppage == min(owed.stoppage, @left())
        and @owed.stoppage + @owed.field == min(owed.stoppage + owed.field, @left())
        and @owed.total() == min(owed.total(), @left())
    } else {
      @dropped.stoppage == max(dropped.stoppage - added, 0)
        and @dropped.stoppage + @dropped.field == max(dropped.stoppage + dropped.field - added, 0)
        and @dropped.total() == max(dropped.total() - added, 0)
    }
}

// Whether both have the same loads to make up for each cause, counting those that are dropped.
pub spec fn Account.has_same_debts(self, other: Account) -> Bool {
  @owed.stoppage + @dropped.stoppage == other.owed.stoppage + other.dropped.stoppage
    and @owed.field + @dropped.field == other.owed.field + other.dropped.field
    and @owed.choice + @dropped.choice == other.owed.choice + other.dropped.choice
}

// Records what became of a day's allotment. Its loads leave the front of the queue, and those that
// were missed join it again under the reason that they were missed for.
pub fn Account.settle(edit self, allotted: Loads, missed: Missed) {
  require missed.total() <= allotted <= @left()

  claim @is_settled(old self, allotted, missed)

  restored = @catch_up(allotted)
  arrived = allotted - missed.total()
  @owed = @owed.minus(restored).plus(missed)
  @delivered += arrived
  @cut = max(@cut - arrived, 0)
}

// Every allotted load is delivered or owed, and a debt only goes away by being allotted.
pub spec fn Account.is_settled(self, before: Account, allotted: Loads, missed: Missed) -> Bool {
  @estimate == before.estimate
    and @dropped == before.dropped
    and @delivered == before.delivered + allotted - missed.stoppage - missed.field - missed.choice
    and @cut == max(before.cut - (@delivered - before.delivered), 0)
    and @owed.stoppage == max(before.owed.stoppage - allotted, 0) + missed.stoppage
    and @owed.stoppage + @owed.field
      == max(before.owed.stoppage + before.owed.field - allotted, 0)
        + missed.stoppage
        + missed.field
    and @owed.choice == min(before.owed.choice, before.left() - allotted) + missed.choice
}
