// The order in which truckloads are taken.
import ./accounts { Account, Loads }
import ./rounds { Schedule }

// A load's place in the day's order. The fields are compared in turn, and the lowest goes first.
pub data Turn { is_standing: Bool, priority: Int, progress: Int, grower: Size }

pub Turn is Ordered

// Two different fractions of crops differ by at least one part in this many, so rounding to it
// never makes them equal.
const progress_scale = 1_000_000_000_000_000_000

// The turn of the load that has `ahead` others before it in the grower's queue. They have a
// schedule if their group is in rounds.
pub fn turn(account: Account, schedule: Frozen<Schedule>?, grower: Size, ahead: Loads) -> Turn {
  require ahead < account.left(), fits_group_crop(account, schedule)

  Turn {
    is_standing: ahead >= account.cut,
    priority: Int(account.priority(ahead)),
    progress: progress(account, schedule, ahead),
    grower,
  }
}

// A grower's crop is part of their group's.
pub fn fits_group_crop(account: Account, schedule: Frozen<Schedule>?) -> Bool {
  if schedule is some(planned) { account.estimate <= planned.crop } else { true }
}

// How far through the crop the middle of that load is. Measuring at the middle favors neither large
// growers nor small ones (it's the Sainte-Laguë method).
//
// Loads that were missed by choice count as progress until they come up again. Otherwise skipping a
// poor week would put a grower behind, and so earn extra turns in a sweet one.
//
// A round load is measured through the whole group's crop, so the group competes as one grower, and
// its own loads come up in the order of its route.
fn progress(account: Account, schedule: Frozen<Schedule>?, ahead: Loads) -> Int {
  require ahead < account.left(), fits_group_crop(account, schedule)

  (done, crop) = if schedule is some(planned) and account.is_round_load(ahead) {
    (planned.place(account.done(ahead)), planned.crop)
  } else {
    skipped = if account.priority(ahead) is :choice { 0 } else { account.owed.choice }
    (account.delivered + skipped + ahead, account.estimate)
  }

  (2 * done + 1).mul_div(progress_scale, crop, :floor) else panic("a load is within its crop")
}

// A grower's loads come up in the order of their queue, so only the first needs a place in line.
pub proof fn turns_rise(account: Account, schedule: Frozen<Schedule>?, grower: Size, ahead: Loads) {
  require 0 < ahead < account.left(), fits_group_crop(account, schedule)

  claim turn(account, schedule, grower, ahead - 1) <= turn(account, schedule, grower, ahead)

  if schedule is some(planned) {
    rounds.places_rise(planned, account.done(ahead - 1), account.done(ahead))
  }
}

// Rounding progress never puts two fractions of crops in the wrong order.
pub proof fn rounding_keeps_order(a: Int, a_crop: Loads, b: Int, b_crop: Loads) {
  require a >= 0, b >= 0, a_crop > 0, b_crop > 0

  spec a_rounded = a * progress_scale / a_crop
  spec b_rounded = b * progress_scale / b_crop
  claim if a_rounded <= b_rounded { a * b_crop <= b * a_crop }

  // The fractions are equal or at least 1 / (a_crop * b_crop) apart, and rounding loses less.
  prove a_crop * b_crop <= progress_scale
  prove a * progress_scale * b_crop < (a_rounded + 1) * a_crop * b_crop
  prove b_rounded * a_crop * b_crop <= b * progress_scale * a_crop
}

// Equal fractions of crops are still equal when they're rounded.
pub proof fn rounding_keeps_ties(a: Int, a_crop: Loads, b: Int, b_crop: Loads) {
  require a >= 0, b >= 0, a_crop > 0, b_crop > 0

  spec a_rounded = a * progress_scale / a_crop
  spec b_rounded = b * progress_scale / b_crop
  claim if a * b_crop == b * a_crop { a_rounded == b_rounded }

  prove a * progress_scale * b_crop < (a_rounded + 1) * a_crop * b_crop
  prove b_rounded * a_crop * b_crop <= b * progress_scale * a_crop
}

// The turns that are waiting to be served.
pub type Line { turns: Heap<Turn> }
  claim is_heap(@turns.items(), is_earlier)
  claim every waiting: Turn { @turns.items().count_of(waiting) <= 1 }

fn is_earlier(a: Turn, b: Turn) -> Bool { a < b }

pub spec fn Line.has(self, waiting: Turn) -> Bool { @turns.items().count_of(waiting) > 0 }

pub fn Line.new() -> Line {
  claim every other: Turn { not result.has(other) }

  Line { turns: Heap() }
}

pub fn Line.join(edit self, joining: Turn) {
  proved require not @has(joining)
  claim every other: Turn { @has(other) == ((old self).has(other) or other == joining) }

  @turns.push(joining, is_earlier)
}

// Removes the earliest turn.
pub fn Line.serve(edit self) -> Turn? {
  claim if result is some(first) { (old self).has(first) }
  claim every other: Turn { @has(other) == ((old self).has(other) and result != other) }
  claim every other: Turn {
    if (old self).has(other) { result is some(first) and first <= other }
  }

  @turns.pop(is_earlier)
}
