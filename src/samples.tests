// Shorthand that the other tests share.
import time { Date }
import ./accounts { Loads }
import ./calendar { Percent, Period, Reading }
import ./figures { Group, Grower, Mill }
import ./notices { GroupLoads, GrowerLoads, MillLoads, Notice }
import ./rounds { Rounds }
import ./setbacks { Cause, Setback, Shortfall }

// Generated figures are kept small, so that they often tie or meet a limit.
pub type UpTo2 = Int where 0 <= it <= 2
pub type UpTo4 = Int where 0 <= it <= 4
pub type UpTo12 = Int where 0 <= it <= 12
pub type UpTo40 = Int where 0 <= it <= 40

pub fn july(day: Int) -> Date { Date.of(2027, 7, day) else panic("July has no such day") }

pub fn period(from: Int, to: Int, loads: Loads = 10) -> Period {
  Period { from: july(from), to: july(to), loads }
}

pub fn reading(day: Int, percent: Percent) -> Reading { Reading { date: july(day), percent } }

pub fn group(
  name: Str,
  capacity: Loads,
  growers: [(Text, Loads)],
  rounds: Rounds? = none,
) -> Group {
  Group {
    name,
    capacity,
    growers: growers.map(((grower, estimate)) => Grower { name: grower, estimate }),
    rounds,
  }
}

// A season from the first of July, whose cane is sweetest on the sixth.
pub fn mill(days: Int, loads: Loads, groups: [Group]) -> Mill {
  Mill {
    tonnes_per_load: 20,
    capacity: [period(1, days, loads)],
    sweetness: [reading(1, 10), reading(6, 15), reading(31, 2.5)],
    groups: copy groups,
  }
}

// Takes ten days if all goes well, at 2 loads a day from Ann, 3 from Bob and 5 from Cho.
pub fn small_mill(days: Int = 12) -> Mill {
  mill(days, 10, [group("North", 8, [("Ann", 20), ("Bob", 30)]), group("South", 8, [("Cho", 50)])])
}

pub fn cut(grower: Str, loads: Loads) -> Notice { :cut(GrowerLoads { grower, loads }) }

pub fn estimate(grower: Str, loads: Loads) -> Notice { :estimate(GrowerLoads { grower, loads }) }

pub fn miss(grower: Str, loads: Loads, cause: Cause) -> Setback {
  :missed(Shortfall { grower, loads, cause })
}

// What a generated notice is about.
pub type Subject = cut_cane | crop | mill_capacity | group_capacity

// An estimate is always Ann's. Unless the cut cane is hers too, `small_mill` can't refuse any of
// these on its first day.
pub fn notice_on(
  subject: Subject,
  loads: Loads,
  cut_by: Str = "Bob",
  group: Str = "South",
) -> Notice {
  match subject {
    :cut_cane => cut(cut_by, loads)
    :crop => estimate("Ann", loads)
    :mill_capacity => :mill_capacity(MillLoads { loads })
    :group_capacity => :group_capacity(GroupLoads { group, loads })
  }
}
