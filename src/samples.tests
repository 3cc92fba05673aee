// Shorthand that the other tests share.
import time { Date }
import ./accounts { Loads }
import ./calendar { Period, Reading }
import ./rounds { Rounds }
import ./season { Group, Grower, Mill }

pub fn july(day: Int) -> Date { Date.of(2027, 7, day) else panic("July has no such day") }

pub fn group(
  name: Str,
  capacity: Loads,
  growers: [(Text, Loads)],
  rounds: Rounds? = none,
) -> Group {
  Group {
    name,
    capacity,
    growers: growers.map(((grower, estimate)) => Grower { name: grower, estimate }),
    rounds,
  }
}

// A season from the first of July, whose cane is sweetest on the sixth.
pub fn mill(days: Int, loads: Loads, groups: [Group]) -> Mill {
  Mill {
    tonnes_per_load: 20,
    capacity: [Period { from: july(1), to: july(days), loads }],
    sweetness: [
      Reading { date: july(1), percent: 10 },
      Reading { date: july(6), percent: 15 },
      Reading { date: july(31), percent: 2.5 },
    ],
    groups: copy groups,
  }
}

// Takes ten days if all goes well, at 2 loads a day from Ann, 3 from Bob and 5 from Cho.
pub fn small_mill(days: Int = 12) -> Mill {
  mill(days, 10, [group("North", 8, [("Ann", 20), ("Bob", 30)]), group("South", 8, [("Cho", 50)])])
}
