// The mill's figures, as its file gives them.
import json { Json }
import ./accounts { Loads, most_loads }
import ./calendar { Period, Reading }
import ./rounds { Rounds }
import ./timing { LoadWeight }

// All that the mill supplies before the season.
pub data Mill {
  tonnes_per_load: LoadWeight,
  capacity: List<Period>,
  sweetness: List<Reading>,
  groups: List<Group>,
}

pub Mill is Json

// Growers who share harvesting machines, which can send in `capacity` loads a day among them. With
// `rounds`, the machines cut part of one farm at a time.
pub data Group { name: Text, capacity: Loads, growers: List<Grower>, rounds: Rounds? = none }

pub data Grower { name: Text, estimate: Loads }

// A group in rounds competes as one grower, so its crop has the same limit as one grower's.
pub data TooMuchCane { group: Text }

pub TooMuchCane is Shown {
  fn text(self) -> Text {
    "\"{@group}\" is in rounds, so its estimates can't total more than {most_loads} loads"
  }
}
