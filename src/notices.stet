// What the mill learns before it issues a day's allotments.
import json { Json }
import ./accounts { Loads, most_loads }

pub type Notice =
  | cut(GrowerLoads)            // all of the grower's cane that lies cut this morning
  | estimate(GrowerLoads)       // the whole crop, including what's been delivered
  | mill_capacity(MillLoads)    // for today only
  | group_capacity(GroupLoads)  // for today only

pub Notice is Json { tag = :member("type") }

pub data GrowerLoads { grower: Text, loads: Loads }
pub data GroupLoads { group: Text, loads: Loads }
pub data MillLoads { loads: Loads }

pub type NoticeError =
  | too_much_cut(grower: Text, left: Loads)
  | estimate_too_low(grower: Text, least: Loads)
  | estimate_too_high(grower: Text, most: Loads)  // for a group in rounds

pub NoticeError is Shown {
  fn text(self) -> Text {
    match self {
      :too_much_cut(grower, left) =>
        "\"{grower}\" can't have cut more than the {left} left of the estimate"
      :estimate_too_low(grower, least) =>
        "the estimate for \"{grower}\" can't be under the {least} delivered or cut"
      :estimate_too_high(grower, most) =>
        "the estimate for \"{grower}\" can't be over {most}, since a group in rounds can't total "
          + "more than {most_loads} loads"
    }
  }
}
