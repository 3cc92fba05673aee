// What the tests of the command share. They run the real main on a simulated machine, where the
// files `mill` and `diary` are waiting.
import server/scenarios { CommandResult, run_command }
import ./accounts { Loads }
import ./calendar { Percent }
import ./figures { Group, Mill }
import ./main
import ./samples { group, july, period, reading }

// Every mill starts as one of these. Its loads are 10 tonnes, and its cane is 10% sugar on the
// first of July and gains a point a day.
pub fn ripening_mill(days: Int, loads: Loads, groups: [Group]) -> Mill {
  Mill {
    tonnes_per_load: 10,
    capacity: [period(1, days, loads)],
    sweetness: [reading(1, 10), reading(days, Percent(9 + days))],
    groups: copy groups,
  }
}

// Ann and Bob are each allotted five loads on the first day.
pub fn five_loads_each(days: Int = 5, crop: Loads = 20) -> Mill {
  ripening_mill(days, 10, [group("River", 10, [("Ann", crop), ("Bob", crop)])])
}

// Two days at 10% and 14%, with room for all eight loads if nothing goes wrong.
pub fn usual_mill() -> Mill {
  Mill {
    ..ripening_mill(2, 4, [group("North", 4, [("Ann", 4), ("Bob", 4)])]),
    tonnes_per_load: 20,
    sweetness: [reading(1, 10), reading(2, 14)],
  }
}

// With this, the usual mill ends two loads short.
pub const usual_diary = `[{"date": "2027-07-01", "setbacks": `
  + `[{"type": "missed", "grower": "Bob", "loads": 2, "cause": "mill_stoppage"}]},`
  + `{"date": "2027-07-02", "notices": [{"type": "cut", "grower": "Ann", "loads": 1}]}]`

pub const first_day_stopped = `[{"date": "2027-07-01", "setbacks": [{"type": "mill_stoppage"}]}]`

// The mill's file, on one line. It's spelled out here, so that renaming a field fails the tests.
pub fn mill_json(mill: Mill) -> Text {
  capacity = mill.capacity.map(days => """
    \{"from": "{days.from}", "to": "{days.to}", "loads": {days.loads}}
    """)
  sweetness = mill.sweetness.map(point => """
    \{"date": "{point.date}", "percent": {point.percent.text().without_trailing_zeros()}}
    """)

  "\{\"tonnes_per_load\": {mill.tonnes_per_load.text().without_trailing_zeros()}, "
    + "\"capacity\": {list_json(capacity)}, \"sweetness\": {list_json(sweetness)}, "
    + "\"groups\": {list_json(mill.groups.map(group_json))}}"
}

fn group_json(listed: Group) -> Text {
  rounds = if listed.rounds is some(count) { "\"rounds\": {count}, " } else { "" }
  growers = listed.growers.map(grower => """
    \{"name": "{grower.name}", "estimate": {grower.estimate}}
    """)

  """
    \{"name": "{listed.name}", "capacity": {listed.capacity}, {rounds}"growers": {list_json(growers)}}
    """
}

pub fn list_json(items: [Text]) -> Text { "[{items.join(", ")}]" }

pub fn entry_json(day: Int, setbacks: [Text]) -> Text {
  "\{\"date\": \"{july(day)}\", \"setbacks\": {list_json(setbacks)}}"
}

pub fn missed_json(grower: Str, loads: Int, cause: Str) -> Text {
  """
    \{"type": "missed", "grower": "{grower}", "loads": {loads}, "cause": "{cause}"}
    """
}

pub fn with_tool(mill: Mill = usual_mill(), diary: Str = usual_diary, scene: fn()) {
  scenarios.run(
    main.main,
    autostart: false,
    files: [("mill", mill_json(mill)), ("diary", diary)],
    scene,
  )
}

// The same, for a test that needs only one command.
pub fn run_tool(
  arguments: Str,
  mill: Mill = usual_mill(),
  diary: Str = usual_diary,
) -> CommandResult {
  var result = CommandResult {}
  with_tool(mill, diary, () => { result = run_command(arguments) })
  result
}

pub const allotments_header = "date,group,grower,allotted,cut,stoppage,field,choice,delivered"

// How the command ends when it prints these lines.
pub fn report(lines: [Str], warning: Str = "") -> CommandResult {
  CommandResult { stdout: lines.join("\n") + "\n", stderr: warning }
}

// How the command ends when it finds a mistake in a file.
pub fn refusal(message: Str) -> CommandResult {
  CommandResult { exit_code: 1, stderr: "cane-shares: {message}\n" }
}
