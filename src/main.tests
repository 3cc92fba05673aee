// Tests the command's reports, options and exit codes. Diaries, rounds and values each have a
// command_ file of their own, and command.tests has the helpers.
import server/scenarios { CommandResult, run_command, start_command, write_file }
import ./accounts { Loads }
import ./command {
  first_day_stopped, five_loads_each, mill_json, refusal, report, ripening_mill, run_tool,
  usual_diary, usual_mill, with_tool,
}
import ./figures { Mill }
import ./samples { group, period, reading }

const one_left = "cane-shares: the season ends with 1 load undelivered\n"
const two_left = "cane-shares: the season ends with 2 loads undelivered\n"

// The reports.

test "allotments lists each day, or just one" with scenarios {
  header = "date        group  grower  allotted  cut  stoppage  field  choice  delivered\n"
  first = "2027-07-01  North  Ann            2    0         0      0       0          2\n"
    + "2027-07-01  North  Bob            2    0         0      0       0          0\n"
  second = "2027-07-02  North  Ann            1    1         0      0       0          1\n"
    + "2027-07-02  North  Bob            3    0         2      0       0          3\n"
  with_tool(() => {
    expect run_command("allotments mill --diary diary")
      == CommandResult { stdout: header + first + second, stderr: two_left }
    expect run_command("allotments mill --diary diary --date 2027-07-01")
      == CommandResult { stdout: header + first }
    expect run_command("allotments mill --diary diary --date 2027-07-02")
      == CommandResult { stdout: header + second, stderr: two_left }
  })
}

test "timing covers the season, or stops at a day" with scenarios {
  header = "group,grower,delivered,left,sweetness,sugar,gain\n"
  with_tool(() => {
    expect run_command("timing mill --csv") == CommandResult {
      stdout: header + "North,Ann,4,0,12.00,9.600,0.000\nNorth,Bob,4,0,12.00,9.600,0.000\n",
    }

    expect run_command("timing mill --csv --diary diary") == CommandResult {
      stdout: header
        + `"North","Ann","3","1","11.33","6.800","-0.800"`
        + "\nNorth,Bob,3,1,14.00,8.400,0.800\n",
      stderr: two_left,
    }

    expect run_command("timing mill --csv --diary diary --through 2027-07-01") == CommandResult {
      stdout: header + "North,Ann,2,2,10.00,4.000,0.000\nNorth,Bob,0,4,,0.000,0.000\n",
    }
  })
}

test "the command warns of any cane that's left, even one load" with scenarios {
  (left, warning) = each((0, ""), (1, one_left), (2, two_left))
  mill = ripening_mill(2, 10, [group("River", 10, [("Ann", 10), ("Bob", Loads(10 + left))])])
  expect run_tool("allotments mill", mill).stderr == warning
  expect run_tool("timing mill", mill).stderr == warning
}

test "a season that ends one load short still gives its report" with scenarios {
  mill = Mill {
    ..ripening_mill(2, 10, [group("River", 10, [("Ann", 11), ("Bob", 10)])]),
    tonnes_per_load: 24,
    sweetness: [reading(1, 12), reading(2, 12)],
  }

  lines: List<Text> = [
    "group,grower,delivered,left,sweetness,sugar,gain",
    "River,Ann,10,1,12.00,28.800,0.000",
    "River,Bob,10,0,12.00,28.800,0.000",
  ]
  expect run_tool("timing mill --csv", mill) == report(lines, one_left)
}

test "a reader that goes away ends the tool with 141" with scenarios {
  with_tool(() => {
    process = start_command("timing mill")
    process.close_output()
    expect process.wait_for_exit(1m) == 141
  })
}

// The options.

test "a wrong date or a missing file exits with 2" with scenarios {
  with_tool(() => {
    expect run_command("timing x")
      == CommandResult { exit_code: 2, stderr: "cane-shares: \"x\": no such file or folder\n" }
    expect run_command("allotments mill --date 2027-07-03") == CommandResult {
      exit_code: 2,
      stderr: "cane-shares: 2027-07-03 isn't a day of the season\n",
    }
  })
}

test "of any other option that's repeated, the last counts" with scenarios {
  with_tool(() => {
    expect run_command("allotments mill --csv --csv --date 2027-07-02 --date 2027-07-01")
      == run_command("allotments mill --csv --date 2027-07-01")
  })
}

test "a second diary is refused, and doesn't replace the first" with scenarios {
  with_tool(five_loads_each(), () => {
    write_file("first", first_day_stopped)
    write_file("second", `[{"date": "2027-07-03", "setbacks": [{"type": "rain"}]}]`)
    result = run_command("allotments mill --diary first --diary second --csv")
    expect (result.exit_code, result.stdout) == (2, "")
    expect result.stderr.contains("--diary")
  })
}

test "the help doesn't offer a second diary" with scenarios {
  result = run_tool(each("--help", "timing -h", "help allotments"))
  expect result.exit_code == 0
  expect result.stdout.contains("what has happened so far, as JSON\n")
}

// One use of --diary. Its place is before the command, before the mill's file, or after that.
data DiaryOption { place: Place, is_joined: Bool, is_stopped: Bool }

type Place = Int where 0 <= it <= 2
type DiaryOptions = List<DiaryOption> where it.size <= 4

fn DiaryOption.file(self) -> Str {
  if @is_stopped { "stopped" } else { "diary" }
}

test "however diaries are named, one is followed and more are refused" (
  is_timing: Bool,
  named: DiaryOptions,
) with scenarios {
  command = if is_timing { "timing" } else { "allotments" }
  var words: List<Text> = []
  for place, word in [command, "mill", "--csv"] {
    for option in named.filter(option => option.place == place) {
      words.push("--diary{if option.is_joined { "=" } else { " " }}{option.file()}")
    }

    words.push(word)
  }

  with_tool(() => {
    write_file("stopped", first_day_stopped)
    result = run_command(words.join(" "))
    without = run_command("{command} mill --csv")
    match named[..] {
      [] => expect result == without
      [only] => {
        expect result == run_command("{command} mill --csv --diary {only.file()}")
        expect result.exit_code == 0 and result.stdout != without.stdout
      }
      else => {
        expect (result.exit_code, result.stdout) == (2, "")
        expect result.stderr.contains("--diary")
      }
    }
  })
}

// Mistakes in the files.

// Each is one mistake in the mill's file, made by replacing its first `good` with `bad`.
table Mistake     | good: Str               | bad: Str                   | message: Str {
  part_of_a_load  | `"loads": 4`            | `"loads": 4.5`             | `"capacity[0].loads": must be a whole number`
  negative_crop   | `"estimate": 4`         | `"estimate": -4`           | `"groups[0].growers[0].estimate": must be 0 to 1000000000`
  huge_crop       | `"estimate": 4`         | `"estimate": 1000000001`   | `"groups[0].growers[0].estimate": must be 0 to 1000000000`
  empty_trucks    | `"tonnes_per_load": 20` | `"tonnes_per_load": 0`     | `"tonnes_per_load": must be more than 0 and at most 1000`
  too_sweet       | `"percent": 14`         | `"percent": 140`           | `"sweetness[1].percent": must be 0 to 100`
  misspelled      | `"growers"`             | `"grower"`                 | `"groups[0]": line 1: grower isn't allowed here. Did you mean growers?`
  backward_period | `"to": "2027-07-02"`    | `"to": "2027-06-02"`       | `"capacity[0]": ends before it starts`
  short_curve     | `"to": "2027-07-02"`    | `"to": "2027-07-03"`       | `the sweetness curve doesn't reach 2027-07-03`
  same_name       | `"Bob"`                 | `"ann"`                    | `two growers are named "ann"`
  no_rounds       | `"growers"`             | `"rounds": 0, "growers"`   | `"groups[0].rounds": must be 1 to 100`
  negative_rounds | `"growers"`             | `"rounds": -1, "growers"`  | `"groups[0].rounds": must be 1 to 100`
  too_many_rounds | `"growers"`             | `"rounds": 101, "growers"` | `"groups[0].rounds": must be 1 to 100`
  part_of_a_round | `"growers"`             | `"rounds": 1.5, "growers"` | `"groups[0].rounds": must be a whole number`
}

test "a mistake in the mill exits with 1, and says where" with scenarios {
  mistake = each(Mistake.all)
  contents = mill_json(usual_mill())
  (before, some(after)) = contents.cut_text(mistake.good) else panic("the mill has that text")
  with_tool(() => {
    write_file("mill", "{before}{mistake.bad}{after}")
    expect run_command("timing mill") == refusal("mill: {mistake.message}")
  })
}

test "periods that overlap exit with 1, and the day is named" with scenarios {
  mill = Mill {
    ..ripening_mill(3, 4, [group("River", 4, [("Ann", 4)])]),
    capacity: [period(1, 3, 4), period(3, 3, 4)],
  }

  expect run_tool("allotments mill --csv", mill)
    == refusal("mill: two periods of capacity cover 2027-07-03")
}

test "damaged input is read or refused, and never crashes the tool" (
  is_diary: Bool,
  position: u16,
  new_byte: u8?,
) with scenarios {
  contents: Text = if is_diary { usual_diary } else { mill_json(usual_mill()) }
  var input = copy contents.bytes
  at = Int(position) % input.size
  if new_byte is some(byte) { input[at] = byte } else { input.truncate(at) }
  with_tool(() => {
    write_file(if is_diary { "diary" } else { "mill" }, input)
    result = run_command("timing mill --diary diary")
    expect if result.stdout.is_empty() { result.exit_code == 1 } else { result.exit_code == 0 }
  })
}
