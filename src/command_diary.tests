// Tests what the command makes of the notices and setbacks in a diary.
import server/scenarios
import ./command {
  allotments_header, entry_json, first_day_stopped, five_loads_each, list_json, missed_json,
  refusal, report, ripening_mill, run_tool,
}
import ./figures { Mill }
import ./samples { group, july, period, reading }

fn expect_repeat(command: Str, entries: [Text], day: Int, grower: Str) {
  mill = five_loads_each(days: 3, crop: 10)
  expect run_tool("{command} mill --diary diary --csv", mill, list_json(entries)) == refusal(
    "diary: {july(day)}: \"{grower}\" has more than one missed setback for the same cause, "
      + "so enter one total"
  )
}

// Notices.

test "cut cane in one entry still goes first when the next changes the capacity" with scenarios {
  entries = """
    [\{"date": "2027-07-01", "notices": [
       \{"type": "cut", "grower": "Bob", "loads": 4}, \{"type": "mill_capacity", "loads": 2}]},
     \{"date": "2027-07-01", "notices": [\{"type": "mill_capacity", "loads": 6}]}]
    """
  arguments = "allotments mill --diary diary --csv --date 2027-07-01"
  expect run_tool(arguments, five_loads_each(), entries) == report([
    allotments_header,
    "2027-07-01,River,Ann,2,0,0,0,0,2",
    "2027-07-01,River,Bob,4,4,0,0,0,4",
  ])
}

test "a capacity that's announced lasts one day, and leaves nobody owed" with scenarios {
  mill = ripening_mill(5, 6, [group("River", 6, [("Ann", 12)]), group("Ridge", 5, [("Bob", 12)])])
  entries = """
    [\{"date": "2027-07-01", "notices": [\{"type": "group_capacity", "group": "River", "loads": 0}]},
     \{"date": "2027-07-02", "setbacks": [\{"type": "rain", "group": "River"}]},
     \{"date": "2027-07-05", "notices": [\{"type": "mill_capacity", "loads": 9}]}]
    """
  expect run_tool("allotments mill --diary diary --csv", mill, entries) == report([
    allotments_header,
    "2027-07-01,Ridge,Bob,5,0,0,0,0,5",
    "2027-07-02,River,Ann,6,0,0,0,0,0",
    "2027-07-03,River,Ann,6,0,0,6,0,6",
    "2027-07-04,River,Ann,3,0,0,0,0,3",
    "2027-07-04,Ridge,Bob,3,0,0,0,0,3",
    "2027-07-05,River,Ann,3,0,0,0,0,3",
    "2027-07-05,Ridge,Bob,4,0,0,0,0,4",
  ])
}

test "a stoppage is still owed after an estimate is cut and put back" with scenarios {
  entries = """
    [\{"date": "2027-07-01", "setbacks": [
       \{"type": "missed", "grower": "Ann", "loads": 5, "cause": "mill_stoppage"}]},
     \{"date": "2027-07-02", "notices": [
       \{"type": "estimate", "grower": "Ann", "loads": 2}, \{"type": "mill_capacity", "loads": 0}]},
     \{"date": "2027-07-03", "notices": [\{"type": "estimate", "grower": "Ann", "loads": 20}]}]
    """
  arguments = "allotments mill --diary diary --csv --date 2027-07-03"
  expect run_tool(arguments, five_loads_each(), entries) == report([
    allotments_header,
    "2027-07-03,River,Ann,8,0,5,0,0,8",
    "2027-07-03,River,Bob,2,0,0,0,0,2",
  ])
}

test "skipped loads still go last after an estimate is cut and put back" with scenarios {
  entries = """
    [\{"date": "2027-07-01", "setbacks": [
       \{"type": "missed", "grower": "Ann", "loads": 5, "cause": "choice"}]},
     \{"date": "2027-07-02", "notices": [\{"type": "estimate", "grower": "Ann", "loads": 0}]},
     \{"date": "2027-07-03", "notices": [\{"type": "estimate", "grower": "Ann", "loads": 20}]}]
    """
  expect run_tool("allotments mill --diary diary --csv", five_loads_each(), entries) == report([
    allotments_header,
    "2027-07-01,River,Ann,5,0,0,0,0,0",
    "2027-07-01,River,Bob,5,0,0,0,0,5",
    "2027-07-02,River,Bob,10,0,0,0,0,10",
    "2027-07-03,River,Ann,10,0,0,0,0,10",
    "2027-07-04,River,Ann,5,0,0,0,0,5",
    "2027-07-04,River,Bob,5,0,0,0,0,5",
    "2027-07-05,River,Ann,5,0,0,0,5,5",
  ])
}

test "dropped loads come back once each, the most urgent first" with scenarios {
  entries = """
    [\{"date": "2027-07-01", "setbacks": [
       \{"type": "missed", "grower": "Ann", "loads": 2, "cause": "mill_stoppage"},
       \{"type": "missed", "grower": "Ann", "loads": 2, "cause": "rain"},
       \{"type": "missed", "grower": "Ann", "loads": 1, "cause": "choice"}]},
     \{"date": "2027-07-02", "notices": [\{"type": "estimate", "grower": "Ann", "loads": 0}]},
     \{"date": "2027-07-03", "notices": [\{"type": "estimate", "grower": "Ann", "loads": 3}]},
     \{"date": "2027-07-04", "notices": [\{"type": "estimate", "grower": "Ann", "loads": 7}]},
     \{"date": "2027-07-05", "notices": [\{"type": "estimate", "grower": "Ann", "loads": 9}]}]
    """
  expect run_tool("allotments mill --diary diary --csv", five_loads_each(days: 6), entries)
    == report([
      allotments_header,
      "2027-07-01,River,Ann,5,0,0,0,0,0",
      "2027-07-01,River,Bob,5,0,0,0,0,5",
      "2027-07-02,River,Bob,10,0,0,0,0,10",
      "2027-07-03,River,Ann,3,0,2,1,0,3",
      "2027-07-03,River,Bob,5,0,0,0,0,5",
      "2027-07-04,River,Ann,4,0,0,1,1,4",
      "2027-07-05,River,Ann,2,0,0,0,0,2",
    ])
}

test "a morning's last estimate brings back only as many loads as it adds" with scenarios {
  entries = """
    [\{"date": "2027-07-01", "setbacks": [
       \{"type": "missed", "grower": "Ann", "loads": 5, "cause": "mill_stoppage"}]},
     \{"date": "2027-07-02", "notices": [\{"type": "estimate", "grower": "Ann", "loads": 2}],
      "setbacks": [\{"type": "missed", "grower": "Ann", "loads": 2, "cause": "choice"}]},
     \{"date": "2027-07-03", "notices": [
       \{"type": "estimate", "grower": "Ann", "loads": 20},
       \{"type": "estimate", "grower": "Ann", "loads": 3}]}]
    """
  expect run_tool("allotments mill --diary diary --csv", five_loads_each(), entries) == report([
    allotments_header,
    "2027-07-01,River,Ann,5,0,0,0,0,0",
    "2027-07-01,River,Bob,5,0,0,0,0,5",
    "2027-07-02,River,Ann,2,0,2,0,0,0",
    "2027-07-02,River,Bob,8,0,0,0,0,8",
    "2027-07-03,River,Ann,3,0,1,0,2,3",
    "2027-07-03,River,Bob,7,0,0,0,0,7",
  ])
}

test "a grower who is added with no crop joins on the day of their estimate" with scenarios {
  mill = Mill {
    ..ripening_mill(3, 4, [group("River", 4, [("Ann", 4), ("Bob", 4), ("Cy", 0)])]),
    capacity: [period(1, 2, 4), period(3, 3, 4)],
    sweetness: [reading(1, 10), reading(2, 11), reading(3, 9)],
  }

  entries =
    `[{"date": "2027-07-02", "notices": [{"type": "estimate", "grower": "Cy", "loads": 4}]}]`
  expect run_tool("allotments mill --diary diary --csv", mill, entries) == report([
    allotments_header,
    "2027-07-01,River,Ann,2,0,0,0,0,2",
    "2027-07-01,River,Bob,2,0,0,0,0,2",
    "2027-07-02,River,Ann,1,0,0,0,0,1",
    "2027-07-02,River,Bob,1,0,0,0,0,1",
    "2027-07-02,River,Cy,2,0,0,0,0,2",
    "2027-07-03,River,Ann,1,0,0,0,0,1",
    "2027-07-03,River,Bob,1,0,0,0,0,1",
    "2027-07-03,River,Cy,2,0,0,0,0,2",
  ])
}

test "a notice that can't be right is named by its date and its grower" with scenarios {
  (notice, message) = each(
    (
      `"cut", "grower": "Ann", "loads": 3`,
      `"Ann" can't have cut more than the 2 left of the estimate`,
    ),
    (
      `"estimate", "grower": "Ann", "loads": 1`,
      `the estimate for "Ann" can't be under the 2 delivered or cut`,
    ),
    (`"cut", "grower": "Cho", "loads": 1`, `no grower is named "Cho"`),
  )

  entries = `[{"date": "2027-07-02", "notices": [{"type": ` + notice + "}]}]"
  expect run_tool("timing mill --diary diary", diary: entries)
    == refusal("diary: 2027-07-02: {message}")
}

// Setbacks.

test "a stoppage is restored after the days when the mill is shut" with scenarios {
  mill = Mill {
    ..ripening_mill(5, 6, [group("River", 9, [("Ann", 4), ("Bob", 8)])]),
    capacity: [period(4, 5, 6), period(1, 1, 3)],
  }

  expect run_tool("allotments mill --diary diary", mill, first_day_stopped) == report([
    "date        group  grower  allotted  cut  stoppage  field  choice  delivered",
    "2027-07-01  River  Ann            1    0         0      0       0          0",
    "2027-07-01  River  Bob            2    0         0      0       0          0",
    "2027-07-04  River  Ann            2    0         1      0       0          2",
    "2027-07-04  River  Bob            4    0         2      0       0          4",
    "2027-07-05  River  Ann            2    0         0      0       0          2",
    "2027-07-05  River  Bob            4    0         0      0       0          4",
  ])
}

test "a load is lost to its grower first, then to its group, and then to the mill" with scenarios {
  mill = ripening_mill(3, 8, [group("River", 8, [("Ann", 8)]), group("Ridge", 8, [("Bob", 8)])])
  entries = """
    [\{"date": "2027-07-01", "setbacks": [
       \{"type": "mill_stoppage"},
       \{"type": "breakdown", "group": "Ridge", "capacity": 1},
       \{"type": "missed", "grower": "Ann", "loads": 1, "cause": "choice"}]}]
    """
  expect run_tool("allotments mill --diary diary --csv", mill, entries) == report([
    allotments_header,
    "2027-07-01,River,Ann,4,0,0,0,0,0",
    "2027-07-01,Ridge,Bob,4,0,0,0,0,0",
    "2027-07-02,River,Ann,4,0,3,0,0,4",
    "2027-07-02,Ridge,Bob,4,0,1,3,0,4",
    "2027-07-03,River,Ann,4,0,0,0,1,4",
    "2027-07-03,Ridge,Bob,4,0,0,0,0,4",
  ])
}

test "cut cane that's skipped twice stays in front, and each skip counts" with scenarios {
  mill = ripening_mill(6, 4, [group("River", 4, [("Ann", 8), ("Bob", 8)])])
  entries = """
    [\{"date": "2027-07-01", "notices": [\{"type": "cut", "grower": "Ann", "loads": 2}],
      "setbacks": [
        \{"type": "missed", "grower": "Ann", "loads": 2, "cause": "choice"},
        \{"type": "mill_stoppage"}]},
     \{"date": "2027-07-02", "notices": [\{"type": "mill_capacity", "loads": 3}],
      "setbacks": [\{"type": "missed", "grower": "Ann", "loads": 2, "cause": "choice"}]}]
    """
  expect run_tool("allotments mill --diary diary --csv", mill, entries) == report([
    allotments_header,
    "2027-07-01,River,Ann,2,2,0,0,0,0",
    "2027-07-01,River,Bob,2,0,0,0,0,0",
    "2027-07-02,River,Ann,2,2,0,0,0,0",
    "2027-07-02,River,Bob,1,0,1,0,0,1",
    "2027-07-03,River,Ann,2,2,0,0,0,2",
    "2027-07-03,River,Bob,2,0,1,0,0,2",
    "2027-07-04,River,Ann,1,0,0,0,0,1",
    "2027-07-04,River,Bob,3,0,0,0,0,3",
    "2027-07-05,River,Ann,2,0,0,0,1,2",
    "2027-07-05,River,Bob,2,0,0,0,0,2",
    "2027-07-06,River,Ann,3,0,0,0,3,3",
  ])
}

test "a mistake in the diary exits with 1, and prints no report" with scenarios {
  entries = list_json([entry_json(1, [missed_json("Bob", 3, "mill_stoppage")])])
  expect run_tool("allotments mill --diary diary", diary: entries)
    == refusal(`diary: 2027-07-01: "Bob" can't miss more than the 2 loads allotted`)
}

test "a miss that's repeated in a second entry is refused" with scenarios {
  // Twice three is also more than Ann's allotment, but the repeat is what has to be mended.
  entry = entry_json(1, [missed_json("Ann", each(2, 0, 3), "choice")])
  expect_repeat(each("allotments", "timing", "visits"), [entry, entry], 1, "Ann")
}

test "a miss that's repeated with other loads and another spelling is refused" with scenarios {
  setbacks: List<Text> = [
    missed_json("Ann", 1, "rain"),
    missed_json("Bob", 1, "rain"),
    missed_json("ann ", 2, "rain"),
  ]
  expect_repeat("timing", [entry_json(2, setbacks)], 2, "ann ")
}

test "a repeated miss is refused only by a report that reaches its day" with scenarios {
  skipped = missed_json("Ann", 3, "choice")
  entries: List<Text> = [entry_json(2, [skipped, skipped])]
  expect_repeat("timing", entries, 2, "Ann")

  arguments = "timing mill --diary diary --through 2027-07-01 --csv"
  expect run_tool(arguments, five_loads_each(days: 3, crop: 10), list_json(entries)) == report([
    "group,grower,delivered,left,sweetness,sugar,gain",
    "River,Ann,5,5,10.00,5.000,0.000",
    "River,Bob,5,5,10.00,5.000,0.000",
  ])
}

test "misses by another grower, on another day or for another cause aren't repeats" with scenarios {
  first = entry_json(1, [
    missed_json("Ann", 1, "rain"),
    missed_json("Ann", 2, "breakdown"),
    missed_json("Bob", 1, "rain"),
  ])
  second = entry_json(2, [missed_json("Ann", 1, "rain")])
  (mill, entries) = (five_loads_each(days: 3, crop: 10), list_json([first, second]))
  expect run_tool("allotments mill --diary diary --csv", mill, entries) == report([
    allotments_header,
    "2027-07-01,River,Ann,5,0,0,0,0,2",
    "2027-07-01,River,Bob,5,0,0,0,0,4",
    "2027-07-02,River,Ann,6,0,0,3,0,5",
    "2027-07-02,River,Bob,4,0,0,1,0,4",
    "2027-07-03,River,Ann,3,0,0,1,0,3",
    "2027-07-03,River,Bob,2,0,0,0,0,2",
  ])
}
