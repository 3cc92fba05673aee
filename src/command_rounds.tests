// Tests the command on groups in rounds.
import server/scenarios { run_command }
import ./accounts { Loads }
import ./command {
  allotments_header, first_day_stopped, refusal, report, ripening_mill, run_tool, usual_mill,
  with_tool,
}
import ./figures { Mill }
import ./samples { group }

test "a harvester cuts each farm's part in turn, and comes back in reverse" with scenarios {
  mill = ripening_mill(4, 5, [group("A", 9, [("Ann", 8), ("Bob", 4), ("Cy", 5)], rounds: 2)])
  expect run_tool("allotments mill --csv", mill) == report([
    allotments_header,
    "2027-07-01,A,Ann,4,0,0,0,0,4",
    "2027-07-01,A,Bob,1,0,0,0,0,1",
    "2027-07-02,A,Bob,1,0,0,0,0,1",
    "2027-07-02,A,Cy,4,0,0,0,0,4",
    "2027-07-03,A,Ann,2,0,0,0,0,2",
    "2027-07-03,A,Bob,2,0,0,0,0,2",
    "2027-07-03,A,Cy,1,0,0,0,0,1",
    "2027-07-04,A,Ann,2,0,0,0,0,2",
  ])
}

test "a group in rounds shares the mill as one grower would" with scenarios {
  mill = ripening_mill(5, 5, [
    group("A", 9, [("Ann", 6), ("Bob", 6)], rounds: 1),
    group("B", 9, [("Dee", 12)]),
  ])
  expect run_tool("allotments mill --csv", mill) == report([
    allotments_header,
    "2027-07-01,A,Ann,3,0,0,0,0,3",
    "2027-07-01,B,Dee,2,0,0,0,0,2",
    "2027-07-02,A,Ann,2,0,0,0,0,2",
    "2027-07-02,B,Dee,3,0,0,0,0,3",
    "2027-07-03,A,Ann,1,0,0,0,0,1",
    "2027-07-03,A,Bob,2,0,0,0,0,2",
    "2027-07-03,B,Dee,2,0,0,0,0,2",
    "2027-07-04,A,Bob,2,0,0,0,0,2",
    "2027-07-04,B,Dee,3,0,0,0,0,3",
    "2027-07-05,A,Bob,2,0,0,0,0,2",
    "2027-07-05,B,Dee,2,0,0,0,0,2",
  ])
}

test "one round spreads a group of one-load crops over the season" with scenarios {
  mill = ripening_mill(4, 3, [
    group("River", 3, [("Ann", 8)]),
    group("Hill", 1, [("Bo", 1), ("Cy", 1), ("Di", 1), ("Ed", 1)], rounds: 1),
  ])
  expect run_tool("allotments mill --diary diary --csv", mill, "[]") == report([
    allotments_header,
    "2027-07-01,River,Ann,2,0,0,0,0,2",
    "2027-07-01,Hill,Bo,1,0,0,0,0,1",
    "2027-07-02,River,Ann,2,0,0,0,0,2",
    "2027-07-02,Hill,Cy,1,0,0,0,0,1",
    "2027-07-03,River,Ann,2,0,0,0,0,2",
    "2027-07-03,Hill,Di,1,0,0,0,0,1",
    "2027-07-04,River,Ann,2,0,0,0,0,2",
    "2027-07-04,Hill,Ed,1,0,0,0,0,1",
  ])
}

test "cut cane and owed loads go first, and count toward a part" with scenarios {
  mill = ripening_mill(5, 5, [group("A", 9, [("Ann", 12), ("Bob", 4), ("Cy", 6)], rounds: 2)])
  entries = """
    [\{"date": "2027-07-01", "setbacks": [
       \{"type": "mill_stoppage", "capacity": 3}]},
     \{"date": "2027-07-02", "notices": [
       \{"type": "cut", "grower": "Bob", "loads": 3}]}]
    """
  expect run_tool("allotments mill --diary diary --csv", mill, entries) == report([
    allotments_header,
    "2027-07-01,A,Ann,5,0,0,0,0,3",
    "2027-07-02,A,Ann,2,0,2,0,0,2",
    "2027-07-02,A,Bob,3,3,0,0,0,3",
    "2027-07-03,A,Ann,1,0,0,0,0,1",
    "2027-07-03,A,Cy,4,0,0,0,0,4",
    "2027-07-04,A,Ann,2,0,0,0,0,2",
    "2027-07-04,A,Bob,1,0,0,0,0,1",
    "2027-07-04,A,Cy,2,0,0,0,0,2",
    "2027-07-05,A,Ann,4,0,0,0,0,4",
  ])
}

test "the harvester's last loads are lost first, and are then owed" with scenarios {
  mill = ripening_mill(4, 6, [group("A", 9, [("Ann", 8), ("Bob", 8)], rounds: 2)])
  entries = """
    [\{"date": "2027-07-01", "setbacks": [
       \{"type": "breakdown", "group": "A", "capacity": 3}]},
     \{"date": "2027-07-02", "setbacks": [
       \{"type": "missed", "grower": "Bob", "loads": 2, "cause": "choice"}]}]
    """
  expect run_tool("allotments mill --diary diary --csv", mill, entries) == report([
    allotments_header,
    "2027-07-01,A,Ann,4,0,0,0,0,3",
    "2027-07-01,A,Bob,2,0,0,0,0,0",
    "2027-07-02,A,Ann,1,0,0,1,0,1",
    "2027-07-02,A,Bob,5,0,0,2,0,3",
    "2027-07-03,A,Ann,3,0,0,0,0,3",
    "2027-07-03,A,Bob,3,0,0,0,0,3",
    "2027-07-04,A,Ann,1,0,0,0,0,1",
    "2027-07-04,A,Bob,2,0,0,0,2,2",
  ])
}

test "a mill or an estimate that takes a group in rounds past its limit exits with 1"
    with scenarios {
  (bob, problem) = each(
    (11, `mill: "A" is in rounds, so its estimates can't total more than 1000000000 loads`),
    (
      10,
      `diary: 2027-07-02: the estimate for "Bob" can't be over 10, since a group in rounds can't total more than 1000000000 loads`,
    ),
  )

  mill =
    ripening_mill(2, 5, [group("A", 9, [("Ann", 999_999_990), ("Bob", Loads(bob))], rounds: 2)])
  entries =
    `[{"date": "2027-07-02", "notices": [{"type": "estimate", "grower": "Bob", "loads": 11}]}]`
  expect run_tool("{each("timing", "visits")} mill --diary diary --csv", mill, entries)
    == refusal(problem)
}

// The visits report.

test "visits are listed by group and route, as far as they've got" with scenarios {
  mill = ripening_mill(5, 9, [
    group("A", 5, [("Ann", 8), ("Bob", 4), ("Cy", 5)], rounds: 2),
    group("B", 1, [("Dee", 9)]),
    group("C", 3, [("Eve", 1), ("Fay", 0), ("Gus", 10)], rounds: 3),
  ])
  expect run_tool("visits mill --through 2027-07-03 --csv", mill) == report([
    "group,grower,from,to,round,loads",
    "A,Ann,2027-07-01,2027-07-01,1,4",
    "A,Bob,2027-07-01,2027-07-02,1,2",
    "A,Cy,2027-07-02,2027-07-02,1,3",
    "A,Cy,2027-07-02,2027-07-03,2,2",
    "A,Bob,2027-07-03,2027-07-03,2,2",
    "A,Ann,2027-07-03,2027-07-03,2,2",
    "C,Eve,2027-07-01,2027-07-01,1,1",
    "C,Gus,2027-07-01,2027-07-02,1,4",
    "C,Gus,2027-07-02,2027-07-03,2,3",
    "C,Gus,2027-07-03,2027-07-03,3,1",
  ])
}

test "a larger estimate waits for the next visit, even after the last round" with scenarios {
  mill = ripening_mill(7, 4, [group("A", 9, [("Ann", 6), ("Bob", 8)], rounds: 2)])
  entries = """
    [\{"date": "2027-07-01", "setbacks": [
       \{"type": "rain", "capacity": 2}]},
     \{"date": "2027-07-02", "notices": [
       \{"type": "estimate", "grower": "Ann", "loads": 10}]},
     \{"date": "2027-07-05", "notices": [
       \{"type": "estimate", "grower": "Bob", "loads": 11}]}]
    """
  expect run_tool("visits mill --diary diary --csv", mill, entries) == report([
    "group,grower,from,to,round,loads",
    "A,Ann,2027-07-01,2027-07-01,1,3",
    "A,Bob,2027-07-01,2027-07-03,1,4",
    "A,Bob,2027-07-03,2027-07-04,2,4",
    "A,Ann,2027-07-04,2027-07-05,2,7",
    "A,Bob,2027-07-06,2027-07-06,3,3",
  ])
}

test "visits are lined up for a terminal" with scenarios {
  mill = ripening_mill(2, 9, [group("A", 9, [("Ann", 12), ("Bob", 4)], rounds: 1)])
  expect run_tool("visits mill", mill) == report([
    "group  grower  from        to          round  loads",
    "A      Ann     2027-07-01  2027-07-02      1     12",
    "A      Bob     2027-07-02  2027-07-02      1      4",
  ])
}

test "with no visits, only the header is printed" with scenarios {
  expect run_tool("visits mill --csv", usual_mill()) == report(["group,grower,from,to,round,loads"])
  expect run_tool("visits mill", ripening_mill(2, 9, [group("A", 9, [], rounds: 3)]))
    == report(["group  grower  from  to  round  loads"])
}

test "visits fails and warns just as timing does" with scenarios {
  (arguments, exit_code) = each(
    ("mill --diary diary", 0),
    ("mill --diary diary --through 2027-07-01", 0),
    ("mill --diary diary --through 2027-07-02", 0),
    ("mill --through 2027-07-03", 2),
    ("mill --diary missing", 2),
    ("mill --diary diary --diary diary", 2),
    ("mill --date 2027-07-01", 2),
    ("mill --diary mill", 1),
    ("diary", 1),
  )

  mill = Mill { ..usual_mill(), groups: [group("North", 4, [("Ann", 4), ("Bob", 6)], rounds: 2)] }
  with_tool(mill, first_day_stopped, () => {
    (visits, timing) = (run_command("visits {arguments}"), run_command("timing {arguments}"))
    expect Int(visits.exit_code) == exit_code and Int(timing.exit_code) == exit_code
    expect visits.stderr.replace("visits", "timing") == timing.stderr
    expect visits.stdout.is_empty() == (exit_code != 0)
  })
}
