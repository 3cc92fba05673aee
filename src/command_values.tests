// Tests `timing --price`.
import server/scenarios { CommandResult, run_command, start_command }
import ./accounts { Loads }
import ./command { list_json, report, ripening_mill, run_tool, with_tool }
import ./figures { Mill }
import ./money { Price }
import ./samples { group, july, period }

// Ann has the first day, and loses 0.2 tonnes to Bob.
fn one_day_each() -> Mill {
  ripening_mill(2, 4, [group("River", 4, [("Ann", 4), ("Bob", 4)], rounds: 1)])
}

// Ann loses 0.45 tonnes, and Bob and Cy each gain half of that.
fn one_loses_to_two() -> Mill {
  river = group("River", 2, [("Ann", 2), ("Bob", 3), ("Cy", 1)], rounds: 1)
  Mill { ..ripening_mill(3, 2, [river]), tonnes_per_load: 22.5 }
}

// There's room for all twelve loads in three of its four days.
fn a_day_to_spare() -> Mill {
  ripening_mill(4, 4, [group("River", 4, [("Ann", 6), ("Bob", 6)])])
}

const priced_header = "group,grower,delivered,left,sweetness,sugar,gain,value"

fn forecast_warning(day: Int) -> Text {
  "cane-shares: the values are a forecast from {july(day)}\n"
}

// A report whose values are a forecast from that day on.
fn forecast(day: Int, lines: [Str]) -> CommandResult { report(lines, forecast_warning(day)) }

test "a price adds a column of values, aligned on the right" with scenarios {
  expect run_tool("timing mill --price 450", one_day_each()) == forecast(1, [
    "group  grower  delivered  left  sweetness  sugar    gain   value",
    "River  Ann             4     0      10.00  4.000  -0.200  -90.00",
    "River  Bob             4     0      11.00  4.400   0.200   90.00",
  ])
}

test "with no growers, a price still adds its heading" with scenarios {
  expect run_tool("timing mill --price 450 --csv", ripening_mill(2, 4, []))
    == forecast(1, [priced_header])
}

test "a price changes no other column, and no other warning" (price: Price) with scenarios {
  (arguments, warning) = each(
    ("mill", forecast_warning(1)),
    ("mill --diary diary", ""),
    ("mill --diary diary --through 2027-07-01", ""),
  )

  with_tool(() => {
    plain = run_command("timing {arguments} --csv")
    priced = run_command("timing {arguments} --csv --price {price}")
    expect (priced.exit_code, priced.stderr) == (0, warning + plain.stderr)
    expect priced.stdout.lines().map(line => line.cut_last(',').0).join("\n") + "\n" == plain.stdout
  })
}

test "values follow the diary, as far as the day that's given" with scenarios {
  mill = ripening_mill(4, 4, [
    group("River", 4, [("Ann", 8)]),
    group("Ridge", 4, [("Bob", 8), ("Cy", 0)]),
  ])
  arguments = "timing mill --diary diary --through 2027-07-03 --price 50000"
  entries = `[{"date": "2027-07-01", "setbacks": [{"type": "rain", "group": "River"}]}]`
  expect run_tool(arguments, mill, entries) == forecast(2, [
    "group  grower  delivered  left  sweetness  sugar    gain     value",
    "River  Ann             5     3      11.40  5.700   0.100   5000.00",
    "Ridge  Bob             5     3      11.00  5.500  -0.100  -5000.00",
    "Ridge  Cy              0     0             0.000   0.000      0.00",
  ])
}

// Rounding.

test "a value is rounded to the nearest cent" with scenarios {
  expect run_tool("timing mill --price 431.86 --csv", one_loses_to_two()) == forecast(1, [
    priced_header,
    `"River","Ann","2","0","10.00","4.500","-0.450","-194.34"`,
    "River,Bob,3,0,11.33,7.650,0.225,97.17",
    "River,Cy,1,0,12.00,2.700,0.225,97.17",
  ])

  // The nearest cents to -202.725, 101.3625 and 101.3625 add up to zero, with the tie to the even.
  expect run_tool("timing mill --price 450.5 --csv", one_loses_to_two()) == forecast(1, [
    priced_header,
    `"River","Ann","2","0","10.00","4.500","-0.450","-202.72"`,
    "River,Bob,3,0,11.33,7.650,0.225,101.36",
    "River,Cy,1,0,12.00,2.700,0.225,101.36",
  ])
}

test "half a cent of a value goes to the even figure" with scenarios {
  mill = ripening_mill(2, 1, [group("River", 1, [("Ann", 1), ("Bob", 1)])])
  expect run_tool("timing mill --price 450.12", Mill { ..mill, tonnes_per_load: 25 })
    == forecast(1, [
      "group  grower  delivered  left  sweetness  sugar    gain   value",
      "River  Ann             1     0      10.00  2.500  -0.125  -56.26",
      "River  Bob             1     0      11.00  2.750   0.125   56.26",
    ])
}

test "the mill pays out just what it takes, even if the nearest cents wouldn't" with scenarios {
  // The exact figures are -202.509, 101.2545 and 101.2545.
  expect run_tool("timing mill --price 450.02 --csv", one_loses_to_two()) == forecast(1, [
    priced_header,
    `"River","Ann","2","0","10.00","4.500","-0.450","-202.51"`,
    "River,Bob,3,0,11.33,7.650,0.225,101.26",
    "River,Cy,1,0,12.00,2.700,0.225,101.25",
  ])
}

test "the values still add up to zero when they aren't a forecast" with scenarios {
  arguments = "timing mill --diary diary --price 450.02"
  expect run_tool(arguments, one_loses_to_two(), `[{"date": "2027-07-03"}]`) == report([
    "group  grower  delivered  left  sweetness  sugar    gain    value",
    "River  Ann             2     0      10.00  4.500  -0.450  -202.51",
    "River  Bob             3     0      11.33  7.650   0.225   101.26",
    "River  Cy              1     0      12.00  2.700   0.225   101.25",
  ])
}

test "a loss that's worth nothing has no minus sign" with scenarios {
  expect run_tool("timing mill --price 0.01 --csv", one_day_each()) == forecast(1, [
    priced_header,
    `"River","Ann","4","0","10.00","4.000","-0.200","0.00"`,
    "River,Bob,4,0,11.00,4.400,0.200,0.00",
  ])
}

// How a price is written.

test "a price may have up to two decimal places, and the last price counts" with scenarios {
  (price, value) = each(
    ("450.5", "90.10"),
    ("450.50", "90.10"),
    ("0450.05", "90.01"),
    ("50000.00", "10000.00"),
    ("1 --price=450", "90.00"),
  )

  expect run_tool("timing mill --csv --price {price}", one_day_each()) == forecast(1, [
    priced_header,
    `"River","Ann","4","0","10.00","4.000","-0.200",` + "\"-{value}\"",
    "River,Bob,4,0,11.00,4.400,0.200,{value}",
  ])
}

const bad_prices: List<Text> = [
  "0", "0.00", "0.001", "50000.01", "99999999999999999999", "-450", "450.125", "450.500", "450.",
  ".5", "+450", "4.5e2", "45e1", "4.e2", "1,000", "1_000", "$450", "4.5.0", "NaN", "४५०", "",
]

test "any other price exits with 2, and prints no report" with scenarios {
  result = run_tool("timing mill --price={each(bad_prices)}")
  expect (result.exit_code, result.stdout) == (2, "")
  expect result.stderr.contains("--price") and result.stderr.contains("from 0.01 to 50000")
}

test "allotments and visits refuse a price, like any option that they don't know" with scenarios {
  command = each("allotments", "visits")
  with_tool(() => {
    result = run_command("{command} mill --price 450")
    expect (result.exit_code, result.stdout) == (2, "")
    expect result.stderr
      == run_command("{command} mill --other 450").stderr.replace("--other", "--price")
  })
}

// The warning of a forecast.

test "values are a forecast from the day after the diary's latest entry" with scenarios {
  skipped = `{"date": "2027-07-01", "setbacks": `
    + `[{"type": "missed", "grower": "Ann", "loads": 2, "cause": "choice"}]}`
  (entries, warning) = each(
    (`[{"date": "2027-07-02"}, ` + skipped + "]", forecast_warning(3)),
    ("[" + skipped + `, {"date": "2027-07-04"}]`, ""),
  )

  lines: List<Text> = [
    "group  grower  delivered  left  sweetness  sugar    gain    value",
    "River  Ann             6     0      12.00  7.200   0.300   135.00",
    "River  Bob             6     0      11.00  6.600  -0.300  -135.00",
  ]
  expect run_tool("timing mill --diary diary --price 450", a_day_to_spare(), entries)
    == report(lines, warning)
}

test "with no diary, or an empty one, values are a forecast from the first day" with scenarios {
  arguments = "timing mill --through 2027-07-02 --price 450{each("", " --diary diary")}"
  expect run_tool(arguments, a_day_to_spare(), "[]") == forecast(1, [
    "group  grower  delivered  left  sweetness  sugar   gain  value",
    "River  Ann             4     2      10.50  4.200  0.000   0.00",
    "River  Bob             4     2      10.50  4.200  0.000   0.00",
  ])
}

test "a reader that stops early is still warned of a forecast" with scenarios {
  with_tool(() => {
    process = start_command("timing mill --price 450")
    process.close_output()
    expect process.wait_for_exit(1m) == 141
    expect process.stderr() == forecast_warning(1)
  })
}

type Day = Int where 1 <= it <= 5

// None of these can be refused, whatever else the diary has.
table News | fields: Str {
  nothing  | ""
  notice   | `, "notices": [{"type": "mill_capacity", "loads": 1}]`
  setback  | `, "setbacks": [{"type": "rain"}]`
}

// The mill is shut on the third of its five days. The crop may be in early, or never.
test "whatever the diary, a price adds a warning just when its report goes past the end" (
  written: List<(Day, News)>,
  through: Day?,
  crop: Day,
) with scenarios {
  mill = Mill {
    ..ripening_mill(5, 1, [group("River", 1, [("Ann", Loads(crop))])]),
    capacity: [period(1, 2, 1), period(4, 5, 1)],
  }

  entries = written.map(((day, news)) => "\{\"date\": \"{july(day)}\"{news.fields}}")
  latest = written.map(((day, _)) => Int(day)).max() else 0
  warning = if (through else 5) > latest { forecast_warning(latest + 1) } else { "" }
  limit = if through is some(day) { " --through {july(day)}" } else { "" }
  command = "timing mill --diary diary{limit}{each("", " --csv")}"
  with_tool(mill, list_json(entries), () => {
    (plain, priced) = (run_command(command), run_command("{command} --price 450"))
    expect not plain.stderr.contains("forecast")
    expect (priced.exit_code, priced.stderr) == (0, warning + plain.stderr)
  })
}
