#!/usr/bin/env python3
# Runs a season as large as a big mill's through the built program: 5,000 growers in 100 groups, and
# 360,000 loads, with rain, breakdowns and stoppages. Checks the rules on what it prints. Then it
# does the same with most of the groups in rounds.
import csv, datetime, io, json, math, os, random, subprocess
from collections import Counter
from decimal import ROUND_HALF_EVEN, Decimal

MILL_CAPACITY = 2000
random.seed(1)


def day(number):
    return str(datetime.date(2027, 6, 1) + datetime.timedelta(number))


def report(command, *options, warning=""):
    arguments = [os.environ["PROGRAM"], command, "mill.json", "--diary", "diary.json", "--csv"]
    result = subprocess.run([*arguments, *options], capture_output=True, text=True)
    assert (result.returncode, result.stderr) == (0, warning), result.stderr
    return list(csv.DictReader(io.StringIO(result.stdout)))


groups = []
for number in range(100):
    growers = [{"name": f"Grower {number}-{n}", "estimate": random.randint(20, 124)} for n in range(50)]
    groups.append({"name": f"Group {number}", "capacity": random.randint(30, 40), "growers": growers})

mill = {
    "tonnes_per_load": 22.5,
    "capacity": [{"from": day(0), "to": day(209), "loads": MILL_CAPACITY}],
    "sweetness": [{"date": day(n), "percent": percent} for n, percent in [(0, 10), (100, 15), (209, 11)]],
    "groups": groups,
}

diary = []
for number in range(170):
    setbacks = [{"type": "breakdown", "group": random.choice(groups)["name"]}]
    if number % 20 == 7:
        setbacks.append({"type": "mill_stoppage", "capacity": 700})
    if number % 45 == 30:
        setbacks.append({"type": "rain"})
    diary.append({"date": day(number), "setbacks": setbacks})

capacities = {group["name"]: group["capacity"] for group in groups}
estimates = {grower["name"]: grower["estimate"] for group in groups for grower in group["growers"]}


def check_values(timing, price):
    warning = f"cane-shares: the values are a forecast from {day(len(diary))}\n"
    priced = report("timing", "--price", price, warning=warning)
    values = [Decimal(row.pop("value")) for row in priced]
    assert priced == timing
    assert sum(values) == 0

    cent = Decimal("0.01")
    exact = [Decimal(row["gain"]) * Decimal(price) for row in timing]
    nearest = [figure.quantize(cent, ROUND_HALF_EVEN) for figure in exact]
    assert all(abs(value - figure) < cent for value, figure in zip(values, exact))
    assert sum(value != near for value, near in zip(values, nearest)) == abs(sum(nearest)) / cent


# Returns the allotments and the timing report.
def run_season():
    for name, contents in [("mill.json", mill), ("diary.json", diary)]:
        with open(name, "w") as file:
            json.dump(contents, file)

    allotments, timing = report("allotments"), report("timing")
    by_day, by_group, by_grower = Counter(), Counter(), Counter()
    for row in allotments:
        by_day[row["date"]] += int(row["allotted"])
        by_group[row["date"], row["group"]] += int(row["allotted"])
        by_grower[row["grower"]] += int(row["delivered"])

    assert max(by_day.values()) == MILL_CAPACITY
    assert all(loads <= capacities[group] for (_, group), loads in by_group.items())
    assert by_grower == estimates
    assert sum(Decimal(row["gain"]) for row in timing) == 0
    for price in ["0.01", "431.86", "50000"]:
        check_values(timing, price)

    return allotments, timing


_, timing = run_season()

# Sweetness ranges over five points, yet everyone's average is within a twentieth of a point.
averages = [Decimal(row["sweetness"]) for row in timing]
assert max(averages) - min(averages) <= Decimal("0.05"), (min(averages), max(averages))

for number, group in enumerate(groups):
    if number % 5:
        group["rounds"] = [1, 4, 7, 100][number % 5 - 1]

allotments, _ = run_season()

# With no cut cane and no new estimates, each visit is for exactly one part, whatever is lost.
expected = []
for group in groups:
    rounds = group.get("rounds", 0)
    for k in range(1, rounds + 1):
        for grower in group["growers"][:: 1 if k % 2 else -1]:
            before, after = (math.ceil(grower["estimate"] * n / rounds) for n in (k - 1, k))
            if after > before:
                expected.append((group["name"], grower["name"], k, after - before))

visits = report("visits")
assert [(row["group"], row["grower"], int(row["round"]), int(row["loads"])) for row in visits] == expected

# A harvester is at one farm at a time, and a visit starts and ends on days with round loads.
for earlier, later in zip(visits, visits[1:]):
    assert earlier["group"] != later["group"] or earlier["to"] <= later["from"]

cutting = {
    (row["grower"], row["date"])
    for row in allotments
    if int(row["allotted"]) > int(row["stoppage"]) + int(row["field"])
}
assert all((row["grower"], row[end]) in cutting for row in visits for end in ["from", "to"])
