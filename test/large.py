#!/usr/bin/env python3
# Runs a season as large as a big mill's through the built program: 5,000 growers in 100 groups, and
# 360,000 loads, with rain, breakdowns and stoppages. Checks the rules on what it prints.
import csv, datetime, io, json, os, random, subprocess
from collections import Counter
from decimal import Decimal

MILL_CAPACITY = 2000
random.seed(1)


def day(number):
    return str(datetime.date(2027, 6, 1) + datetime.timedelta(number))


def report(command):
    arguments = [os.environ["PROGRAM"], command, "mill.json", "--diary", "diary.json", "--csv"]
    output = subprocess.run(arguments, check=True, stdout=subprocess.PIPE, text=True).stdout
    return list(csv.DictReader(io.StringIO(output)))


groups = []
for number in range(100):
    growers = [{"name": f"Grower {number}-{n}", "estimate": random.randint(20, 124)} for n in range(50)]
    groups.append({"name": f"Group {number}", "capacity": random.randint(30, 40), "growers": growers})

mill = {
    "tonnes_per_load": 22.5,
    "capacity": [{"from": day(0), "to": day(209), "loads": MILL_CAPACITY}],
    "sweetness": [{"date": day(n), "percent": percent} for n, percent in [(0, 10), (100, 15), (209, 11)]],
    "groups": groups,
}

diary = []
for number in range(170):
    setbacks = [{"type": "breakdown", "group": random.choice(groups)["name"]}]
    if number % 20 == 7:
        setbacks.append({"type": "mill_stoppage", "capacity": 700})
    if number % 45 == 30:
        setbacks.append({"type": "rain"})
    diary.append({"date": day(number), "setbacks": setbacks})

for name, contents in [("mill.json", mill), ("diary.json", diary)]:
    with open(name, "w") as file:
        json.dump(contents, file)

by_day, by_group, by_grower = Counter(), Counter(), Counter()
for row in report("allotments"):
    by_day[row["date"]] += int(row["allotted"])
    by_group[row["date"], row["group"]] += int(row["allotted"])
    by_grower[row["grower"]] += int(row["delivered"])

capacities = {group["name"]: group["capacity"] for group in groups}
estimates = {grower["name"]: grower["estimate"] for group in groups for grower in group["growers"]}
assert max(by_day.values()) == MILL_CAPACITY
assert all(loads <= capacities[group] for (_, group), loads in by_group.items())
assert by_grower == estimates

timing = report("timing")
assert sum(Decimal(row["gain"]) for row in timing) == 0

# Sweetness ranges over five points, yet everyone's average is within a twentieth of a point.
averages = [Decimal(row["sweetness"]) for row in timing]
assert max(averages) - min(averages) <= Decimal("0.05"), (min(averages), max(averages))
