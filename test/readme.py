#!/usr/bin/env python3
# Runs README.md's examples through the built program, and checks the figures that it quotes from
# other runs. It runs in an empty folder.
import os, re, subprocess
from decimal import Decimal
from pathlib import Path

project = Path(__file__).resolve().parent.parent
readme = (project / "README.md").read_text()
os.symlink(project / "example", "example")


def run(arguments):
    result = subprocess.run([os.environ["PROGRAM"], *arguments.split()], capture_output=True, text=True)
    assert result.returncode == 0, result.stderr
    return result


def example(name):
    return Path("example", name).read_text()


# The last column of the timing report, by grower.
def last_column(mill, options=""):
    Path("mill.json").write_text(mill)
    rows = [line.split() for line in run(f"timing mill.json {options}").stdout.splitlines()[1:]]
    return {row[1]: Decimal(row[-1]) for row in rows}


# The files are shown as they are.
assert re.findall(r"```json\n(.*?)```", readme, re.S) == [example("mill.json"), example("diary.json")]

# Each command prints what's shown under it, and only a warning goes to standard error.
examples = re.findall(r"```console\n\$ tmp/main (.*?)\n(cane-shares: .*?\n)?(.*?)```", readme, re.S)
assert len(examples) == readme.count("tmp/main") > 0
for arguments, warning, report in examples:
    result = run(arguments)
    assert (result.stderr, result.stdout) == (warning, report), arguments

# Costa's value, by the day of the peak.
for peak, value in [("2027-09-10", "1317.15"), ("2027-09-20", "2250.90")]:
    mill = example("mill.json").replace("2027-09-10", peak)
    assert last_column(mill, "--diary example/diary.json --price 450")["Costa"] == Decimal(value)
    assert value in readme

# The largest gain or loss, by the number of rounds.
largest = []
for rounds in ["1", "2", "4", "20", "null"]:
    gains = last_column(example("rounds.json").replace('"rounds": 4', f'"rounds": {rounds}'))
    largest.append(str(max(abs(gain) for gain in gains.values())))

assert largest == ["39.747", "236.736", "0.405", "0.155", "0.015"]
assert f"| {' | '.join(largest)} |" in readme
