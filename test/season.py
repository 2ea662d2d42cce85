#!/usr/bin/env python3
# Runs the built tool over real sockets on 13 weeks of the demo's building, which is about 700,000
# readings, and checks the report against the efficiency curves that the readings were made from.
import os
import pathlib
import re
import subprocess
import sys

demo = pathlib.Path(__file__).resolve().parent.parent / "demo"
sys.path.insert(0, str(demo))
sys.dont_write_bytecode = True
import servers

command = [os.environ["PROGRAM"], demo / "plant.json", "--from", "2026-01-01T00:00:00Z", "--to", "2026-04-02T00:00:00Z"]
settings = {**os.environ, **servers.start_both(int(os.environ["PORT"]))}
report = subprocess.run(command, env=settings, check=True, stdout=subprocess.PIPE, text=True).stdout
print(report)
_, summary, loads, times = report.split("\n\n")


def rows(table):
    return [re.split(r"  +", line) for line in table.splitlines()[1:]]


assert "CH-1 ranks first at 150-300, 300-450 kW." in summary
assert "CH-2 ranks first at 450-600, 600-750, 750-900 kW." in summary

# A chiller takes twice its power as it starts, so letting startups in would show here. A held
# temperature is under a minute old on average, and the load moves by at most 1.1 kW in that time.
for _, chiller, mean_load, cop, *_ in rows(loads):
    expected = servers.true_cop(chiller.replace("CH-", "ch"), float(mean_load))
    rounding, lag = 0.01, expected * 1.1 / float(mean_load)
    assert abs(float(cop) - expected) < rounding + lag, (chiller, mean_load, cop, expected)

for name in "CH-1", "CH-2":
    seconds = {label: int(count) for chiller, label, count, _ in rows(times) if chiller == name}
    assert seconds.pop("whole period") == sum(seconds.values()) == 13 * servers.WEEK
