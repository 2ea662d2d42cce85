#!/usr/bin/env python3
# Runs the built tool over real sockets on 13 weeks of the demo's building, which is about 950,000
# readings, and checks the report against the efficiency curves that the readings were made from.
import json
import os
import pathlib
import re
import subprocess
import sys
import tempfile

demo = pathlib.Path(__file__).resolve().parent.parent / "demo"
sys.path.insert(0, str(demo))
sys.dont_write_bytecode = True
import servers

period = ["--from", "2026-01-01T00:00:00Z", "--to", "2026-04-02T00:00:00Z"]
settings = {**os.environ, **servers.start_both(int(os.environ["PORT"]))}


def rows(table):
    return [re.split(r"  +", line) for line in table.splitlines()[1:]]


def report_on(plant):
    command = [os.environ["PROGRAM"], plant, *period]
    report = subprocess.run(command, env=settings, check=True, stdout=subprocess.PIPE, text=True).stdout
    print(report)
    _, summary, loads, times = report.split("\n\n")
    for name in "CH-1", "CH-2":
        seconds = {label: int(count) for chiller, label, count, _ in rows(times) if chiller == name}
        assert seconds.pop("whole period") == sum(seconds.values()) == 13 * servers.WEEK
    return summary, rows(loads), rows(times)


def report_for(plant):
    with tempfile.TemporaryDirectory() as folder:
        file = pathlib.Path(folder) / "plant.json"
        file.write_text(json.dumps(plant))
        return report_on(file)


# A chiller takes twice its power as it starts, so letting startups in would show here. A held
# temperature is under a minute old on average, and the load moves by at most 1.1 kW in that time.
def check_cop(chiller, mean_load, cop, celsius=24, slack=0):
    expected = servers.true_cop(chiller.replace("CH-", "ch"), float(mean_load), celsius)
    rounding, lag = 0.01, expected * 1.1 / float(mean_load)
    assert abs(float(cop) - expected) < rounding + lag + slack, (chiller, mean_load, cop, expected)


# The mean condenser temperature is only printed to a tenth, which is worth up to 0.01 of a COP.
summary, loads, _ = report_on(demo / "plant.json")
for _, band, chiller, mean_load, mean_condenser, cop, *_ in loads:
    low, high = map(int, band.split(" to "))
    assert low <= float(mean_condenser) <= high, (band, mean_condenser)
    check_cop(chiller, mean_load, cop, float(mean_condenser), slack=0.01)

assert re.match(r"CH-2 uses \d+\.\d% less electricity than CH-1, on \d+\.\d\d hours in like", summary)
assert "CH-1 ranks first at 150-300, 300-450 kW with the condenser at 24 to 26 degC." in summary
assert "CH-2 ranks first at 450-600, 600-750, 750-900 kW with the condenser at 24 to 26 degC." in summary

# Without condenser points, the report is only fair to chillers that the weather doesn't affect.
servers.LOSS_PER_DEGREE = 0
plant = json.loads((demo / "plant.json").read_text())
for chiller in plant["chillers"]:
    del chiller["condenser"]
summary, loads, times = report_for(plant)
assert "CH-1 ranks first at 150-300, 300-450 kW." in summary
assert "CH-2 ranks first at 450-600, 600-750, 750-900 kW." in summary
for _, chiller, mean_load, cop, *_ in loads:
    check_cop(chiller, mean_load, cop)

# CH-1's meter reads ten times too high for the first minute of each hour, and those are left out.
true_kw, hours = servers.electric_kw, 13 * 7 * 24
servers.electric_kw = lambda chiller, second: (
    true_kw(chiller, second) * (10 if chiller == "ch1" and second % servers.HOUR < 60 else 1)
)
starts = [servers.second_of(period[1]) + hour * servers.HOUR for hour in reversed(range(hours))]
plant["leave_out"] = [
    {"chiller": "CH-1", "from": servers.stamp(at), "to": servers.stamp(at + 60), "why": "meter test"}
    for at in starts
]
_, tested_loads, tested_times = report_for(plant)
assert ["CH-1", "excluded: left out (meter test)", str(hours * 60), "36.40"] in tested_times
assert [row[:2] for row in tested_loads] == [row[:2] for row in loads]
for _, chiller, mean_load, cop, *_ in tested_loads:
    check_cop(chiller, mean_load, cop)

assert [row for row in tested_loads if row[1] == "CH-2"] == [row for row in loads if row[1] == "CH-2"]
assert [row for row in tested_times if row[0] == "CH-2"] == [row for row in times if row[0] == "CH-2"]
