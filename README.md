# Chillers

A chiller is a machine that uses electricity to cool water, which then cools a building. A building
often has several, and each is at its best at a different load. This command tells a building engineer
which chiller does the most with its electricity at each load, so that they know which one to run.

It reads water flows and temperatures from a trend server, and electric power from a meter server. It
lines them up second by second, and sets aside startups, shutdowns, silent sensors and readings that
can't be true. It then prints each chiller's efficiency, with the hours of evidence behind it.

## Try it

You need `stet` and Python 3. Run these from this folder. The demo's servers make up a building with two
chillers, and stop by themselves after ten minutes.

    stet build
    python3 demo/servers.py &
    export TRENDS_URL=http://127.0.0.1:8601 METERS_URL=http://127.0.0.1:8602
    sleep 1
    tmp/main demo/plant.json --from 2026-07-01T00:00:00Z --to 2026-07-08T00:00:00Z

The report has these among its lines:

    CH-2 uses 12.8% less electricity than CH-1, on 45.19 hours in like conditions.
    CH-1 ranks first at 300-450 kW with the condenser at 22 to 24 degC.
    CH-1 ranks first at 300-450 kW with the condenser at 24 to 26 degC.
    CH-2 ranks first at 450-600, 600-750 kW with the condenser at 22 to 24 degC.

    Load (kW)  Condenser (degC)  Chiller  Mean load  Mean condenser   COP  kW/ton  Hours  Rank
    150-300    24 to 26          CH-1           255            24.5  5.81   0.605   2.41  nothing to compare with
    150-300    24 to 26          CH-2           289            24.8  4.82   0.730   0.58  too little evidence
    300-450    22 to 24          CH-1           381            23.0  5.77   0.610   7.22  1
    300-450    22 to 24          CH-2           381            23.1  5.38   0.654   6.31  2

    Chiller  Time                                           Seconds   Hours
    CH-2     used                                            305257   84.79
    CH-2     excluded: starting up                            10500    2.91
    CH-2     excluded: flow sensor silent                     17184    4.77
    CH-2     excluded: condenser temperature sensor faulty      116    0.03
    CH-2     excluded: next to a stop in cooling               2100    0.58
    CH-2     excluded: too little of the meter interval         399    0.11

## Reading the report

The *load* is how much cooling a chiller delivers. Its *COP* is the cooling that it delivers for each
unit of electricity, so higher is better. kW/ton is the same thing upside down. The last table says
where every second of the period went.

A chiller gives off heat through its *condenser*, and works harder when the water or air there is warm.
So like is compared with like. A *condition* is one band of load with one band of condenser temperature,
and two chillers are only compared in those where both have enough evidence. The first line charges both
for the same cooling in each of those, which is the smaller of their two amounts, at their own COPs
there. The percentage is of the larger total, and the hours add up the smaller of their two times.

If the plant file has no condenser points, the report goes by load alone and has no percentage. It then
favors whichever chiller ran in milder weather.

## Running it on your own building

Write a plant file like demo/plant.json, and set `TRENDS_URL` and `METERS_URL` to your servers. If you
set `TRENDS_TOKEN` or `METERS_TOKEN`, it's sent as a bearer token, and its server needs an https or a
loopback address. The period runs from `--from` until just before `--to`.

The exit code is 0 for a report, 1 if a history couldn't be read, 2 for a mistake in the options,
settings or plant file, and 3 if the report couldn't be written.

### The plant file

Each of its `chillers` has a `name`, a `meter`, and three *points*, which are sensors on the trend
server. They're the chilled water's `flow`, and its `entering` and `leaving` temperatures. The rest is
optional:

| Field | Default | Meaning |
|-|-|-|
| `condenser`, in a chiller | none | The point for the water or air entering its condenser. Give every chiller one, or none. They may share one |
| `running_kw`, in a chiller | 10 | Below this power, the chiller is off |
| `freshness_minutes` | `{"flow": 15, "temperature": 15}` | How long a reading holds. Set it above the longest time that a healthy sensor stays quiet |
| `startup_minutes` | 20 | How long a chiller takes to settle |
| `min_evidence_minutes` | 120 | What a chiller needs at a load, or in a condition, to be ranked there |
| `load_unit` | `"kW"` | The unit of cooling load, `"kW"` or `"tons"` |
| `band_width` | 100 | The width of each band of load, in that unit |
| `condenser_unit` | `"degC"` | The report's unit of condenser temperature, `"degC"` or `"degF"` |
| `condenser_band_width` | 2 | The width of each band of it, from 1 to 100 whole degrees |
| `leave_out` | `[]` | Stretches of time that aren't evidence. Each has `from`, `to` and `why`, and may have `chiller` |

### Leaving out a stretch that you know is bad

During maintenance, readings can be false but believable. List such stretches in the plant file, in any
order:

    "leave_out": [
      {"chiller": "CH-1", "from": "2026-07-01T09:00:00Z", "to": "2026-07-01T10:01:00Z", "why": "meter test"},
      {"from": "2026-07-03T14:00:00Z", "to": "2026-07-03T16:30:00Z", "why": "tower repair"}
    ]

`from` and `to` are written as on the command line, and `to` isn't part of the stretch. Without
`chiller`, it's for every chiller. That time isn't evidence, and the table of time has a row for each
`why`, ahead of any other reason. With those two in the demo's file, it has these among its rows:

    Chiller  Time                                           Seconds   Hours
    CH-1     used                                            422758  117.43
    CH-1     excluded: left out (meter test)                   3660    1.01
    CH-1     excluded: left out (tower repair)                 9000    2.50
    CH-1     excluded: next to time left out                    292    0.08
    CH-2     used                                            296233   82.28
    CH-2     excluded: left out (tower repair)                 9000    2.50
    CH-2     excluded: next to time left out                     24    0.00

A power value is an average over its whole interval, so none of an interval is used if any of it is
left out. The rest is "next to time left out", as 10:01 to 10:05 is here, or "too little of the meter
interval" if it's under three quarters. A second that's in two stretches goes under the first in the
list.

A flow or a temperature that was read in a stretch isn't evidence after it either, though it can still
show a stop. Until that sensor's next reading, a second that would have been usable is "next to time
left out". So a steady sensor, which is seldom recorded, can cost some time after a stretch, up to its
freshness limit.

### What the servers answer

A server that speaks anything but these two JSON APIs needs an adapter, and so does a meter that stamps
the end of each interval.

Times are RFC 3339. The trend server answers `GET /history?point=…&from=…&to=…` with samples in order
of time. Unless `next` is null, it's asked again with that as `&cursor=…`. Once a sample has reached
`to`, it's only asked once more, to check that the next page doesn't go back in time. A null value is
a fault, and so is a `status` other than the default `"ok"`, which may be in any mix of capitals and
small letters. Only a sample with a bad status may leave out `value`.

    {"unit": "gpm", "samples": [{"time": "2026-07-01T05:06:12Z", "value": 475.5}], "next": null}

The meter server answers `GET /intervals?meter=…&from=…&to=…` with a value for each interval from
`start` on, or null for one that it missed. An interval is at most an hour. If `has_more`, it's asked
again from the end of the page.

    {"unit": "kW", "interval_seconds": 300, "start": "2026-07-01T05:00:00Z", "values": [0.8, null], "has_more": false}

Flow may be in L/s, L/min, m3/h, m3/s or US gpm, temperature in degC, degF or K, and power in W, kW or
MW, or as each interval's Wh or kWh.

## Limits

### Where a COP can still be wrong

A meter gives the average power of each interval, such as five minutes. An interval is only evidence if
at least three quarters of it is usable, at a COP of at least 0.5. None of it is used if any second is
counted as "efficiency too high to be true", which is a COP over 20, since the readings can't tell a true
rise in load from a false spike. That keeps out the worst readings, but not these:

- **A frozen meter** is trusted, however long it repeats one value.
- **A broken temperature sensor that reads 0 °C** is taken to give a good reading.
- **A wrong flow point in the plant file** isn't noticed, since chillers may share one.
- **A wrong power value that leaves the COP between 0.5 and 20** is used, and can change a rank. In six
  hours at 70 kW, five minutes that read 838 kW take a COP from 5.99 to 5.19.
- **A load that changes in the unseen quarter of an interval** is in its power, but not in its cooling.
  For that interval, a true COP of 5.00 shows as 4.00 if the load doubles there, and as 5.71 if it
  halves.
- **A short stop that no sensor shows** is missed, and its restart counts as evidence. That happens if
  it falls in a sensor's silence, or if the sensors show a trickle of cooling.
- **A stop that the water shows more than five minutes late** has part of its shutdown used, unless the
  meter shows the stop. Only the intervals that have any of the five minutes before a stop in cooling are
  excluded, so a longer lag is missed.
- **A stop whose last sign is long before the period** is missed if the meter doesn't show it, and its
  restart counts as evidence. A flow or a temperature is only read from the startup time, three hours and
  its freshness limit before the period, which is 3 hours 35 minutes by default.
- **A stop that false readings hide** is missed, even in a stretch that's left out. If the meter and the
  water both show a stopped chiller running, leave out its startup too.

These aren't corrected for, even with condenser points:

- **Glycol in the water.** Cooling is worked out for plain water, so glycol flatters a chiller.
- **A difference within a band.** A chiller at 18.1 °C is compared with one at 19.9 °C as if they were
  alike, and so are two loads in one band. `Mean condenser` and `Mean load` show how far apart they
  were. Narrower bands help, but leave less evidence in each.
- **The chilled water's temperature.** A chiller that makes colder water works harder, and looks worse.

### Stretches

- A stretch with a mistyped date does nothing, since a stretch may lie outside the period. The only sign
  is that its row is missing.
- One left-out minute can cost two meter intervals, if it has some of each. With an hourly meter, that's
  two hours.

### Servers

- A server that keeps failing isn't retried for long. If many calls fail, the retries can stop after about
  30 s, and then there's no report.
- A sample's `value` has to be a number or null, even if its status is bad. Text such as `"ERR"` means
  that there's no report.
- Only one extra page is read to confirm that a trend has reached its end. So if a page ends with a stray
  date beyond `to`, and the next is empty or has only such dates, the rest of the period looks like a
  silent sensor.

### Time and memory

- A year of two chillers with five-minute meters, which is about four million readings, took about 4 s of
  processor time and 175 MB.
- One-second meters need much more memory. A month of two took about 500 MB, and a year took 7 GB.
- One-second meters also make `leave_out` slow, since each interval is checked against every stretch.
  With them, 1,095 stretches took a year from 37 s to 82 s.
- The time for `leave_out` also grows with the square of its length. In a year of five-minute meters,
  1,000 stretches weren't noticed, but 100,000 added nearly three minutes.
- The percentage is exact, so its time grows with the square of the number of like conditions. Some
  thousands aren't noticed, but a year in which each of 105,000 intervals had its own took 22 s.

## What's proved, and what's only tested

Stet's compiler proves these for any readings that the tool fetches:

- **The readings are the servers' own.** Each chiller is judged on its own points and meter, with the
  plant file's settings. If a page can't be read, there's no report.
- **No reading is used past its freshness limit,** or after a newer one.
- **No chiller is judged on time when its readings show that it was off, starting or stopping.**
- **Every second is counted once,** as used or under a reason that's true of it. A second is only
  excluded if a rule in NOTES.md excludes it.
- **A meter's interval is only evidence if it passes the checks** under "Where a COP can still be wrong".
- **Time that's left out adds nothing to a COP, a rank or a percentage.** Nor does a power value that
  covers any of it, or a flow or a temperature that was read in it. Such readings can still change which
  other seconds are used, as when they show a stop.
- **Chillers are only compared where both have enough evidence.** Each COP, rank and percentage is
  worked out from just the seconds that were used in its conditions, and is rounded correctly.

These are only tested:

- Reading the command line, the plant file and the servers' JSON, converting units, and deciding which
  pages and numbers to refuse or accept.
- The URLs, retries and tokens, and that enough is fetched on each side of the period.
- Which of a second's samples is kept, which `why` it gets if stretches overlap, and the choice among
  starting up, shutting down and being next to a gap.
- Printing the report, which includes its wording and order, and working out its columns for means,
  kW/ton and hours.
- That a plant gets the same report in any units and with any size of page, and that these rules give a
  made-up chiller its true COP.

It isn't proved that the tool never panics. Its arithmetic is checked for overflow at run time, and a
panic ends it with exit code 101 and no report.

## Working on it

NOTES.md has the exact rules. `stet prove` proves the claims, and `stet test --scripts` runs the tests.

src/main.stet reads each chiller's histories, through trends.stet and meters.stet. align.stet judges each
second, account.stet judges each meter interval and adds up the evidence, and report.stet prints it. The
tests that run the whole tool are in src/end_to_end/, with a file for each subject, and they share the
one fake building in src/fixtures/.
