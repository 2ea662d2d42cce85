# Chillers

Shows which chiller does the most with its electricity at each load and condenser temperature. It pages
through flow and temperature histories on a trend server and power on a meter server, lines them up
second by second, and leaves out startups, shutdowns, silent sensors and readings that can't be true.

## Try it

    stet build
    python3 demo/servers.py &    # a made-up building, which stops after ten minutes
    export TRENDS_URL=http://127.0.0.1:8601 METERS_URL=http://127.0.0.1:8602
    sleep 1
    tmp/main demo/plant.json --from 2026-07-01T00:00:00Z --to 2026-07-08T00:00:00Z

Part of the report:

    CH-2 uses 12.8% less electricity than CH-1, on 45.19 hours in like conditions.
    CH-1 ranks first at 300-450 kW with the condenser at 22 to 24 degC.
    CH-1 ranks first at 300-450 kW with the condenser at 24 to 26 degC.
    CH-2 ranks first at 450-600, 600-750 kW with the condenser at 22 to 24 degC.

    Load (kW)  Condenser (degC)  Chiller  Mean load  Mean condenser   COP  kW/ton  Hours  Rank
    150-300    24 to 26          CH-1           255            24.5  5.81   0.605   2.41  nothing to compare with
    150-300    24 to 26          CH-2           289            24.8  4.82   0.730   0.58  too little evidence
    300-450    22 to 24          CH-1           381            23.0  5.77   0.610   7.22  1
    300-450    22 to 24          CH-2           381            23.1  5.38   0.654   6.31  2

    Chiller  Time                                           Seconds   Hours
    CH-2     used                                            305257   84.79
    CH-2     excluded: starting up                            10500    2.91
    CH-2     excluded: flow sensor silent                     17184    4.77
    CH-2     excluded: condenser temperature sensor faulty      116    0.03
    CH-2     excluded: next to a stop in cooling               2100    0.58
    CH-2     excluded: too little of the meter interval         399    0.11

COP is the cooling delivered for each unit of electricity, so higher is better. kW/ton is the same
thing upside down.

A chiller works harder when its condenser is warm, so like is compared with like. A *condition* is one
band of load with one band of condenser temperature, and two chillers are only compared in those where
both have enough evidence. The first line charges both for the same cooling in each of those, the
smaller of their two amounts, at their own COPs there. The percentage is of the larger total, and the
hours add up the smaller of their two times.

If the plant file has no condenser points, the report goes by load alone and has no percentage. It then
favors whichever chiller ran in milder weather.

`TRENDS_TOKEN` and `METERS_TOKEN`, if set, are sent as bearer tokens, and need an https or a loopback
address. The exit code is 0 for a report, 1 if a history couldn't be read, 2 for a mistake in the
options, settings or plant file, and 3 if the report couldn't be written.

## Leaving out a stretch that you know is bad

During maintenance, readings can be false but believable. List such stretches in the plant file, in any
order:

    "leave_out": [
      {"chiller": "CH-1", "from": "2026-07-01T09:00:00Z", "to": "2026-07-01T10:01:00Z", "why": "meter test"},
      {"from": "2026-07-03T14:00:00Z", "to": "2026-07-03T16:30:00Z", "why": "tower repair"}
    ]

`from` and `to` are written as on the command line, and `to` isn't part of the stretch. Without
`chiller`, it's for every chiller. That time isn't evidence, and the table of time has a row for each
`why`, ahead of any other reason. With those two in the demo's file, it has these among its rows:

    Chiller  Time                                           Seconds   Hours
    CH-1     used                                            422758  117.43
    CH-1     excluded: left out (meter test)                   3660    1.01
    CH-1     excluded: left out (tower repair)                 9000    2.50
    CH-1     excluded: next to time left out                    292    0.08
    CH-2     used                                            296233   82.28
    CH-2     excluded: left out (tower repair)                 9000    2.50
    CH-2     excluded: next to time left out                     24    0.00

A power value is an average over its whole interval, so none of an interval is used if any of it is
left out. The rest is "next to time left out", as 10:01 to 10:05 is here, or "too little of the meter
interval" if it's under three quarters. A second that's in two stretches goes under the first in the
list.

A flow or a temperature that was read in a stretch isn't evidence after it either, though it can still
show a stop. Until that sensor's next reading, a second that would have been usable is "next to time
left out". So a steady sensor, which is seldom recorded, can cost some time after a stretch, up to its
freshness limit.

## Where a COP can still be wrong

A meter's interval is only evidence if at least three quarters of it is usable, at a COP of at least
0.5. None of it is used if any second is counted as "efficiency too high to be true", which is a COP
over 20, since the readings can't tell a true rise in load from a false spike. That keeps out the worst
readings, but not these:

- **A wrong power value that leaves the COP between 0.5 and 20** is used, and can change a rank. In six
  hours at 70 kW, five minutes that read 838 kW take a COP from 5.99 to 5.19.
- **A load that changes in the unseen quarter of an interval** is in its power, but not in its cooling.
  For that interval, a true COP of 5.00 shows as 4.00 if the load doubles there, and as 5.71 if it
  halves.
- **A short stop that no sensor shows** is missed, and its restart counts as evidence. That happens if
  it falls in a sensor's silence, or if the sensors show a trickle of cooling.
- **A stop that the water shows more than five minutes late** has part of its shutdown used, unless the
  meter shows the stop. Only the intervals that have any of the five minutes before a stop in cooling are
  excluded, so a longer lag is missed.
- **A stop whose last sign is long before the period** is missed if the meter doesn't show it, and its
  restart counts as evidence. A flow or a temperature is only read from the startup time, three hours and
  its freshness limit before the period, which is 3 hours 35 minutes by default.
- **A stop that false readings hide** is missed, even in a stretch that's left out. If the meter and the
  water both show a stopped chiller running, leave out its startup too.

Even with condenser points, these aren't corrected for:

- **A difference within a band.** A chiller at 18.1 °C is compared with one at 19.9 °C as if they were
  alike, and so are two loads in one band. `Mean condenser` and `Mean load` show how far apart they
  were. Narrower bands help, but leave less evidence in each.
- **The chilled water's temperature.** A chiller that makes colder water works harder, and looks worse.

## The plant file

See demo/plant.json. Each of its `chillers` has a `name`, three points on the trend server (`flow`,
and the `entering` and `leaving` temperatures of the chilled water) and a `meter`. The rest is
optional:

| Field | Default | Meaning |
|-|-|-|
| `condenser`, in a chiller | none | The point for the water or air entering its condenser. Give every chiller one, or none. They may share one |
| `running_kw`, in a chiller | 10 | Below this power, the chiller is off |
| `freshness_minutes` | `{"flow": 15, "temperature": 15}` | How long a reading holds. Set it above the longest time that a healthy sensor stays quiet |
| `startup_minutes` | 20 | How long a chiller takes to settle |
| `min_evidence_minutes` | 120 | What a chiller needs at a load, or in a condition, to be ranked there |
| `load_unit` | `"kW"` | The unit of cooling load, `"kW"` or `"tons"` |
| `band_width` | 100 | The width of each band of load, in that unit |
| `condenser_unit` | `"degC"` | The report's unit of condenser temperature, `"degC"` or `"degF"` |
| `condenser_band_width` | 2 | The width of each band of it, from 1 to 100 whole degrees |
| `leave_out` | `[]` | Stretches of time that aren't evidence. Each has `from`, `to` and `why`, and may have `chiller` |

## What the servers answer

A server that speaks anything but these two JSON APIs needs an adapter, and so does a meter that stamps
the end of each interval.

Times are RFC 3339. The trend server answers `GET /history?point=…&from=…&to=…` with samples in order
of time. Unless `next` is null, it's asked again with that as `&cursor=…`. Once a sample has reached
`to`, it's only asked once more, to check that the next page doesn't go back in time. A null value is
a fault, and so is a `status` other than the default `"ok"`, which may be in any mix of capitals and
small letters. Only a sample with a bad status may leave out `value`.

    {"unit": "gpm", "samples": [{"time": "2026-07-01T05:06:12Z", "value": 475.5}], "next": null}

An empty page is enough to confirm that a trend has reached its end. So if a page ends with a stray
date beyond `to`, and the next is empty or has only such dates, the rest of the period looks like a
silent sensor.

The meter server answers `GET /intervals?meter=…&from=…&to=…` with a value for each interval from
`start` on, or null for one that it missed. An interval is at most an hour. If `has_more`, it's asked
again from the end of the page.

    {"unit": "kW", "interval_seconds": 300, "start": "2026-07-01T05:00:00Z", "values": [0.8, null], "has_more": false}

Flow may be in L/s, L/min, m3/h, m3/s or US gpm, temperature in degC, degF or K, and power in W, kW or
MW, or as each interval's Wh or kWh.

## What's proved, and what's tested

These rules are proved, for any pages that the servers send, except where a line says "only tested".
The proofs are about the figures, and stop where those are turned into text. So printing is only
tested: the wording, the order, which name goes where, and every column of both tables.

**Reading the servers**
- A history's readings all come from its pages, with their own times, values and faults, and no
  second that has a sample or a power value is left without a reading.
- Each page is asked for from where the one before left off. A history is only used if no page failed,
  and either a page said that it was the last, or the server's dates reached the end of the time asked
  for.
- If a trend page reaches that end but says that there's more, exactly one more is read.
- A chiller is studied on its own points and meter, with the plant file's freshness limits, startup
  time and running power. A power value's limit is its meter's interval.
- There's no report if only some chillers have a condenser point, or if `leave_out` names a chiller
  that the plant doesn't have.
- If a history can't be read, there's no report and the exit code is 1.
- Only tested: the URLs, retries and tokens; reading JSON; which pages are refused, such as those
  that go back in time; that good pages are accepted; unit conversion and each sensor's range;
  that the last of a second's samples is the one that's kept; and that what's fetched on each side of
  the period is enough.

**Judging each second**
- A second is usable exactly when all of these hold:
  - It isn't left out, and its flow and temperatures weren't read in time that is.
  - Its flow, temperatures and power are each their sensor's latest reading, and within its freshness
    limit. That includes the condenser's temperature, if it has such a point.
  - The meter shows the chiller running through its whole interval, the startup time and one interval
    before that, and one interval after.
  - Water flows and is cooled, at a COP of at most 20.
  - The water's sensors show no stop in that interval, in the startup time before it, or in the five
    minutes after it. A stop lasts until the water is seen to be cooled again, however long they're
    silent or faulty.
- So a usable second's power is never averaged over time when the meter or the water showed a stop, over
  the startup time after that, or over the five minutes before the water showed it. A stop that none of
  the fetched readings show isn't covered, and nor is its restart.
- An excluded second's reason is true of it. A sensor is only blamed if the chiller is steady, and the
  sensors before it in the report's order are fresh. A second is only "next to a stop in cooling" if its
  readings are otherwise good, and a left-out reading is only blamed if nothing else is wrong.
- Only tested: the choice among starting up, shutting down and being next to a gap, where more than
  one is true. It's compared with a model that judges each second by itself.

**Adding up**
- Every second of the period is counted once: under its own reason, or with the other usable seconds
  of its meter interval.
- An interval's usable seconds all get the first of these that fits:
  - "too little of the meter interval", if they're under three quarters of it
  - "next to time left out", if any of it is left out
  - "next to efficiency too high", if any of it is counted as "efficiency too high to be true"
  - "efficiency too low to be true", if their COP is under 0.5
  - "used", in the condition of their average load and their mean condenser temperature, to the nearest
    hundredth. Without condenser points, a condition is just a band of load.
- No power value is evidence if some of its interval was dropped for too high an efficiency.
- A condition's cooling, electricity and condenser readings come from just the seconds that it counts.
  Its COP is from 0.5 to 20, and its mean load is inside its band. So is its mean condenser temperature,
  to the nearest hundredth.
- Only tested: turning `band_width` and `load_unit` into watts.

**Leaving out**
- A chiller's second is left out exactly when a stretch has it that's for that chiller, or for all. So
  another chiller's stretches take none of its time.
- It's counted under the `why` of such a stretch, whatever its readings.
- It adds nothing to the evidence that COPs, ranks and percentages are made from. Nor does the power
  value of an interval that has such a second.
- No second is evidence while it rests on a flow or a temperature that was read in such time.
- Left-out readings can still change which other seconds are used. They say whether the chiller was
  running, and one that holds after its stretch can make an efficiency too high.
- Only tested: which `why` it gets if stretches overlap, and that an empty list gives the same report
  as none.

**Ranking**
- Each chiller has a row for each condition that it has used seconds in, with its own evidence there,
  and its COP to the nearest hundredth.
- It gets a place exactly when both it and another have the plant file's minimum of evidence in that
  condition. It comes behind just those that have enough and a higher COP, to the nearest hundredth.
- The "ranks first" lines are made from all of the first places, and from nothing else.
- Only tested: working out the columns for mean load, mean condenser, kW/ton and hours from a row's
  evidence.

**The difference**
- With condenser points, a difference is worked out for each pair of chillers, from their own evidence
  in just the conditions where both have the plant file's minimum. They have too little evidence exactly
  when there's no such condition.
- The percentage is the nearest tenth to the exact one, and they're level exactly when that's 0.0. The
  time adds up the smaller of their two in each condition.
- A chiller never comes out as using less unless it has the higher COP in one of those conditions.

Also only tested are reading the plant file and the command line, and that a plant gets the same
report in any units and with any size of page. That these rules give a chiller its true COP is tested
on a made-up one with a steady load, whose sensors record each of its stops, and on one that never
stops, whose load changes in any way.

It isn't proved that the tool never panics. Its arithmetic is checked for overflow at run time, and a
panic ends it with exit code 101 and no report.

A year of two chillers, with about four million readings, took about 4 s of processor time and 175 MB.
Without condenser points, it took about 3 s and 138 MB.

The time for `leave_out` grows with the square of its length. In that year, 1,000 stretches weren't
noticed, 10,000 added 3 s, and 100,000 added nearly three minutes.

The percentage is exact, so its time grows with the square of the number of like conditions. Some
thousands aren't noticed, but a year in which each of 105,000 intervals had its own took 22 s.
