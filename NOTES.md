# Notes

## Open questions
There are none.

## Rules that must always hold
1. A reading is never carried forward past its freshness limit.
2. Every second of the period is counted once, as used or as excluded for a stated reason.
3. A rank or a percentage rests only on conditions in which both chillers have enough evidence. A
   condition is one band of load, with one band of condenser temperature if there are such points.
4. A chiller is never judged on time when its readings show that it was off, starting or stopping.
5. The same plant gets the same figures, whatever units and page sizes its servers use. The exception
   is a trend with stray dates, where the page size decides whether rule 6 notices them.
6. If a history can't be read to its end, there's no report. A failing server never passes for a
   silent sensor, unless a trend page ends with a stray date beyond the time asked for, and the one
   extra page is empty or has only such dates.
7. A power value is evidence only if at least three quarters of its interval is used, at a COP of at
   least 0.5, and none of its interval is left out or was dropped for too high an efficiency.
8. No second that's left out for a chiller, and no flow or temperature that was read in one, adds to
   its evidence for a COP, a rank or a percentage.
9. Leaving out one chiller's time never changes another chiller's COPs or hours.

## Other rules
README.md gives the rest.

### Readings
- A reading counts from the start of the second that it's in. Of several in one second, the last wins.
- A power value is the average over the interval that begins at its time. That interval is its
  freshness limit, so a missed one is never filled in.
- A temperature outside 0 to 100 °C is a fault, as is a flow beyond 100 m³/s. A power beyond 100 MW is
  a missed interval.
- A condenser's temperature has the same freshness limit as the others, but is good from -50 to 100 °C.
  It's kept to 1/9000 °C, so a reading with three decimals is exact in any unit. It says nothing about
  starts and stops.
- Cooling is worked out at 4.19 kJ per liter and kelvin, and rounded down to a whole watt.

### Starts and stops
- A meter can't say when in an interval a chiller started or stopped. So a run's first and last
  intervals are excluded, and the startup time is counted from the end of the first. An interval
  that has any of the startup time is excluded whole, since its average has some startup power.
- A chiller may have stopped during a gap in its power readings, so the time on each side of a gap is
  excluded as for a shutdown and a startup.
- A meter can miss a stop, so no flow, or water that isn't cooled, is a stop too, even for a moment. It
  lasts until the water is seen to be cooled again, however long the sensors are silent or faulty. A
  silence alone isn't a stop. An interval is "next to a stop in cooling" if there was one in it, in the
  startup time before it, or in the five minutes after it.
- Readings from before and after the period are fetched too, so its edges are judged like the rest.
- A stretch that's left out isn't a stop, so no startup time follows it. But its readings still show a
  stop, the end of a stop or a gap in power, and the time around those is excluded as usual.

### Seconds and intervals
- A second gets the first of these reasons that excludes it, and is usable if none does:
  1. It's left out.
  2. There's no power reading, or the chiller is off, starting up, shutting down or next to a gap.
  3. The flow, entering, leaving or condenser sensor is silent or faulty, in that order.
  4. No water flows, the water isn't cooled, or the COP would be over 20, in that order.
  5. It's next to a stop in cooling.
  6. It rests on a reading from a stretch, even one before the period ("next to time left out"). A
     reading from before a stretch still holds after it.
- The usable seconds of an interval are then judged together, and get the first of these that fits. Its
  other seconds keep their reasons, and the intervals next to it aren't affected.
  1. They're under three quarters of its length, even if that's because the period cuts it short ("too
     little of the meter interval").
  2. Any of it is left out, even outside the period ("next to time left out").
  3. Any of it is counted as "efficiency too high to be true" ("next to efficiency too high"). A second
     outside the period isn't counted, so it doesn't cost its interval.
  4. Their COP is under 0.5 ("efficiency too low to be true").

### The report
- A load is an amount of cooling, and not a share of the chiller's capacity. So a ranking says which
  chiller to run for a given demand, even if their sizes differ.
- The used seconds of an interval all count at their average load, at the whole interval's average
  power, and at their mean condenser temperature, in `condenser_unit` and to the nearest hundredth.
- Bands begin at multiples of their width, and an edge is in the upper one. A width in tons is rounded
  to the nearest watt.
- `Mean condenser` is the mean of the readings, and not of the intervals' rounded means. A half goes up
  in a mean temperature and in a percentage, so -0.25 degrees is -0.2, and 8.75% is 8.8%.
- A COP is total cooling over total electricity. Chillers are ranked by it as it's printed, and equal
  ones share a place. With three or more, those that have enough evidence are ranked among themselves.
- Each pair of chillers gets its own percentage, from their unrounded COPs and to the nearest tenth. At
  0.0 they're level.
- The rows for each `why` come right after `used`, in the order in which each first appears in the
  whole of `leave_out`, whichever chiller or time that stretch is for. "Next to efficiency too high"
  comes right after "efficiency too high to be true".
- Hours are rounded down. The seconds are exact.

### The servers
- A call gets 60 s and up to four tries. These all mean that a history can't be read: an unknown unit,
  a page that lacks a field or is over 16 MiB, samples out of order (even within one second), pages
  that overlap or never move on, and a meter whose interval changes.
- If a trend server has another name for `status`, its bad samples are trusted. If it has another word
  for "ok", its sensors all seem faulty.
- A trend server never moves on if 100 pages in a row bring no new second. While its cursor keeps
  changing, it gets one more page for each five minutes that are left to read.
- A meter server never moves on if an empty page says that there's more, and begins no later than it
  was asked to. A page that begins later has missed the intervals between. Once a page reaches the end
  of the time asked for, no extra one is read.

### The plant file
- Two chillers can't share a name or a meter, and an unknown field is refused.
- A null `condenser` is none, and a condenser point can't be the chiller's own `entering` or `leaving`.
  With none, `condenser_unit` and `condenser_band_width` are still checked, but change nothing.
- A stretch needs `from` before `to`, both in whole seconds, and a `why` that could be a name. Its
  `chiller` has to be one of the plant's, and a null one means every chiller.
