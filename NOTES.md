# Notes

## Open questions
- **Should a second that's too efficient cost its interval if it's outside the period?** It isn't
  counted under any reason, so it doesn't. An interval that the period cuts can still be used, as it
  can after any other change of load in its unseen quarter.
- **Can a reading that's left out end a stop?** Such readings still show stops, so we let them show
  the water being cooled again too. If a sensor falsely shows cooling while the chiller is stopped, and
  its meter doesn't show the stop, the stretch has to cover the startup as well.

## Rules that must always hold
1. A reading is never carried forward past its freshness limit.
2. Every second of the period is counted once, as used or as excluded for a stated reason.
3. Chillers are ranked only at loads where both have enough evidence. With condenser points, a rank or
   a percentage rests only on conditions where both have enough. A condition is one band of load with
   one band of condenser temperature.
4. A chiller is never judged on time when its readings show that it was off, starting or stopping.
5. The same plant gets the same figures, whatever units and page sizes its servers use.
6. If a history can't be read to its end, there's no report. A failing server never passes for a
   silent sensor, except that an empty page confirms a trend's end.
7. A power value is evidence only when at least three quarters of its interval is used, at a COP of at
   least 0.5.
8. No second that's left out counts as evidence for a COP, a rank or a percentage.
9. Leaving out one chiller's time never changes another chiller's COPs or hours.
10. With nothing left out, the report is exactly as it would be without `leave_out`.
11. No power value is evidence if some of its interval was dropped for too high an efficiency.
12. No flow or temperature read in time that's left out for a chiller adds to that chiller's evidence.

## Other rules
- A reading counts from the start of the second that it's in. Of several in one second, the last wins.
- A quiet sensor is dead once its freshness limit has passed. So one that's very steady loses evidence,
  unless its server also repeats the value now and then.
- A power value is the average over the interval that begins at its time. That interval is its
  freshness limit, so a missed one is never filled in.
- A meter can't say when in an interval a chiller started or stopped. So a run's first and last
  intervals are excluded, and the startup time is counted from the end of the first. An interval
  that has any of the startup time is excluded whole, since its average has some startup power.
- A chiller may have stopped during a gap in its power readings, so the time on each side of a gap is
  excluded as for a shutdown and a startup.
- A meter can miss a short stop, so no flow, or water that isn't cooled, is a stop too, even for a
  moment. An interval is excluded as "next to a stop in cooling" if there was one in it, in the
  startup time before it, or in the five minutes after it, even beyond the period.
- Such a stop lasts until the water is seen to be cooled again, however long the sensors are silent or
  faulty. A silence alone isn't a stop.
- Readings from before and after the period are fetched too, so that its edges are judged like the
  rest. But an interval that the period cuts short may have too little left to be used.
- A sample that has no `status` is "ok", and so is one that has that word in any mix of capitals and
  small letters. If a server has another name for the field, its bad samples are trusted, and if it has
  another word for "ok", its sensors all seem faulty.
- A temperature outside 0 to 100 °C is a fault, as is a flow beyond 100 m³/s. A power beyond 100 MW is
  a missed interval.
- A condenser's temperature has the same freshness limit as the others, but is good from -50 to 100 °C.
  It's kept to 1/9000 °C, so a reading with three decimals is exact in any unit. It says nothing about
  starts and stops.
- Cooling is worked out for plain water, at 4.19 kJ per liter and kelvin. Glycol isn't allowed for.
- Cooling is rounded down to a whole watt, and a band's width in tons is rounded to the nearest.
- A second is excluded if no water flows, the water isn't cooled, or the COP would be over 20.
- A second with several reasons to be excluded gets the first of: being left out, the power and the
  chiller's state, the flow sensor, the entering sensor, the leaving sensor, the condenser sensor, the
  checks in the line above, being next to a stop in cooling, and resting on a reading that's left out.
- A second is usable if it's in the period, and none of those reasons excludes it. An interval's usable
  seconds are then judged together. If they're under three quarters of its length, they're excluded as
  "too little of the meter interval". Otherwise, if any of the interval is left out, even outside the
  period, they're "next to time left out". Otherwise, if any of its seconds is counted as "efficiency
  too high to be true", they're "next to efficiency too high", whose row comes right after that one.
  Otherwise, if their COP is under 0.5, they're "efficiency too low to be true". Its other seconds keep
  their reasons, and the intervals next to it aren't affected.
- A stretch that's left out isn't a stop, so no startup time follows it. But a stop or a gap in power
  that the readings show during it still excludes the time around it, as rule 4 needs.
- A flow or a temperature, the condenser's included, that was read in a stretch isn't evidence after it,
  even if the stretch is before the period. While it holds, a second that would be usable is "next to
  time left out", and the rest of that interval is judged as usual. A reading from before a stretch
  holds after it.
- A second that's in several stretches is counted under the first in the list that's for its chiller.
- Each `why` has one row for each chiller, right after `used`. They're in the order in which each first
  appears in the whole of `leave_out`, whichever chiller or time that stretch is for.
- A load is an amount of cooling, and not a share of the chiller's capacity. So a ranking says which
  chiller to run for a given demand, even if their sizes differ.
- The used seconds of one meter interval all count at their average load, and at the whole interval's
  average power. A load on the edge of two bands is in the upper one.
- They also all count at their mean condenser temperature over time, in `condenser_unit`, to the nearest
  hundredth, with halves going up. Its bands begin at multiples of their width, and an edge is in the
  upper one. Rows, the minimum of evidence and ranks then go by condition.
- `Mean condenser` is the mean of the readings, and not of the intervals' rounded means. A half goes up
  there and in a percentage, so -0.25 degrees is -0.2, and 8.75% is 8.8%.
- A COP is total cooling over total electricity. Chillers are ranked by it as it's printed, and equal
  ones share a place. With three or more, those that have enough evidence are ranked among themselves.
- With condenser points, each pair of chillers is compared over the conditions where both have enough
  evidence. In each, both are charged for the smaller of their amounts of cooling, at their own
  unrounded COPs. The percentage is of the larger total, to the nearest tenth, and at 0.0 they're level.
  Its hours add up the smaller of their times in each condition.
- Hours are rounded down. The seconds are exact.
- A call gets 60 s and up to four tries. These all mean that a history can't be read: an unknown unit,
  a page that lacks a field or is over 16 MiB, samples out of order (even within one second), pages
  that overlap or never move on, and a meter whose interval changes.
- If a trend page reaches the end of the time asked for, but says that there's more, one more page has
  to be read and be in order. Nothing beyond that is read, even if it's empty. The meter server isn't
  asked for one more.
- A meter page that begins later than it was asked to has missed the intervals between.
- A trend server never moves on if 100 pages in a row bring no new second. While its cursor keeps
  changing, it gets one more page for each five minutes that are left to read.
- A meter server never moves on if an empty page says that there's more, and begins no later than it
  was asked to.
- Two chillers can't share a name or a meter, and an unknown field in the plant file is refused.
- Either every chiller has a `condenser` or none does, and a null one is none. Chillers may share one,
  but it can't be a chiller's own `entering` or `leaving`. With none, `condenser_unit` and
  `condenser_band_width` are still checked, but change nothing.
- A stretch in `leave_out` needs `from` before `to`, both in whole seconds, and a `why` that could be a
  name. Its `chiller` has to be one of the plant's, and a missing or null one means every chiller. It
  may lie partly or wholly outside the period.
