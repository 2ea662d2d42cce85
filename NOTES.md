# Notes

## Open questions
- **What do the two servers speak?** SPEC.md names no protocol, so each has a small JSON API of our
  own, in a module of its own. A real server may need an adapter.
- **Is a quiet sensor steady, or dead?** A server that only records changes can't say. We take it as
  dead once its freshness limit has passed, so a sensor that's very steady loses evidence unless its
  server also repeats the value now and then.
- **Is a power value a snapshot or an average?** We take it as the average over the interval that
  begins at its time. A meter that stamps the end of each interval needs an adapter.
- **Is a load an amount of cooling, or a share of the chiller's capacity?** We take it as an amount,
  so that a ranking says which chiller to run for a given demand, even if their sizes differ.

## Rules that must always hold
1. A reading is never carried forward past its freshness limit.
2. Every second of the period is counted once, as used or as excluded for a stated reason.
3. Chillers are ranked only at loads where both have enough evidence.
4. A chiller is never judged on time when it was off, starting or stopping.
5. The same plant gets the same figures, whatever units and page sizes its servers use.
6. If a history can't be read to its end, there's no report. A failing server never passes for a
   silent sensor.
