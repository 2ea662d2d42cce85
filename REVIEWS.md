# Reviews

## 2027-01-07, of 44548ca

**No bug found.** The gaps below follow rules in NOTES.md or limits in README.md, but could hurt a user.

### What was tried, on the built tool
- 400 random plants, against a separate second-by-second model of NOTES.md. They mixed units, page
  sizes, meter intervals, stops, faults, silences, condensers and overlapping stretches to leave out.
  Every figure, rank and row of time was the same, and every reason came up.
- Plant files that were cut short, linked or piped, or had repeated keys, wrong types, odd names, or
  times from the year 0 to 9999. Point names and cursors that need escaping in a URL.
- Servers that hang, fail now and then, redirect, cut a page short, or send bad values or stray dates.
- Ten years, twelve chillers in the narrowest bands, and 10,000 stretches with one-minute meters. Each
  took under 10 s of processor time. A month of one-second meters took 6 s and 468 MB.

### Gaps for the owner to decide
Each changes this plant. The settings are the defaults, the period is six hours, and the meters have
300-second intervals. A and B each have 20 L/s cooled from 12 to 7 °C, sampled each minute. A takes
70 kW, so its true COP is 5.99, and B takes 80. Times are hours and minutes into the period. Every
run ended with exit code 0 and no warning.

1. **A restart after a stretch that's left out can count as evidence.** B takes 74 kW (COP 5.66). A is
   shut down for a meter test from 1:00 to 2:00, and that hour is left out. Its meter reads a false
   140 kW, and its flow sensor records one 0 at 1:00 and nothing until 2:00. A then really takes 140 kW
   for 20 minutes as it starts. The report uses that startup, and **A comes second, at 5.61**. The
   readings that the engineer called false are trusted to show that A was running. Should a stretch be
   able to say that the chiller was stopped? Until then, it has to cover the startup too.
2. **So can a restart after a long stop that only the flow shows.** As in 1, but nothing is left out,
   and A draws a true 12 kW on standby, which is over the default `running_kw`. **A comes second, at
   5.61**, with no "starting up" row. A stop is taken to end two intervals after its last sign, "since
   the meter shows a longer one", and here it doesn't. With `running_kw` at 15, A is first at 5.99.
   Should a stop last until the water is seen to be cooled, however long that takes?
3. **A false reading outlives its stretch.** B takes 72 kW (5.82), and `band_width` is 500. A's flow
   reads 5 L/s from 1:00 to 2:00, which is left out, and its next sample is at 2:14. The 1:59 sample
   holds for those 14 minutes, and **A comes second, at 5.78**. This is NOTES.md's third open question.
   Should a reading that was taken in a stretch end with it?
4. **A run of stray dates passes for a silent sensor, depending on the page size.** From 1:24, 101 of
   A's flow samples are dated a year late, and the rest are right. With 1,000 samples to a page, that's
   refused as out of order. With 100, where the first stray ends a page, there's a report in which A
   has 15,720 seconds of "flow sensor silent". Reading just one more page is as the owner asked, but
   rules 5 and 6 in NOTES.md don't allow for this: rule 6 excepts only an empty page. Should they say
   so, or should more be read?
5. **Two chillers may have the same flow point.** If A's flow is 24 L/s and B's entry names A's point,
   B gets A's cooling, and a COP of 6.29 for a true 5.24. A shared meter is refused. Should this be?
6. **One left-out minute can cost two hours.** With an hourly meter, leaving out 1:59:30 to 2:00:30
   leaves A 4.00 hours. The table of time does show it. This is NOTES.md's first open question.

The owner has already accepted these, and they act as README.md or NOTES.md says:
- One interval of 838 kW puts A second, at 5.19.
- A load that doubles in the unseen quarter of every interval gives 4.79.
- A two-minute stop that shows a trickle of 0.1 L/s has its startup used, and gives 5.67.
- Two hours of 17 L/s, marked bad in a field that isn't called `status`, are used, and give 5.69 with a
  `band_width` of 500.
- A stray date and then an empty page look like a silent sensor. A meter page whose `start` is in 2099
  turns the rest of the period into "no power reading".
- A healthy temperature that never changes gives just 15 minutes of evidence.
- Condensers at 18.1 and 19.9 °C are "like conditions", as are chillers that make 4 and 7 °C water.
