# Reviews

## 2027-01-07, of 44548ca

**No bug found.** The gaps below follow rules in NOTES.md or limits in README.md, but could hurt a user.

### What was tried, on the built tool
- 400 random plants, against a separate second-by-second model of NOTES.md. They mixed units, page
  sizes, meter intervals, stops, faults, silences, condensers and overlapping stretches to leave out.
  Every figure, rank and row of time was the same, and every reason came up.
- Plant files that were cut short, linked or piped, or had repeated keys, wrong types, odd names, or
  times from the year 0 to 9999. Point names and cursors that need escaping in a URL.
- Servers that hang, fail now and then, redirect, cut a page short, or send bad values or stray dates.
- Ten years, twelve chillers in the narrowest bands, and 10,000 stretches with one-minute meters. Each
  took under 10 s of processor time. A month of one-second meters took 6 s and 468 MB.

### Gaps for the owner to decide
Each changes this plant. The settings are the defaults, the period is six hours, and the meters have
300-second intervals. A and B each have 20 L/s cooled from 12 to 7 °C, sampled each minute. A takes
70 kW, so its true COP is 5.99, and B takes 80. Times are hours and minutes into the period. Every
run ended with exit code 0 and no warning.

1. **A restart after a stretch that's left out can count as evidence.** B takes 74 kW (COP 5.66). A is
   shut down for a meter test from 1:00 to 2:00, and that hour is left out. Its meter reads a false
   140 kW, and its flow sensor records one 0 at 1:00 and nothing until 2:00. A then really takes 140 kW
   for 20 minutes as it starts. The report uses that startup, and **A comes second, at 5.61**. The
   readings that the engineer called false are trusted to show that A was running. Should a stretch be
   able to say that the chiller was stopped? Until then, it has to cover the startup too.
2. **So can a restart after a long stop that only the flow shows.** As in 1, but nothing is left out,
   and A draws a true 12 kW on standby, which is over the default `running_kw`. **A comes second, at
   5.61**, with no "starting up" row. A stop is taken to end two intervals after its last sign, "since
   the meter shows a longer one", and here it doesn't. With `running_kw` at 15, A is first at 5.99.
   Should a stop last until the water is seen to be cooled, however long that takes?
3. **A false reading outlives its stretch.** B takes 72 kW (5.82), and `band_width` is 500. A's flow
   reads 5 L/s from 1:00 to 2:00, which is left out, and its next sample is at 2:14. The 1:59 sample
   holds for those 14 minutes, and **A comes second, at 5.78**. This is NOTES.md's third open question.
   Should a reading that was taken in a stretch end with it?
4. **A run of stray dates passes for a silent sensor, depending on the page size.** From 1:24, 101 of
   A's flow samples are dated a year late, and the rest are right. With 1,000 samples to a page, that's
   refused as out of order. With 100, where the first stray ends a page, there's a report in which A
   has 15,720 seconds of "flow sensor silent". Reading just one more page is as the owner asked, but
   rules 5 and 6 in NOTES.md don't allow for this: rule 6 excepts only an empty page. Should they say
   so, or should more be read?
5. **Two chillers may have the same flow point.** If A's flow is 24 L/s and B's entry names A's point,
   B gets A's cooling, and a COP of 6.29 for a true 5.24. A shared meter is refused. Should this be?
6. **One left-out minute can cost two hours.** With an hourly meter, leaving out 1:59:30 to 2:00:30
   leaves A 4.00 hours. The table of time does show it. This is NOTES.md's first open question.

The owner has already accepted these, and they act as README.md or NOTES.md says:
- One interval of 838 kW puts A second, at 5.19.
- A load that doubles in the unseen quarter of every interval gives 4.79.
- A two-minute stop that shows a trickle of 0.1 L/s has its startup used, and gives 5.67.
- Two hours of 17 L/s, marked bad in a field that isn't called `status`, are used, and give 5.69 with a
  `band_width` of 500.
- A stray date and then an empty page look like a silent sensor. A meter page whose `start` is in 2099
  turns the rest of the period into "no power reading".
- A healthy temperature that never changes gives just 15 minutes of evidence.
- Condensers at 18.1 and 19.9 °C are "like conditions", as are chillers that make 4 and 7 °C water.

## 2027-01-07, of f4369e0

A second review, which looked where the first didn't. **It found one bug.**

### Bug: with every reading true, a rise in load can put the better chiller second
**Input.** The settings are the defaults, the period is six hours, and the meters are hourly, on the
hour. A and B each cool water from 12 to 7 °C, with the condenser at 25 °C. Each has 5 L/s (105 kW),
except for 40 L/s (838 kW) from 2:50 to 4:00. Every point is sampled each minute, from long before the
period until long after it, and nothing stops or fails. The meters give the true averages, in kW:

| Hour from | 2:00 | 3:00 | Any other | True COP, in every hour |
|-|-|-|-|-|
| A | 37.92 | 140 | 17.5 | 5.99 |
| B | 43.33 | 160 | 20 | 5.24 |

**The right answer** is that A ranks first, and uses 12.5% less electricity. It delivers the same cooling
as B in every second, and takes 12.5% less in every hour.

**The program** ends with exit code 0, and says:

    B uses 4.9% less electricity than A, on 4.00 hours in like conditions.
    B ranks first at 100-200 kW with the condenser at 24 to 26 degC.

A's COP there is 4.98, and 600 of its seconds are "efficiency too high to be true", though its COP in
them was 5.99. If A takes *more* in the hour from 2:00, 42 kW, it comes first at 5.99.

It also happens over a week in which the load is 840 kW from 6:50 to 18:00 each day, and otherwise 120.
With true COPs of 6.00 and 5.70, A comes second at 100-200 kW, with 5.63. With the rise at 7:00, it's
first with 6.00. With 15-minute meters and the rise at 6:58, the ranks hold but both COPs are 0.08 low.

NOTES.md does exclude a second whose "COP would be over 20", so a fix may have to change that rule. It's
counted as a bug because a chiller loses its rank for using less electricity, on good readings. README.md's
limit on "the unseen quarter of an interval" doesn't cover it, since the sensors saw all of this one.

### What else was tried, on the built tool
- Addresses with a path or a query, odd tokens, both servers on one host, and https with a good, an
  untrusted and a misnamed certificate. No token reached the wrong server or a message.
- Answers that were gzipped, chunked, ended by closing or cut short, a gzip bomb, `Retry-After`, and
  pages of 16 MiB and one byte more. Repeated keys, odd numbers and fractions of a second in a page.
- Forms of time on the command line, a full or closed output, wide names, ties, the edges of bands, and
  meters whose intervals differ or don't divide an hour.
- A year of two one-second meters, which took 37 s of processor time and **7 GB**. With ten-second meters,
  it took 4 s and 723 MB.

### More gaps for the owner to decide
Each changes the plant of the first review's gaps. All but 12 and 13 ended with exit code 0 and no warning.

7. **The shutdown before a stop that only the water shows can count as evidence.** B takes 74 kW (5.66),
   but stops from two minutes before each hour until four minutes after. Its water only shows that from
   the hour on, and its meter reads 44.4 kW and then 14.8. The first of those is used, and **B comes
   first, at 6.01**. If the stop lasts a minute longer, so that the meter shows it, that interval is
   "shutting down" and B has 5.66. Should the interval before any stop be excluded?
8. **A stretch with a mistyped date does nothing.** In the ticket's case 5, with the year of the stretch
   given as 2025, **A comes second, at 5.13**. The only sign is a row that's missing. NOTES.md allows a
   stretch outside the period. Should the report say how many there were?
9. **A frozen meter is trusted.** Both flows fall to 17 L/s at 1:00, and B's power falls to 68 kW, but A's
   meter goes on repeating 70. **A comes second, at 5.09.** Should a value that never changes be flagged?
10. **A broken sensor's 0 °C is a good reading.** B's leaving temperature reads 0 from 1:00 to 2:00. That
    gives a row with a COP of 12.57, and with a `band_width` of 2000, **B comes first, at 6.46**. Should
    exactly 0 be a fault?
11. **`leave_out` costs its length times the number of meter intervals,** as well as the square that
    README.md gives. With one-second meters, 2,184 stretches took 13 weeks from 9 s to 34 s, and 1,095
    took a year from 37 s to 82 s. Does anyone have such meters?
12. **A call doesn't always get its four tries.** If every call fails once with 503 and then works, and
    pages have 100 samples, the HTTP library stops retrying after about 30 s. There's no report, and the
    exit code is 1. Should a server that's this unsteady be waited for?
13. **A bad sample's `value` still has to be a number or null.** One `"status": "fault", "value": "ERR"`
    means no report, and exit code 1. Should it just be a fault?

README.md or NOTES.md names these, and the first review didn't try them. They act as described:
- A meter that stamps the end of each interval isn't noticed. With hourly meters and a load that halves
  every other hour, A has COPs of 2.99 and 11.97 for a true 5.99, and comes second at the lower load.
- Glycol isn't allowed for. If it makes B's flow 14% higher for the same cooling, and B takes 76 kW, B has
  6.26 for a true 5.51, and comes first with a `band_width` of 500.
- A short stop in a ten-minute silence of the flow sensor has its restart used, and gives 5.70.
- A stop that begins and ends within one second is missed, since the second's last sample wins.
