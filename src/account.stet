// Adds up a chiller's stretches: the evidence at each load, and the time lost for each reason.
part proofs/account

import ./align { Reason, Sample, Stretch }
import ./evaporator { Water }
import ./history { Second, Span }
import ./operation { Operation }

// Band n has the loads from n band widths up to, but not including, n + 1.
pub type Band = Int
pub type BandWatts = Int where it >= 1

pub data Evidence { seconds: Int = 0, cooling_joules: i128 = 0, electric_joules: i128 = 0 }

pub fn Evidence.mean_load_watts(self) -> Int { Int(@cooling_joules / @seconds) }

fn Evidence.band(self, band_watts: BandWatts) -> Band {
  claim if is_sound(self) { is_within(self, result, band_watts) }

  @mean_load_watts() / band_watts
}

fn Evidence.add(edit self, other: Evidence) {
  @seconds += other.seconds
  @cooling_joules += other.cooling_joules
  @electric_joules += other.electric_joules
}

pub data Account { used: Map<Band, Evidence>, excluded_seconds: Map<Reason, Int> }

pub fn Account.used_seconds(self) -> Int { @used.values().sum(evidence => evidence.seconds) }

pub fn of_period(chiller: Operation, water: Water, period: Span, band_watts: BandWatts) -> Account {
  // Every second of the period is counted once.
  claim result.used.values().sum(evidence => evidence.seconds)
      + result.excluded_seconds.values().sum()
    == period.end - period.start

  // It's counted in its own band or under its own reason, and its energy goes with it.
  claim is_by_band(result.used, align.stretches(chiller, water, period), band_watts)
  claim is_by_reason(result.excluded_seconds, align.stretches(chiller, water, period))

  // The engineer never sees a row with no time behind it, an impossible COP, or a mean load that's
  // outside its own band.
  claim every band, evidence in result.used {
    is_sound(evidence) and is_within(evidence, band, band_watts)
  }

  // Nor a COP under 0.5, whatever the meter reads.
  claim every _, evidence in result.used { evidence.electric_joules <= 2 * evidence.cooling_joules }

  of_stretches(align.stretches(chiller, water, period), band_watts)
}

spec fn seconds_in(stretch: Stretch) -> Int { stretch.span.end - stretch.span.start }

spec fn used_in(stretch: Stretch) -> Int {
  if stretch.verdict is :used(_) { seconds_in(stretch) } else { 0 }
}

// The three things that evidence adds up.
spec type Measure = time | cooling | electricity

spec fn amount_in(stretch: Stretch, measure: Measure) -> Int {
  :used(sample) = stretch.verdict else return 0
  match measure {
    :time => seconds_in(stretch)
    :cooling => align.cooling_of(sample) * seconds_in(stretch)
    :electricity => sample.watts * seconds_in(stretch)
  }
}

spec fn amount_of(found: Evidence?, measure: Measure) -> Int {
  evidence = found else return 0
  match measure {
    :time => evidence.seconds
    :cooling => evidence.cooling_joules
    :electricity => evidence.electric_joules
  }
}

spec fn interval_total(stretches: [Stretch], end: Int, measure: Measure) -> Int {
  stretches.sum(stretch => if stretch.interval_end == end {
    amount_in(stretch, measure)
  } else {
    0
  })
}

spec fn band_at(cooling_joules: Int, seconds: Int, band_watts: BandWatts) -> Int {
  if seconds == 0 { 0 } else { cooling_joules / seconds / band_watts }
}

// The band of an interval's average load, over its used seconds.
spec fn band_of(stretches: [Stretch], end: Int, band_watts: BandWatts) -> Int {
  band_at(
    interval_total(stretches, end, :cooling),
    interval_total(stretches, end, :time),
    band_watts,
  )
}

// What one of `stretches` adds to `band`.
spec fn part_of(
  stretch: Stretch,
  stretches: [Stretch],
  band_watts: BandWatts,
  band: Int,
  measure: Measure,
) -> Int {
  is_in_band = band_of(stretches, stretch.interval_end, band_watts) == band
  if is_in_band { amount_in(stretch, measure) } else { 0 }
}

spec fn band_total(
  stretches: [Stretch],
  band_watts: BandWatts,
  band: Int,
  measure: Measure,
) -> Int {
  stretches.sum(stretch => part_of(stretch, stretches, band_watts, band, measure))
}

// Whether each band has the time, cooling and electricity of just the used stretches in that band.
spec fn is_by_band(used: Map<Band, Evidence>, stretches: [Stretch], band_watts: BandWatts) -> Bool {
  every band: Band, measure: Measure {
    amount_of(used.get(band), measure) == band_total(stretches, band_watts, band, measure)
  }
}

spec fn is_sound(evidence: Evidence) -> Bool {
  evidence.seconds > 0 and 0 < evidence.cooling_joules <= 20 * evidence.electric_joules
}

spec fn is_within(evidence: Evidence, band: Int, band_watts: Int) -> Bool {
  band * band_watts * evidence.seconds
    <= evidence.cooling_joules
    < (band + 1) * band_watts * evidence.seconds
}

spec fn are_plausible(stretches: [Stretch]) -> Bool {
  every stretch in stretches {
    if stretch.verdict is :used(sample) { align.is_plausible(sample) }
  }
}

spec fn is_by_reason(totals: Map<Reason, Int>, stretches: [Stretch]) -> Bool {
  every reason: Reason {
    (totals.get(reason) else 0)
      == stretches.sum(stretch => if stretch.verdict == :excluded(reason) {
        seconds_in(stretch)
      } else {
        0
      })
  }
}

fn of_stretches(stretches: [Stretch], band_watts: BandWatts) -> Account {
  claim result.used.values().sum(evidence => evidence.seconds) == stretches.sum(used_in)
  claim result.excluded_seconds.values().sum() == stretches.sum(seconds_in) - stretches.sum(used_in)
  claim is_by_band(result.used, stretches, band_watts)
  claim is_by_reason(result.excluded_seconds, stretches)
  claim if are_plausible(stretches) {
    every band, evidence in result.used {
      is_sound(evidence) and is_within(evidence, band, band_watts)
    }
  }

  intervals = evidence_by_interval(stretches)
  prove every band: Band, measure: Measure {
    band_total(stretches, band_watts, band, measure)
      == intervals.values().sum(interval => share(interval, band_watts, band, measure))
  } by {
    regroup(stretches, intervals, band_watts, band, measure)
  }

  Account {
    used: evidence_by_band(intervals.values(), band_watts),
    excluded_seconds: seconds_by_reason(stretches),
  }
}

// What an interval adds to `band`.
spec fn share(interval: Evidence, band_watts: BandWatts, band: Int, measure: Measure) -> Int {
  is_in_band = band_at(interval.cooling_joules, interval.seconds, band_watts) == band
  if is_in_band { amount_of(interval, measure) } else { 0 }
}

// The meter only gives an interval's average power, so the cooling is averaged over the same
// interval before it picks a band. Otherwise a load that swings within an interval would make the
// chiller look better than it is at high loads, and worse at low ones.
fn evidence_by_band(intervals: [Evidence], band_watts: BandWatts) -> Map<Band, Evidence> {
  claim result.values().sum(evidence => evidence.seconds)
    == intervals.sum(interval => interval.seconds)
  claim every band: Band, measure: Measure {
    amount_of(result.get(band), measure)
      == intervals.sum(interval => share(interval, band_watts, band, measure))
  }

  claim if intervals.all(is_sound) {
    every band, evidence in result { is_sound(evidence) and is_within(evidence, band, band_watts) }
  }

  var used = Map<Band, Evidence>()
  for index, interval in intervals {
    invariant used.values().sum(evidence => evidence.seconds)
      == intervals[..index].sum(done => done.seconds)
    invariant every band: Band, measure: Measure {
      amount_of(used.get(band), measure)
        == intervals[..index].sum(done => share(done, band_watts, band, measure))
    }

    invariant if intervals.all(is_sound) {
      every band, evidence in used { is_sound(evidence) and is_within(evidence, band, band_watts) }
    }

    used.get_or_insert(interval.band(band_watts), Evidence {}).add(interval)
  }

  used
}

spec fn is_by_interval(intervals: Map<Second, Evidence>, stretches: [Stretch]) -> Bool {
  stretches.all(stretch => stretch.verdict is :excluded(_) or intervals.has(stretch.interval_end))
    and every end: Second, measure: Measure {
      amount_of(intervals.get(end), measure) == interval_total(stretches, end, measure)
    }
}

// Each interval that has used seconds, by its end.
fn evidence_by_interval(stretches: [Stretch]) -> Map<Second, Evidence> {
  claim result.values().sum(evidence => evidence.seconds) == stretches.sum(used_in)
  claim is_by_interval(result, stretches)
  claim if are_plausible(stretches) { result.values().all(is_sound) }

  var intervals = Map<Second, Evidence>()
  for index, stretch in stretches {
    invariant intervals.values().sum(evidence => evidence.seconds)
      == stretches[..index].sum(used_in)
    invariant is_by_interval(intervals, stretches[..index])
    invariant if are_plausible(stretches) {
      every _, interval in intervals { is_sound(interval) }
    }

    :used(sample) = stretch.verdict else continue
    intervals.get_or_insert(stretch.interval_end, Evidence {})
      .add(evidence_of(sample, stretch.span))
  }

  intervals
}

fn evidence_of(sample: Sample, span: Span) -> Evidence {
  claim result.seconds == span.end - span.start
  claim result.cooling_joules == align.cooling_of(sample) * (span.end - span.start)
  claim result.electric_joules == sample.watts * (span.end - span.start)
  claim if align.is_plausible(sample) { is_sound(result) }

  seconds = span.seconds()
  Evidence {
    seconds,
    cooling_joules: i128(sample.cooling_watts()) * seconds,
    electric_joules: i128(sample.watts) * seconds,
  }
}

fn seconds_by_reason(stretches: [Stretch]) -> Map<Reason, Int> {
  claim result.values().sum() == stretches.sum(seconds_in) - stretches.sum(used_in)
  claim is_by_reason(result, stretches)

  var totals = Map<Reason, Int>()
  for index, stretch in stretches {
    // The prover finds this by itself, but only after a long search.
    invariant totals.values().sum()
      == stretches[..index].sum(seconds_in) - stretches[..index].sum(used_in)

    if stretch.verdict is :excluded(reason) {
      totals.get_or_insert(reason, 0) += stretch.span.seconds()
    }
  }

  totals
}
