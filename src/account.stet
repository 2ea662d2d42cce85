// Adds up a chiller's stretches: the evidence in each condition, and the time lost for each reason.
part proofs/account

import ./align { Reason, Sample, Stretch }
import ./degrees
import ./evaporator { Water }
import ./history { History, Limit, Second, Span }
import ./omissions { Omission }
import ./operation { Operation }

// Band n has the loads from n band widths up to, but not including, n + 1.
pub type Band = Int
pub type BandWatts = Int where it >= 1

// A band of load, with a band of condenser temperature if the chiller has a condenser point.
pub data Condition { load: Band, condenser: Band? = none }

// The length of the meter's intervals, the bands that they're sorted into, and the time that they
// mustn't have any of.
data Scale {
  interval_seconds: Limit,
  band_watts: BandWatts,
  condenser: degrees.Bands? = none,
  left_out: List<Omission> = [],
}

// `condenser_total` adds up each second's condenser reading, if there's a sensor.
pub data Evidence {
  seconds: Int = 0,
  cooling_joules: i128 = 0,
  electric_joules: i128 = 0,
  condenser_total: i128 = 0,
}

pub fn Evidence.mean_load_watts(self) -> Int { Int(@cooling_joules / @seconds) }

fn Evidence.condition(self, scale: Scale) -> Condition {
  claim if is_sound(self) { is_within(self, result, scale) }

  Condition {
    load: @mean_load_watts() / scale.band_watts,
    condenser: scale.condenser?.of_mean(@condenser_total, @seconds),
  }
}

// Why the usable seconds of the meter's interval up to `end` aren't evidence, if they aren't.
// They're charged its average power, so they're judged together, and have to be most of it. Any
// second of it that's left out is in that average too. So is one whose efficiency is too high,
// which may be a true rise in load.
fn Evidence.flaw(self, end: Second, implausible_ends: Set<Second>, scale: Scale) -> Reason? {
  if 4 * @seconds < 3 * scale.interval_seconds { return :scrap }
  whole = Span { start: end - scale.interval_seconds, end }
  if omissions.overlap(scale.left_out, whole) { return :near_left_out }
  if implausible_ends.has(end) { return :near_implausible }
  if 2 * @cooling_joules < @electric_joules { return :cop_too_low }
  none
}

fn Evidence.add(edit self, other: Evidence) {
  @seconds += other.seconds
  @cooling_joules += other.cooling_joules
  @electric_joules += other.electric_joules
  @condenser_total += other.condenser_total
}

pub data Account {
  used: Map<Condition, Evidence>,
  left_out_seconds: Map<Text, Int> = Map(),  // by `why`
  excluded_seconds: Map<Reason, Int>,
}

pub fn Account.used_seconds(self) -> Int { @used.values().sum(evidence => evidence.seconds) }

pub fn of_period(
  chiller: Operation,
  water: Water,
  condenser: History?,
  left_out: [Omission],
  period: Span,
  band_watts: BandWatts,
  condenser_bands: degrees.Bands,
) -> Account {
  // Every second of the period is counted once.
  claim result.used.values().sum(evidence => evidence.seconds)
      + result.left_out_seconds.values().sum()
      + result.excluded_seconds.values().sum()
    == period.end - period.start

  // It's counted in its own condition or under its own reason, and its energy goes with it.
  spec asked = Scale {
    interval_seconds: chiller.power.limit,
    band_watts,
    condenser: if condenser is none { none } else { condenser_bands },
    left_out,
  }

  spec judged = align.stretches(chiller, water, condenser, left_out, period)
  claim is_by_condition(result.used, judged, asked)
  claim is_by_reason(result.excluded_seconds, judged, asked)
  claim is_by_why(result.left_out_seconds, judged)

  // No second that's left out, or dropped for too high an efficiency, adds to any evidence, even
  // through its interval's average power.
  claim is_clear_of(left_out, result.used, judged, asked) by {
    dropped_time_adds_nothing(left_out, result.used, judged, asked)
  }

  // The engineer never sees a row with no time behind it, an impossible COP, or a mean load or
  // condenser temperature that's outside its own band.
  claim every condition, evidence in result.used {
    is_sound(evidence) and is_within(evidence, condition, asked)
  }

  // Nor a row that rests on a scrap of one of the meter's intervals, or has a COP under 0.5.
  claim every _, evidence in result.used { is_believable(evidence, chiller.power.limit) }

  scale = Scale {
    interval_seconds: chiller.power.limit,
    band_watts,
    condenser: condenser.map(_ => condenser_bands),
    left_out,
  }

  of_stretches(align.stretches(chiller, water, condenser, left_out, period), scale)
}

spec fn seconds_in(stretch: Stretch) -> Int { stretch.span.end - stretch.span.start }

spec fn usable_in(stretch: Stretch) -> Int {
  if stretch.verdict is :usable(_) { seconds_in(stretch) } else { 0 }
}

spec fn left_out_in(stretch: Stretch) -> Int {
  if stretch.verdict is :left_out(_) { seconds_in(stretch) } else { 0 }
}

// The four things that evidence adds up.
spec type Measure = time | cooling | electricity | warmth

spec fn amount_in(stretch: Stretch, measure: Measure) -> Int {
  :usable(sample) = stretch.verdict else return 0
  match measure {
    :time => seconds_in(stretch)
    :cooling => align.cooling_of(sample) * seconds_in(stretch)
    :electricity => sample.watts * seconds_in(stretch)
    :warmth => (sample.condenser else 0) * seconds_in(stretch)
  }
}

spec fn amount_of(found: Evidence?, measure: Measure) -> Int {
  evidence = found else return 0
  match measure {
    :time => evidence.seconds
    :cooling => evidence.cooling_joules
    :electricity => evidence.electric_joules
    :warmth => evidence.condenser_total
  }
}

spec fn interval_total(stretches: [Stretch], end: Int, measure: Measure) -> Int {
  stretches.sum(stretch => if stretch.interval_end == end {
    amount_in(stretch, measure)
  } else {
    0
  })
}

spec fn is_partly_left_out(end: Int, scale: Scale) -> Bool {
  any second in end - scale.interval_seconds..end { omissions.has(scale.left_out, second) }
}

// Whether some of the meter's interval up to `end` has too high an efficiency.
spec fn has_implausible(stretches: [Stretch], end: Int) -> Bool {
  any stretch in stretches {
    stretch.interval_end == end and stretch.verdict is :excluded(:implausible)
  }
}

// Where an interval's usable seconds are counted.
spec type Heading = used(load: Int, condenser: Int?) | excluded(Reason)

// They're in the bands of their average load and condenser temperature, if they're at least 75% of
// the interval, none of it is left out or too efficient, and their COP is at least 0.5.
spec fn heading_for(
  end: Int,
  is_partly_implausible: Bool,
  seconds: Int,
  cooling: Int,
  electricity: Int,
  warmth: Int,
  scale: Scale,
) -> Heading {
  if 100 * seconds < 75 * scale.interval_seconds { return :excluded(:scrap) }
  if is_partly_left_out(end, scale) { return :excluded(:near_left_out) }
  if is_partly_implausible { return :excluded(:near_implausible) }
  if 10 * cooling < 5 * electricity { return :excluded(:cop_too_low) }
  :used(cooling / seconds / scale.band_watts, scale.condenser?.band_for(warmth, seconds))
}

spec fn heading_of(stretches: [Stretch], end: Int, scale: Scale) -> Heading {
  heading_for(
    end,
    has_implausible(stretches, end),
    interval_total(stretches, end, :time),
    interval_total(stretches, end, :cooling),
    interval_total(stretches, end, :electricity),
    interval_total(stretches, end, :warmth),
    scale,
  )
}

// What one of `stretches` adds under `heading`.
spec fn part_of(
  stretch: Stretch,
  stretches: [Stretch],
  scale: Scale,
  heading: Heading,
  measure: Measure,
) -> Int {
  is_under = heading_of(stretches, stretch.interval_end, scale) == heading
  if is_under { amount_in(stretch, measure) } else { 0 }
}

spec fn total_under(stretches: [Stretch], scale: Scale, heading: Heading, measure: Measure) -> Int {
  stretches.sum(stretch => part_of(stretch, stretches, scale, heading, measure))
}

// Whether each condition has the time, energy and condenser readings of just the usable stretches
// in that condition.
spec fn is_by_condition(
  used: Map<Condition, Evidence>,
  stretches: [Stretch],
  scale: Scale,
) -> Bool {
  every condition: Condition, measure: Measure {
    amount_of(used.get(condition), measure)
      == total_under(stretches, scale, :used(condition.load, condition.condenser), measure)
  }
}

// Whether all of the evidence is from stretches that have no time that's left out, and whose power
// values have none either, nor any that was dropped for too high an efficiency.
spec fn is_clear_of(
  left_out: [Omission],
  used: Map<Condition, Evidence>,
  stretches: [Stretch],
  scale: Scale,
) -> Bool {
  every condition: Condition, measure: Measure {
    amount_of(used.get(condition), measure)
      == stretches
        .filter(stretch => is_clear(stretch, stretches, left_out, scale.interval_seconds))
        .sum(
          stretch => part_of(
            stretch,
            stretches,
            scale,
            :used(condition.load, condition.condenser),
            measure,
          )
        )
  }
}

spec fn is_clear(
  stretch: Stretch,
  stretches: [Stretch],
  left_out: [Omission],
  interval_seconds: Int,
) -> Bool {
  not has_implausible(stretches, stretch.interval_end) and every omission in left_out {
    is_apart(omission.span, stretch.span.start, stretch.span.end)
      and is_apart(omission.span, stretch.interval_end - interval_seconds, stretch.interval_end)
  }
}

spec fn is_apart(span: Span, start: Int, end: Int) -> Bool {
  span.end <= start or end <= span.start
}

spec fn is_sound(evidence: Evidence) -> Bool {
  evidence.seconds > 0 and 0 < evidence.cooling_joules <= 20 * evidence.electric_joules
}

spec fn is_believable(evidence: Evidence, interval_seconds: Int) -> Bool {
  4 * evidence.seconds >= 3 * interval_seconds
    and evidence.electric_joules <= 2 * evidence.cooling_joules
}

spec fn is_within(evidence: Evidence, condition: Condition, scale: Scale) -> Bool {
  has_load(evidence, condition.load, scale.band_watts)
    and if scale.condenser is some(bands) {
      condition.condenser is some(band)
        and bands.has_mean(band, evidence.condenser_total, evidence.seconds)
    } else {
      condition.condenser is none
    }
}

spec fn has_load(evidence: Evidence, band: Int, band_watts: Int) -> Bool {
  band * band_watts * evidence.seconds
    <= evidence.cooling_joules
    < (band + 1) * band_watts * evidence.seconds
}

spec fn are_plausible(stretches: [Stretch]) -> Bool {
  every stretch in stretches {
    if stretch.verdict is :usable(sample) { align.is_plausible(sample) }
  }
}

spec fn excluded_for(reason: Reason, stretches: [Stretch]) -> Int {
  stretches.sum(stretch => if stretch.verdict == :excluded(reason) {
    seconds_in(stretch)
  } else {
    0
  })
}

// Whether each reason has just the stretches and the intervals that it excludes.
spec fn is_by_reason(totals: Map<Reason, Int>, stretches: [Stretch], scale: Scale) -> Bool {
  every reason: Reason {
    (totals.get(reason) else 0)
      == excluded_for(reason, stretches) + total_under(stretches, scale, :excluded(reason), :time)
  }
}

// Whether each `why` has just the stretches that are left out for it.
spec fn is_by_why(totals: Map<Text, Int>, stretches: [Stretch]) -> Bool {
  every why: Text {
    (totals.get(why) else 0) == stretches.sum(stretch => if stretch.verdict == :left_out(why) {
      seconds_in(stretch)
    } else {
      0
    })
  }
}

fn of_stretches(stretches: [Stretch], scale: Scale) -> Account {
  claim result.used.values().sum(evidence => evidence.seconds)
      + result.left_out_seconds.values().sum()
      + result.excluded_seconds.values().sum()
    == stretches.sum(seconds_in)
  claim is_by_condition(result.used, stretches, scale)
  claim is_by_reason(result.excluded_seconds, stretches, scale)
  claim is_by_why(result.left_out_seconds, stretches)
  claim every _, evidence in result.used { is_believable(evidence, scale.interval_seconds) }
  claim if are_plausible(stretches) {
    every condition, evidence in result.used {
      is_sound(evidence) and is_within(evidence, condition, scale)
    }
  }

  intervals = evidence_by_interval(stretches)
  implausible_ends = ends_of_implausible(stretches)
  prove every heading: Heading, measure: Measure {
    total_under(stretches, scale, heading, measure) == intervals.entry_list()
      .sum(interval => share(interval, implausible_ends, scale, heading, measure))
  } by {
    regroup(stretches, intervals, implausible_ends, scale, heading, measure)
  }

  var excluded_seconds = seconds_by_reason(stretches)
  used =
    evidence_by_condition(intervals.entry_list(), implausible_ends, scale, edit excluded_seconds)
  Account { used, left_out_seconds: seconds_by_why(stretches), excluded_seconds }
}

// The end of one of the meter's intervals, and what its usable seconds add up to.
type Interval = MapEntry<Second, Evidence>

// What an interval adds under `heading`.
spec fn share(
  interval: Interval,
  implausible_ends: Set<Second>,
  scale: Scale,
  heading: Heading,
  measure: Measure,
) -> Int {
  Evidence { seconds, cooling_joules, electric_joules, condenser_total } = interval.value
  own = heading_for(
    interval.key,
    implausible_ends.has(interval.key),
    seconds,
    cooling_joules,
    electric_joules,
    condenser_total,
    scale,
  )
  if own == heading { amount_of(interval.value, measure) } else { 0 }
}

spec fn are_sound(intervals: [Interval]) -> Bool {
  every interval in intervals { is_sound(interval.value) }
}

// Puts each interval in its condition, or else adds its seconds to `excluded`.
//
// The meter only gives an interval's average power, so the cooling is averaged over the same
// interval before it picks a band. Otherwise a load that swings within an interval would make the
// chiller look better than it is at high loads, and worse at low ones.
fn evidence_by_condition(
  intervals: [Interval],
  implausible_ends: Set<Second>,
  scale: Scale,
  edit excluded: Map<Reason, Int>,
) -> Map<Condition, Evidence> {
  claim result.values().sum(evidence => evidence.seconds) + excluded.values().sum()
    == intervals.sum(interval => interval.value.seconds) + (old excluded).values().sum()
  claim every condition: Condition, measure: Measure {
    amount_of(result.get(condition), measure) == intervals.sum(
      interval => share(
        interval,
        implausible_ends,
        scale,
        :used(condition.load, condition.condenser),
        measure,
      )
    )
  }

  claim every reason: Reason {
    (excluded.get(reason) else 0) - ((old excluded).get(reason) else 0) == intervals.sum(
      interval => share(interval, implausible_ends, scale, :excluded(reason), :time)
    )
  }

  claim every _, evidence in result { is_believable(evidence, scale.interval_seconds) }
  claim if are_sound(intervals) {
    every condition, evidence in result {
      is_sound(evidence) and is_within(evidence, condition, scale)
    }
  }

  var used = Map<Condition, Evidence>()
  for index, interval in intervals {
    invariant used.values().sum(evidence => evidence.seconds) + excluded.values().sum()
      == intervals[..index].sum(done => done.value.seconds) + (old excluded).values().sum()
    invariant every condition: Condition, measure: Measure {
      amount_of(used.get(condition), measure) == intervals[..index].sum(
        done => share(
          done,
          implausible_ends,
          scale,
          :used(condition.load, condition.condenser),
          measure,
        )
      )
    }

    invariant every reason: Reason {
      (excluded.get(reason) else 0) - ((old excluded).get(reason) else 0) == intervals[..index].sum(
        done => share(done, implausible_ends, scale, :excluded(reason), :time)
      )
    }

    invariant every _, evidence in used { is_believable(evidence, scale.interval_seconds) }
    invariant if are_sound(intervals) {
      every condition, evidence in used {
        is_sound(evidence) and is_within(evidence, condition, scale)
      }
    }

    MapEntry { key: end, value: usable } = interval
    if usable.flaw(end, implausible_ends, scale) is some(reason) {
      excluded.get_or_insert(reason, 0) += usable.seconds
    } else {
      condition = usable.condition(scale)
      edit total = used.get_or_insert(condition, Evidence {})
      total.add(usable)
      prove if are_sound(intervals) { is_sound(total) and is_within(total, condition, scale) }
    }
  }

  used
}

spec fn is_by_interval(intervals: Map<Second, Evidence>, stretches: [Stretch]) -> Bool {
  stretches.all(stretch => stretch.verdict is not :usable(_) or intervals.has(stretch.interval_end))
    and every end: Second, measure: Measure {
      amount_of(intervals.get(end), measure) == interval_total(stretches, end, measure)
    }
}

// Each interval that has usable seconds, by its end.
fn evidence_by_interval(stretches: [Stretch]) -> Map<Second, Evidence> {
  claim result.values().sum(evidence => evidence.seconds) == stretches.sum(usable_in)
  claim is_by_interval(result, stretches)
  claim if are_plausible(stretches) { result.values().all(is_sound) }

  var intervals = Map<Second, Evidence>()
  for index, stretch in stretches {
    invariant intervals.values().sum(evidence => evidence.seconds)
      == stretches[..index].sum(usable_in)
    invariant is_by_interval(intervals, stretches[..index])
    invariant if are_plausible(stretches) {
      every _, interval in intervals { is_sound(interval) }
    }

    :usable(sample) = stretch.verdict else continue
    intervals.get_or_insert(stretch.interval_end, Evidence {})
      .add(evidence_of(sample, stretch.span))
  }

  intervals
}

// The end of each interval that has a second whose efficiency is too high.
fn ends_of_implausible(stretches: [Stretch]) -> Set<Second> {
  claim every end: Second { result.has(end) == has_implausible(stretches, end) }

  implausible = stretches.filter(stretch => stretch.verdict is :excluded(:implausible))
  Set.of(implausible.map(stretch => stretch.interval_end))
}

fn evidence_of(sample: Sample, span: Span) -> Evidence {
  claim result.seconds == span.end - span.start
  claim result.cooling_joules == align.cooling_of(sample) * (span.end - span.start)
  claim result.electric_joules == sample.watts * (span.end - span.start)
  claim result.condenser_total == (sample.condenser else 0) * (span.end - span.start)
  claim if align.is_plausible(sample) { is_sound(result) }

  seconds = span.seconds()
  Evidence {
    seconds,
    cooling_joules: i128(sample.cooling_watts()) * seconds,
    electric_joules: i128(sample.watts) * seconds,
    condenser_total: i128(sample.condenser else 0) * seconds,
  }
}

fn seconds_by_reason(stretches: [Stretch]) -> Map<Reason, Int> {
  claim result.values().sum()
    == stretches.sum(seconds_in) - stretches.sum(usable_in) - stretches.sum(left_out_in)
  claim every reason: Reason {
    (result.get(reason) else 0) == excluded_for(reason, stretches)
  }

  var totals = Map<Reason, Int>()
  for index, stretch in stretches {
    // The prover finds this by itself, but only after a long search.
    invariant totals.values().sum()
      == stretches[..index].sum(seconds_in)
        - stretches[..index].sum(usable_in)
        - stretches[..index].sum(left_out_in)

    if stretch.verdict is :excluded(reason) {
      totals.get_or_insert(reason, 0) += stretch.span.seconds()
    }
  }

  totals
}

fn seconds_by_why(stretches: [Stretch]) -> Map<Text, Int> {
  claim result.values().sum() == stretches.sum(left_out_in)
  claim is_by_why(result, stretches)

  var totals = Map<Text, Int>()
  for stretch in stretches {
    if stretch.verdict is :left_out(why) { totals.get_or_insert(why, 0) += stretch.span.seconds() }
  }

  totals
}
