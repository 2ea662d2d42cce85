// Adds up a chiller's segments: the evidence in each condition, and the time lost for each reason.
part proofs/account

import ./align { Reason, Records, Segment, Snapshot }
import ./degrees
import ./history { Limit, Second, Span }
import ./stretches { Stretch }

// Band n has the loads from n band widths up to, but not including, n + 1.
pub type Band = Int
pub type BandWatts = Int where it >= 1

// A band of load, with a band of condenser temperature if the chiller has a condenser point.
pub data Condition { load: Band, condenser: Band? = none }

// The length of the meter's intervals, the bands that they're sorted into, and the time that they
// mustn't have any of.
data Scale {
  interval_seconds: Limit,
  band_watts: BandWatts,
  condenser: degrees.Bands? = none,
  left_out: List<Stretch> = [],
}

// `condenser_total` adds up each second's condenser reading, if there's a sensor.
pub data Evidence {
  seconds: Int = 0,
  cooling_joules: i128 = 0,
  electric_joules: i128 = 0,
  condenser_total: i128 = 0,
}

pub fn Evidence.mean_load_watts(self) -> Int { Int(@cooling_joules / @seconds) }

fn Evidence.condition(self, scale: Scale) -> Condition {
  claim if is_sound(self) { is_within(self, result, scale) }

  Condition {
    load: @mean_load_watts() / scale.band_watts,
    condenser: scale.condenser?.of_mean(@condenser_total, @seconds),
  }
}

// Why the usable seconds of the meter's interval up to `end` aren't evidence, if they aren't.
// They're charged its average power, so they're judged together, and have to be most of it. Any
// second of it that's left out is in that average too. So is one whose efficiency is too high,
// which may be a true rise in load.
fn Evidence.flaw(self, end: Second, implausible_ends: Set<Second>, scale: Scale) -> Reason? {
  if 4 * @seconds < 3 * scale.interval_seconds { return :scrap }
  whole = Span { start: end - scale.interval_seconds, end }
  if stretches.overlap(scale.left_out, whole) { return :near_left_out }
  if implausible_ends.has(end) { return :near_implausible }
  if 2 * @cooling_joules < @electric_joules { return :cop_too_low }
  none
}

fn Evidence.add(edit self, other: Evidence) {
  @seconds += other.seconds
  @cooling_joules += other.cooling_joules
  @electric_joules += other.electric_joules
  @condenser_total += other.condenser_total
}

pub data Account {
  used: Map<Condition, Evidence>,
  left_out_seconds: Map<Text, Int> = Map(),  // by `why`
  excluded_seconds: Map<Reason, Int>,
}

pub fn Account.used_seconds(self) -> Int { @used.values().sum(evidence => evidence.seconds) }

pub fn of_period(
  records: Records,
  period: Span,
  band_watts: BandWatts,
  condenser_bands: degrees.Bands,
) -> Account {
  // Every second of the period is counted once.
  claim result.used.values().sum(evidence => evidence.seconds)
      + result.left_out_seconds.values().sum()
      + result.excluded_seconds.values().sum()
    == period.end - period.start

  // It's counted in its own condition or under its own reason, and its energy goes with it.
  spec asked = Scale {
    interval_seconds: records.operation.power.limit,
    band_watts,
    condenser: if records.condenser is none { none } else { condenser_bands },
    left_out: records.left_out,
  }

  spec judged = records.segments(period)
  claim is_by_condition(result.used, judged, asked)
  claim is_by_reason(result.excluded_seconds, judged, asked)
  claim is_by_why(result.left_out_seconds, judged)

  // No second that's left out, or dropped for too high an efficiency, adds to any evidence, even
  // through its interval's average power.
  claim is_clear_of(records.left_out, result.used, judged, asked) by {
    dropped_time_adds_nothing(records.left_out, result.used, judged, asked)
  }

  // The engineer never sees a row with no time behind it, an impossible COP, or a mean load or
  // condenser temperature that's outside its own band.
  claim every condition, evidence in result.used {
    is_sound(evidence) and is_within(evidence, condition, asked)
  }

  // Nor a row that rests on a scrap of one of the meter's intervals, or has a COP under 0.5.
  claim every _, evidence in result.used { is_believable(evidence, records.operation.power.limit) }

  scale = Scale {
    interval_seconds: records.operation.power.limit,
    band_watts,
    condenser: records.condenser.map(_ => condenser_bands),
    left_out: records.left_out,
  }

  of_segments(records.segments(period), scale)
}

spec fn seconds_in(segment: Segment) -> Int { segment.span.end - segment.span.start }

spec fn usable_in(segment: Segment) -> Int {
  if segment.verdict is :usable(_) { seconds_in(segment) } else { 0 }
}

spec fn left_out_in(segment: Segment) -> Int {
  if segment.verdict is :left_out(_) { seconds_in(segment) } else { 0 }
}

// The four things that evidence adds up.
spec type Measure = time | cooling | electricity | warmth

spec fn amount_in(segment: Segment, measure: Measure) -> Int {
  :usable(snapshot) = segment.verdict else return 0
  match measure {
    :time => seconds_in(segment)
    :cooling => align.cooling_of(snapshot) * seconds_in(segment)
    :electricity => snapshot.watts * seconds_in(segment)
    :warmth => (snapshot.condenser else 0) * seconds_in(segment)
  }
}

spec fn amount_of(found: Evidence?, measure: Measure) -> Int {
  evidence = found else return 0
  match measure {
    :time => evidence.seconds
    :cooling => evidence.cooling_joules
    :electricity => evidence.electric_joules
    :warmth => evidence.condenser_total
  }
}

spec fn interval_total(segments: [Segment], end: Int, measure: Measure) -> Int {
  segments.sum(segment => if segment.interval_end == end { amount_in(segment, measure) } else { 0 })
}

spec fn is_partly_left_out(end: Int, scale: Scale) -> Bool {
  any second in end - scale.interval_seconds..end { stretches.has(scale.left_out, second) }
}

// Whether some of the meter's interval up to `end` has too high an efficiency.
spec fn has_implausible(segments: [Segment], end: Int) -> Bool {
  any segment in segments {
    segment.interval_end == end and segment.verdict is :excluded(:implausible)
  }
}

// Where an interval's usable seconds are counted.
spec type Heading = used(load: Int, condenser: Int?) | excluded(Reason)

// They're in the bands of their average load and condenser temperature, if they're at least 75% of
// the interval, none of it is left out or too efficient, and their COP is at least 0.5.
spec fn heading_for(
  end: Int,
  is_partly_implausible: Bool,
  seconds: Int,
  cooling: Int,
  electricity: Int,
  warmth: Int,
  scale: Scale,
) -> Heading {
  if 100 * seconds < 75 * scale.interval_seconds { return :excluded(:scrap) }
  if is_partly_left_out(end, scale) { return :excluded(:near_left_out) }
  if is_partly_implausible { return :excluded(:near_implausible) }
  if 10 * cooling < 5 * electricity { return :excluded(:cop_too_low) }
  :used(cooling / seconds / scale.band_watts, scale.condenser?.band_for(warmth, seconds))
}

spec fn heading_of(segments: [Segment], end: Int, scale: Scale) -> Heading {
  heading_for(
    end,
    has_implausible(segments, end),
    interval_total(segments, end, :time),
    interval_total(segments, end, :cooling),
    interval_total(segments, end, :electricity),
    interval_total(segments, end, :warmth),
    scale,
  )
}

// What one of `segments` adds under `heading`.
spec fn part_of(
  segment: Segment,
  segments: [Segment],
  scale: Scale,
  heading: Heading,
  measure: Measure,
) -> Int {
  is_under = heading_of(segments, segment.interval_end, scale) == heading
  if is_under { amount_in(segment, measure) } else { 0 }
}

spec fn total_under(segments: [Segment], scale: Scale, heading: Heading, measure: Measure) -> Int {
  segments.sum(segment => part_of(segment, segments, scale, heading, measure))
}

// Whether each condition has the time, energy and condenser readings of just the usable segments
// in that condition.
spec fn is_by_condition(used: Map<Condition, Evidence>, segments: [Segment], scale: Scale) -> Bool {
  every condition: Condition, measure: Measure {
    amount_of(used.get(condition), measure)
      == total_under(segments, scale, :used(condition.load, condition.condenser), measure)
  }
}

// Whether all of the evidence is from segments that have no time that's left out, and whose power
// values have none either, nor any that was dropped for too high an efficiency.
spec fn is_clear_of(
  left_out: [Stretch],
  used: Map<Condition, Evidence>,
  segments: [Segment],
  scale: Scale,
) -> Bool {
  every condition: Condition, measure: Measure {
    amount_of(used.get(condition), measure)
      == segments
        .filter(segment => is_clear(segment, segments, left_out, scale.interval_seconds))
        .sum(
          segment => part_of(
            segment,
            segments,
            scale,
            :used(condition.load, condition.condenser),
            measure,
          )
        )
  }
}

spec fn is_clear(
  segment: Segment,
  segments: [Segment],
  left_out: [Stretch],
  interval_seconds: Int,
) -> Bool {
  not has_implausible(segments, segment.interval_end) and every stretch in left_out {
    is_apart(stretch.span, segment.span.start, segment.span.end)
      and is_apart(stretch.span, segment.interval_end - interval_seconds, segment.interval_end)
  }
}

spec fn is_apart(span: Span, start: Int, end: Int) -> Bool {
  span.end <= start or end <= span.start
}

spec fn is_sound(evidence: Evidence) -> Bool {
  evidence.seconds > 0 and 0 < evidence.cooling_joules <= 20 * evidence.electric_joules
}

spec fn is_believable(evidence: Evidence, interval_seconds: Int) -> Bool {
  4 * evidence.seconds >= 3 * interval_seconds
    and evidence.electric_joules <= 2 * evidence.cooling_joules
}

spec fn is_within(evidence: Evidence, condition: Condition, scale: Scale) -> Bool {
  has_load(evidence, condition.load, scale.band_watts)
    and if scale.condenser is some(bands) {
      condition.condenser is some(band)
        and bands.has_mean(band, evidence.condenser_total, evidence.seconds)
    } else {
      condition.condenser is none
    }
}

spec fn has_load(evidence: Evidence, band: Int, band_watts: Int) -> Bool {
  band * band_watts * evidence.seconds
    <= evidence.cooling_joules
    < (band + 1) * band_watts * evidence.seconds
}

spec fn are_plausible(segments: [Segment]) -> Bool {
  every segment in segments {
    if segment.verdict is :usable(snapshot) { align.is_plausible(snapshot) }
  }
}

spec fn excluded_for(reason: Reason, segments: [Segment]) -> Int {
  segments.sum(segment => if segment.verdict == :excluded(reason) {
    seconds_in(segment)
  } else {
    0
  })
}

// Whether each reason has just the segments and the intervals that it excludes.
spec fn is_by_reason(totals: Map<Reason, Int>, segments: [Segment], scale: Scale) -> Bool {
  every reason: Reason {
    (totals.get(reason) else 0)
      == excluded_for(reason, segments) + total_under(segments, scale, :excluded(reason), :time)
  }
}

// Whether each `why` has just the segments that are left out for it.
spec fn is_by_why(totals: Map<Text, Int>, segments: [Segment]) -> Bool {
  every why: Text {
    (totals.get(why) else 0) == segments.sum(segment => if segment.verdict == :left_out(why) {
      seconds_in(segment)
    } else {
      0
    })
  }
}

fn of_segments(segments: [Segment], scale: Scale) -> Account {
  claim result.used.values().sum(evidence => evidence.seconds)
      + result.left_out_seconds.values().sum()
      + result.excluded_seconds.values().sum()
    == segments.sum(seconds_in)
  claim is_by_condition(result.used, segments, scale)
  claim is_by_reason(result.excluded_seconds, segments, scale)
  claim is_by_why(result.left_out_seconds, segments)
  claim every _, evidence in result.used { is_believable(evidence, scale.interval_seconds) }
  claim if are_plausible(segments) {
    every condition, evidence in result.used {
      is_sound(evidence) and is_within(evidence, condition, scale)
    }
  }

  intervals = evidence_by_interval(segments)
  implausible_ends = ends_of_implausible(segments)
  prove every heading: Heading, measure: Measure {
    total_under(segments, scale, heading, measure) == intervals.entry_list()
      .sum(interval => share(interval, implausible_ends, scale, heading, measure))
  } by {
    regroup(segments, intervals, implausible_ends, scale, heading, measure)
  }

  var excluded_seconds = seconds_by_reason(segments)
  used =
    evidence_by_condition(intervals.entry_list(), implausible_ends, scale, edit excluded_seconds)
  Account { used, left_out_seconds: seconds_by_why(segments), excluded_seconds }
}

// The end of one of the meter's intervals, and what its usable seconds add up to.
type Interval = MapEntry<Second, Evidence>

// What an interval adds under `heading`.
spec fn share(
  interval: Interval,
  implausible_ends: Set<Second>,
  scale: Scale,
  heading: Heading,
  measure: Measure,
) -> Int {
  Evidence { seconds, cooling_joules, electric_joules, condenser_total } = interval.value
  own = heading_for(
    interval.key,
    implausible_ends.has(interval.key),
    seconds,
    cooling_joules,
    electric_joules,
    condenser_total,
    scale,
  )
  if own == heading { amount_of(interval.value, measure) } else { 0 }
}

spec fn are_sound(intervals: [Interval]) -> Bool {
  every interval in intervals { is_sound(interval.value) }
}

// Puts each interval in its condition, or else adds its seconds to `excluded`.
//
// The meter only gives an interval's average power, so the cooling is averaged over the same
// interval before it picks a band. Otherwise a load that swings within an interval would make the
// chiller look better than it is at high loads, and worse at low ones.
fn evidence_by_condition(
  intervals: [Interval],
  implausible_ends: Set<Second>,
  scale: Scale,
  edit excluded: Map<Reason, Int>,
) -> Map<Condition, Evidence> {
  claim result.values().sum(evidence => evidence.seconds) + excluded.values().sum()
    == intervals.sum(interval => interval.value.seconds) + (old excluded).values().sum()
  claim every condition: Condition, measure: Measure {
    amount_of(result.get(condition), measure) == intervals.sum(
      interval => share(
        interval,
        implausible_ends,
        scale,
        :used(condition.load, condition.condenser),
        measure,
      )
    )
  }

  claim every reason: Reason {
    (excluded.get(reason) else 0) - ((old excluded).get(reason) else 0) == intervals.sum(
      interval => share(interval, implausible_ends, scale, :excluded(reason), :time)
    )
  }

  claim every _, evidence in result { is_believable(evidence, scale.interval_seconds) }
  claim if are_sound(intervals) {
    every condition, evidence in result {
      is_sound(evidence) and is_within(evidence, condition, scale)
    }
  }

  var used = Map<Condition, Evidence>()
  for index, interval in intervals {
    invariant used.values().sum(evidence => evidence.seconds) + excluded.values().sum()
      == intervals[..index].sum(done => done.value.seconds) + (old excluded).values().sum()
    invariant every condition: Condition, measure: Measure {
      amount_of(used.get(condition), measure) == intervals[..index].sum(
        done => share(
          done,
          implausible_ends,
          scale,
          :used(condition.load, condition.condenser),
          measure,
        )
      )
    }

    invariant every reason: Reason {
      (excluded.get(reason) else 0) - ((old excluded).get(reason) else 0) == intervals[..index].sum(
        done => share(done, implausible_ends, scale, :excluded(reason), :time)
      )
    }

    invariant every _, evidence in used { is_believable(evidence, scale.interval_seconds) }
    invariant if are_sound(intervals) {
      every condition, evidence in used {
        is_sound(evidence) and is_within(evidence, condition, scale)
      }
    }

    MapEntry { key: end, value: usable } = interval
    if usable.flaw(end, implausible_ends, scale) is some(reason) {
      excluded.get_or_insert(reason, 0) += usable.seconds
    } else {
      condition = usable.condition(scale)
      edit total = used.get_or_insert(condition, Evidence {})
      total.add(usable)
      prove if are_sound(intervals) { is_sound(total) and is_within(total, condition, scale) }
    }
  }

  used
}

spec fn is_by_interval(intervals: Map<Second, Evidence>, segments: [Segment]) -> Bool {
  segments.all(segment => segment.verdict is not :usable(_) or intervals.has(segment.interval_end))
    and every end: Second, measure: Measure {
      amount_of(intervals.get(end), measure) == interval_total(segments, end, measure)
    }
}

// Each interval that has usable seconds, by its end.
fn evidence_by_interval(segments: [Segment]) -> Map<Second, Evidence> {
  claim result.values().sum(evidence => evidence.seconds) == segments.sum(usable_in)
  claim is_by_interval(result, segments)
  claim if are_plausible(segments) { result.values().all(is_sound) }

  var intervals = Map<Second, Evidence>()
  for index, segment in segments {
    invariant intervals.values().sum(evidence => evidence.seconds)
      == segments[..index].sum(usable_in)
    invariant is_by_interval(intervals, segments[..index])
    invariant if are_plausible(segments) {
      every _, interval in intervals { is_sound(interval) }
    }

    :usable(snapshot) = segment.verdict else continue
    intervals.get_or_insert(segment.interval_end, Evidence {})
      .add(evidence_of(snapshot, segment.span))
  }

  intervals
}

// The end of each interval that has a second whose efficiency is too high.
fn ends_of_implausible(segments: [Segment]) -> Set<Second> {
  claim every end: Second { result.has(end) == has_implausible(segments, end) }

  implausible = segments.filter(segment => segment.verdict is :excluded(:implausible))
  Set.of(implausible.map(segment => segment.interval_end))
}

fn evidence_of(snapshot: Snapshot, span: Span) -> Evidence {
  claim result.seconds == span.end - span.start
  claim result.cooling_joules == align.cooling_of(snapshot) * (span.end - span.start)
  claim result.electric_joules == snapshot.watts * (span.end - span.start)
  claim result.condenser_total == (snapshot.condenser else 0) * (span.end - span.start)
  claim if align.is_plausible(snapshot) { is_sound(result) }

  seconds = span.seconds()
  Evidence {
    seconds,
    cooling_joules: i128(snapshot.cooling_watts()) * seconds,
    electric_joules: i128(snapshot.watts) * seconds,
    condenser_total: i128(snapshot.condenser else 0) * seconds,
  }
}

fn seconds_by_reason(segments: [Segment]) -> Map<Reason, Int> {
  claim result.values().sum()
    == segments.sum(seconds_in) - segments.sum(usable_in) - segments.sum(left_out_in)
  claim every reason: Reason {
    (result.get(reason) else 0) == excluded_for(reason, segments)
  }

  var totals = Map<Reason, Int>()
  for index, segment in segments {
    // The prover finds this by itself, but only after a long search.
    invariant totals.values().sum()
      == segments[..index].sum(seconds_in)
        - segments[..index].sum(usable_in)
        - segments[..index].sum(left_out_in)

    if segment.verdict is :excluded(reason) {
      totals.get_or_insert(reason, 0) += segment.span.seconds()
    }
  }

  totals
}

fn seconds_by_why(segments: [Segment]) -> Map<Text, Int> {
  claim result.values().sum() == segments.sum(left_out_in)
  claim is_by_why(result, segments)

  var totals = Map<Text, Int>()
  for segment in segments {
    if segment.verdict is :left_out(why) { totals.get_or_insert(why, 0) += segment.span.seconds() }
  }

  totals
}
