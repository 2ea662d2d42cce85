// Adds up a chiller's segments: the evidence in each condition, and the time lost for each reason.
// The terms that its claims use are in specs/account.stet.
part specs/account, proofs/account

import ./align { Reason, Records, Segment, Snapshot }
import ./degrees
import ./history { Limit, Second, Span }
import ./stretches { Stretch }

// Band n has the loads from n band widths up to, but not including, n + 1.
pub type Band = Int
pub type BandWatts = Int where it >= 1

// A band of load, with a band of condenser temperature if the chiller has a condenser point.
pub data Condition { load: Band, condenser: Band? = none }

// The length of the meter's intervals, the bands that they're sorted into, and the time that they
// mustn't have any of.
data Scale {
  interval_seconds: Limit,
  band_watts: BandWatts,
  condenser: degrees.Bands? = none,
  left_out: List<Stretch> = [],
}

// `condenser_total` adds up each second's condenser reading, if there's a sensor.
pub data Evidence {
  seconds: Int = 0,
  cooling_joules: i128 = 0,
  electric_joules: i128 = 0,
  condenser_total: i128 = 0,
}

pub fn Evidence.mean_load_watts(self) -> Int { Int(@cooling_joules / @seconds) }

fn Evidence.condition(self, scale: Scale) -> Condition {
  claim if is_sound(self) { is_within(self, result, scale) }

  Condition {
    load: @mean_load_watts() / scale.band_watts,
    condenser: scale.condenser?.of_mean(@condenser_total, @seconds),
  }
}

// What excludes all the usable seconds of one of the meter's intervals. One that has several gets
// the first.
pub type Flaw = too_little_usable | partly_left_out | partly_cop_too_high | cop_too_low

// Why the usable seconds of the meter's interval up to `end` aren't evidence, if they aren't.
// They're charged its average power, so they're judged together, and have to be most of it. Any
// second of it that's left out is in that average too. So is one whose efficiency is too high,
// which may be a true rise in load.
fn Evidence.flaw(self, end: Second, implausible_ends: Set<Second>, scale: Scale) -> Flaw? {
  if 4 * @seconds < 3 * scale.interval_seconds { return :too_little_usable }
  whole = Span { start: end - scale.interval_seconds, end }
  if stretches.overlap(scale.left_out, whole) { return :partly_left_out }
  if implausible_ends.has(end) { return :partly_cop_too_high }
  if 2 * @cooling_joules < @electric_joules { return :cop_too_low }
  none
}

fn Evidence.add(edit self, other: Evidence) {
  @seconds += other.seconds
  @cooling_joules += other.cooling_joules
  @electric_joules += other.electric_joules
  @condenser_total += other.condenser_total
}

pub data Account {
  used: Map<Condition, Evidence>,
  left_out_seconds: Map<Text, Int> = Map(),  // by `why`
  excluded_seconds: Map<Reason, Int>,
  flawed_seconds: Map<Flaw, Int> = Map(),
}

pub fn Account.used_seconds(self) -> Int { @used.values().sum(evidence => evidence.seconds) }

pub fn of_period(
  records: Records,
  period: Span,
  band_watts: BandWatts,
  condenser_bands: degrees.Bands,
) -> Account {
  // Every second of the period is counted once.
  claim result.used.values().sum(evidence => evidence.seconds)
      + result.left_out_seconds.values().sum()
      + result.excluded_seconds.values().sum()
      + result.flawed_seconds.values().sum()
    == period.end - period.start

  // It's counted in its own condition or under its own reason, and its energy goes with it.
  spec asked = Scale {
    interval_seconds: records.operation.power.limit,
    band_watts,
    condenser: if records.condenser is none { none } else { condenser_bands },
    left_out: records.left_out,
  }

  spec judged = records.segments(period)
  claim is_by_condition(result.used, judged, asked)
  claim is_by_flaw(result.flawed_seconds, judged, asked)
  claim is_by_reason(result.excluded_seconds, judged)
  claim is_by_why(result.left_out_seconds, judged)

  // No second that's left out, or dropped for too high an efficiency, adds to any evidence, even
  // through its interval's average power.
  claim is_clear_of(records.left_out, result.used, judged, asked) by {
    dropped_time_adds_nothing(records.left_out, result.used, judged, asked)
  }

  // The engineer never sees a row with no time behind it, an impossible COP, or a mean load or
  // condenser temperature that's outside its own band.
  claim every condition, evidence in result.used {
    is_sound(evidence) and is_within(evidence, condition, asked)
  }

  // Nor a row that rests on a scrap of one of the meter's intervals, or has a COP under 0.5.
  claim every _, evidence in result.used { is_believable(evidence, records.operation.power.limit) }

  scale = Scale {
    interval_seconds: records.operation.power.limit,
    band_watts,
    condenser: records.condenser.map(_ => condenser_bands),
    left_out: records.left_out,
  }

  of_segments(records.segments(period), scale)
}

fn of_segments(segments: [Segment], scale: Scale) -> Account {
  claim result.used.values().sum(evidence => evidence.seconds)
      + result.left_out_seconds.values().sum()
      + result.excluded_seconds.values().sum()
      + result.flawed_seconds.values().sum()
    == segments.sum(seconds_in)
  claim is_by_condition(result.used, segments, scale)
  claim is_by_flaw(result.flawed_seconds, segments, scale)
  claim is_by_reason(result.excluded_seconds, segments)
  claim is_by_why(result.left_out_seconds, segments)
  claim every _, evidence in result.used { is_believable(evidence, scale.interval_seconds) }
  claim if are_plausible(segments) {
    every condition, evidence in result.used {
      is_sound(evidence) and is_within(evidence, condition, scale)
    }
  }

  intervals = evidence_by_interval(segments)
  implausible_ends = ends_of_implausible(segments)
  prove every heading: Heading, measure: Measure {
    total_under(segments, scale, heading, measure) == intervals.entry_list()
      .sum(interval => share(interval, implausible_ends, scale, heading, measure))
  } by {
    regroup(segments, intervals, implausible_ends, scale, heading, measure)
  }

  var flawed_seconds = Map<Flaw, Int>()
  used = evidence_by_condition(intervals.entry_list(), implausible_ends, scale, edit flawed_seconds)
  Account {
    used,
    left_out_seconds: seconds_by_why(segments),
    excluded_seconds: seconds_by_reason(segments),
    flawed_seconds,
  }
}

// The end of one of the meter's intervals, and what its usable seconds add up to.
type Interval = MapEntry<Second, Evidence>

// Puts each interval in its condition, or else adds its seconds to `flawed`.
//
// The meter only gives an interval's average power, so the cooling is averaged over the same
// interval before it picks a band. Otherwise a load that swings within an interval would make the
// chiller look better than it is at high loads, and worse at low ones.
fn evidence_by_condition(
  intervals: [Interval],
  implausible_ends: Set<Second>,
  scale: Scale,
  edit flawed: Map<Flaw, Int>,
) -> Map<Condition, Evidence> {
  claim result.values().sum(evidence => evidence.seconds) + flawed.values().sum()
    == intervals.sum(interval => interval.value.seconds) + (old flawed).values().sum()
  claim every condition: Condition, measure: Measure {
    amount_of(result.get(condition), measure) == intervals.sum(
      interval => share(
        interval,
        implausible_ends,
        scale,
        :used(condition.load, condition.condenser),
        measure,
      )
    )
  }

  claim every flaw: Flaw {
    (flawed.get(flaw) else 0) - ((old flawed).get(flaw) else 0)
      == intervals.sum(interval => share(interval, implausible_ends, scale, :flawed(flaw), :time))
  }

  claim every _, evidence in result { is_believable(evidence, scale.interval_seconds) }
  claim if are_sound(intervals) {
    every condition, evidence in result {
      is_sound(evidence) and is_within(evidence, condition, scale)
    }
  }

  var used = Map<Condition, Evidence>()
  for index, interval in intervals {
    invariant used.values().sum(evidence => evidence.seconds) + flawed.values().sum()
      == intervals[..index].sum(done => done.value.seconds) + (old flawed).values().sum()
    invariant every condition: Condition, measure: Measure {
      amount_of(used.get(condition), measure) == intervals[..index].sum(
        done => share(
          done,
          implausible_ends,
          scale,
          :used(condition.load, condition.condenser),
          measure,
        )
      )
    }

    invariant every flaw: Flaw {
      (flawed.get(flaw) else 0) - ((old flawed).get(flaw) else 0) == intervals[..index].sum(
        done => share(done, implausible_ends, scale, :flawed(flaw), :time)
      )
    }

    invariant every _, evidence in used { is_believable(evidence, scale.interval_seconds) }
    invariant if are_sound(intervals) {
      every condition, evidence in used {
        is_sound(evidence) and is_within(evidence, condition, scale)
      }
    }

    MapEntry { key: end, value: usable } = interval
    if usable.flaw(end, implausible_ends, scale) is some(flaw) {
      flawed.get_or_insert(flaw, 0) += usable.seconds
    } else {
      condition = usable.condition(scale)
      edit total = used.get_or_insert(condition, Evidence {})
      total.add(usable)
      prove if are_sound(intervals) { is_sound(total) and is_within(total, condition, scale) }
    }
  }

  used
}

// Each interval that has usable seconds, by its end.
fn evidence_by_interval(segments: [Segment]) -> Map<Second, Evidence> {
  claim result.values().sum(evidence => evidence.seconds) == segments.sum(usable_in)
  claim is_by_interval(result, segments)
  claim if are_plausible(segments) { result.values().all(is_sound) }

  var intervals = Map<Second, Evidence>()
  for index, segment in segments {
    invariant intervals.values().sum(evidence => evidence.seconds)
      == segments[..index].sum(usable_in)
    invariant is_by_interval(intervals, segments[..index])
    invariant if are_plausible(segments) {
      every _, interval in intervals { is_sound(interval) }
    }

    :usable(snapshot) = segment.verdict else continue
    intervals.get_or_insert(segment.interval_end, Evidence {})
      .add(evidence_of(snapshot, segment.span))
  }

  intervals
}

// The end of each interval that has a second whose efficiency is too high.
fn ends_of_implausible(segments: [Segment]) -> Set<Second> {
  claim every end: Second { result.has(end) == has_implausible(segments, end) }

  implausible = segments.filter(segment => segment.verdict is :excluded(:cop_too_high))
  Set.of(implausible.map(segment => segment.interval_end))
}

fn evidence_of(snapshot: Snapshot, span: Span) -> Evidence {
  claim result.seconds == span.end - span.start
  claim result.cooling_joules == align.cooling_of(snapshot) * (span.end - span.start)
  claim result.electric_joules == snapshot.watts * (span.end - span.start)
  claim result.condenser_total == (snapshot.condenser else 0) * (span.end - span.start)
  claim if align.is_plausible(snapshot) { is_sound(result) }

  seconds = span.seconds()
  Evidence {
    seconds,
    cooling_joules: i128(snapshot.cooling_watts()) * seconds,
    electric_joules: i128(snapshot.watts) * seconds,
    condenser_total: i128(snapshot.condenser else 0) * seconds,
  }
}

fn seconds_by_reason(segments: [Segment]) -> Map<Reason, Int> {
  claim result.values().sum()
    == segments.sum(seconds_in) - segments.sum(usable_in) - segments.sum(left_out_in)
  claim is_by_reason(result, segments)

  var totals = Map<Reason, Int>()
  for index, segment in segments {
    // The prover finds this by itself, but only after a long search.
    invariant totals.values().sum()
      == segments[..index].sum(seconds_in)
        - segments[..index].sum(usable_in)
        - segments[..index].sum(left_out_in)

    if segment.verdict is :excluded(reason) {
      totals.get_or_insert(reason, 0) += segment.span.seconds()
    }
  }

  totals
}

fn seconds_by_why(segments: [Segment]) -> Map<Text, Int> {
  claim result.values().sum() == segments.sum(left_out_in)
  claim is_by_why(result, segments)

  var totals = Map<Text, Int>()
  for segment in segments {
    if segment.verdict is :left_out(why) { totals.get_or_insert(why, 0) += segment.span.seconds() }
  }

  totals
}
