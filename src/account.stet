// Adds up a chiller's segments: the evidence in each condition, and the time lost for each reason.
// The terms that its claims use are in specs/account.stet.
part specs/account, proofs/account

import ./align { Reason, Records, Segment, Snapshot }
import ./degrees
import ./history { Limit, Second, Span }
import ./stretches { Stretch }

// Band n has the loads from n band widths up to, but not including, n + 1.
pub type Band = Int
pub type BandWatts = Int where it >= 1

// A band of load, with a band of condenser temperature if the chiller has a condenser point.
pub data Condition { load: Band, condenser: Band? = none }

// The bands that the meter's intervals are sorted into.
data Scale { band_watts: BandWatts, condenser: degrees.Bands? = none }

// `condenser_total` adds up each second's condenser reading, if there's a sensor.
pub data Evidence {
  seconds: Int = 0,
  cooling_joules: i128 = 0,
  electric_joules: i128 = 0,
  condenser_total: i128 = 0,
}

pub fn Evidence.mean_load_watts(self) -> Int { Int(@cooling_joules / @seconds) }

fn Evidence.condition(self, scale: Scale) -> Condition {
  claim if is_sound(self) { is_within(self, result, scale) }

  Condition {
    load: @mean_load_watts() / scale.band_watts,
    condenser: scale.condenser?.of_mean(@condenser_total, @seconds),
  }
}

fn Evidence.add(edit self, other: Evidence) {
  @seconds += other.seconds
  @cooling_joules += other.cooling_joules
  @electric_joules += other.electric_joules
  @condenser_total += other.condenser_total
}

// What excludes all the usable seconds of one of the meter's intervals. One that has several gets
// the first.
pub type Flaw = too_little_usable | partly_left_out | partly_cop_too_high | cop_too_low

// One of the meter's intervals: what its usable seconds add up to, and what spoils them, if
// anything.
data Interval { usable: Evidence, flaw: Flaw? }

// A chiller's period, ready to be cut into its meter's intervals. The segments stop at the period's
// edges, but an interval can be spoiled by a stretch that's beyond them.
data Timeline { segments: List<Segment>, interval_seconds: Limit, left_out: List<Stretch> = [] }

pub data Account {
  used: Map<Condition, Evidence>,
  left_out_seconds: Map<Text, Int> = Map(),  // by `why`
  excluded_seconds: Map<Reason, Int>,
  flawed_seconds: Map<Flaw, Int> = Map(),
}

pub fn Account.used_seconds(self) -> Int { @used.values().sum(evidence => evidence.seconds) }

pub fn of_period(
  records: Records,
  period: Span,
  band_watts: BandWatts,
  condenser_bands: degrees.Bands,
) -> Account {
  // Every second of the period is counted once.
  claim seconds_counted(result) == period.end - period.start

  // It's counted in its own condition or under its own reason, and its energy goes with it.
  spec asked = Scale {
    band_watts,
    condenser: if records.condenser is none { none } else { condenser_bands },
  }

  spec judged = Timeline {
    segments: records.segments(period),
    interval_seconds: records.operation.power.limit,
    left_out: records.left_out,
  }

  claim judged.is_by_condition(result.used, asked)
  claim judged.is_by_flaw(result.flawed_seconds, asked)
  claim is_by_reason(result.excluded_seconds, judged.segments)
  claim is_by_why(result.left_out_seconds, judged.segments)

  // No second that's left out, or dropped for too high an efficiency, adds to any evidence, even
  // through its interval's average power.
  claim judged.is_all_from_clear_time(result.used, asked) by {
    judged.dropped_time_adds_nothing(result.used, asked)
  }

  // The engineer never sees a row with no time behind it, an impossible COP, or a mean load or
  // condenser temperature that's outside its own band.
  claim every condition, evidence in result.used {
    is_sound(evidence) and is_within(evidence, condition, asked)
  }

  // Nor a row that rests on a scrap of one of the meter's intervals, or has a COP under 0.5.
  claim every _, evidence in result.used { is_believable(evidence, records.operation.power.limit) }

  timeline = Timeline {
    segments: records.segments(period),
    interval_seconds: records.operation.power.limit,
    left_out: records.left_out,
  }

  timeline.add_up(Scale { band_watts, condenser: records.condenser.map(_ => condenser_bands) })
}

fn Timeline.add_up(self, scale: Scale) -> Account {
  proved require align.are_in_order(@segments)
  claim seconds_counted(result) == @segments.sum(seconds_in)
  claim @is_by_condition(result.used, scale)
  claim @is_by_flaw(result.flawed_seconds, scale)
  claim is_by_reason(result.excluded_seconds, @segments)
  claim is_by_why(result.left_out_seconds, @segments)
  claim every _, evidence in result.used { is_believable(evidence, @interval_seconds) }
  claim if are_plausible(@segments) { are_sound_and_within(result.used, scale) }

  intervals = @intervals()
  Account {
    used: evidence_by_condition(intervals, scale),
    left_out_seconds: seconds_by_why(@segments),
    excluded_seconds: seconds_by_reason(@segments),
    flawed_seconds: seconds_by_flaw(intervals),
  }
}

// ## Judging the meter's intervals

// Each interval that has usable seconds.
fn Timeline.intervals(self) -> List<Interval> {
  proved require align.are_in_order(@segments)
  claim result.sum(interval => interval.usable.seconds) == @segments.sum(usable_in)
  claim every scale: Scale, heading: Heading, measure: Measure {
    @total_under(scale, heading, measure) == total_share(result, scale, heading, measure)
  }

  claim are_believable(result, @interval_seconds)
  claim if are_plausible(@segments) { are_sound(result) }

  too_high = spans_of_cop_too_high(@segments)
  by_end = evidence_by_interval(@segments)
  found = by_end.map((end, usable) => Interval { usable, flaw: @flaw_of(end, usable, too_high) })
  prove every scale: Scale, heading: Heading, measure: Measure {
    @total_under(scale, heading, measure) == total_share(found, scale, heading, measure)
  } by {
    @regroup(by_end, found, scale, heading, measure)
  }

  found
}

// The usable seconds of the interval up to `end` are charged its average power, so they're judged
// together, and have to be most of it. Any second of it that's left out is in that average too. So
// is one whose efficiency is too high, which may be a true rise in load.
fn Timeline.flaw_of(self, end: Second, usable: Evidence, too_high: [Span]) -> Flaw? {
  proved require are_spans_of_cop_too_high(too_high, @segments)
  claim result == @flaw_for(end, usable.seconds, usable.cooling_joules, usable.electric_joules)

  if 4 * usable.seconds < 3 * @interval_seconds { return :too_little_usable }
  whole = Span { start: end - @interval_seconds, end }
  if stretches.overlap(@left_out, whole) { return :partly_left_out }
  if history.overlap(too_high, whole) { return :partly_cop_too_high }
  if 2 * usable.cooling_joules < usable.electric_joules { return :cop_too_low }
  none
}

fn spans_of_cop_too_high(segments: [Segment]) -> List<Span> {
  proved require align.are_in_order(segments)
  claim are_spans_of_cop_too_high(result, segments)

  segments
    .filter(segment => segment.verdict is :excluded(:cop_too_high))
    .map(segment => segment.span)
}

// What each interval's usable seconds add up to, by its end.
fn evidence_by_interval(segments: [Segment]) -> Map<Second, Evidence> {
  claim result.values().sum(evidence => evidence.seconds) == segments.sum(usable_in)
  claim is_by_interval(result, segments)
  claim if are_plausible(segments) { result.values().all(is_sound) }

  var intervals = Map<Second, Evidence>()
  for index, segment in segments {
    invariant intervals.values().sum(evidence => evidence.seconds)
      == segments[..index].sum(usable_in)
    invariant is_by_interval(intervals, segments[..index])
    invariant if are_plausible(segments) {
      every _, interval in intervals { is_sound(interval) }
    }

    :usable(snapshot, end) = segment.verdict else continue
    intervals.get_or_insert(end, Evidence {}).add(evidence_of(snapshot, segment.span))
  }

  intervals
}

fn evidence_of(snapshot: Snapshot, span: Span) -> Evidence {
  claim result.seconds == span.end - span.start
  claim result.cooling_joules == align.cooling_of(snapshot) * (span.end - span.start)
  claim result.electric_joules == snapshot.watts * (span.end - span.start)
  claim result.condenser_total == (snapshot.condenser else 0) * (span.end - span.start)
  claim if align.is_plausible(snapshot) { is_sound(result) }

  seconds = span.seconds()
  Evidence {
    seconds,
    cooling_joules: i128(snapshot.cooling_watts()) * seconds,
    electric_joules: i128(snapshot.watts) * seconds,
    condenser_total: i128(snapshot.condenser else 0) * seconds,
  }
}

// ## The totals

// The meter only gives an interval's average power, so the cooling is averaged over the same
// interval before it picks a band. Otherwise a load that swings within an interval would make the
// chiller look better than it is at high loads, and worse at low ones.
fn evidence_by_condition(intervals: [Interval], scale: Scale) -> Map<Condition, Evidence> {
  claim result.values().sum(evidence => evidence.seconds) == intervals.sum(unflawed_in)
  claim has_shares_of(result, intervals, scale)
  claim are_as_believable(result, intervals)
  claim if are_sound(intervals) { are_sound_and_within(result, scale) }

  var used = Map<Condition, Evidence>()
  for index, interval in intervals {
    invariant used.values().sum(evidence => evidence.seconds) == intervals[..index].sum(unflawed_in)
    invariant has_shares_of(used, intervals[..index], scale)
    invariant are_as_believable(used, intervals)
    invariant if are_sound(intervals) { are_sound_and_within(used, scale) }

    if interval.flaw is not none { continue }
    condition = interval.usable.condition(scale)
    edit total = used.get_or_insert(condition, Evidence {})
    total.add(interval.usable)
    prove if are_sound(intervals) { is_sound(total) and is_within(total, condition, scale) }
  }

  used
}

fn seconds_by_flaw(intervals: [Interval]) -> Map<Flaw, Int> {
  claim result.values().sum()
    == intervals.sum(interval => interval.usable.seconds) - intervals.sum(unflawed_in)
  claim every scale: Scale, flaw: Flaw {
    (result.get(flaw) else 0) == total_share(intervals, scale, :flawed(flaw), :time)
  }

  var totals = Map<Flaw, Int>()
  for interval in intervals {
    if interval.flaw is some(flaw) { totals.get_or_insert(flaw, 0) += interval.usable.seconds }
  }

  totals
}

fn seconds_by_reason(segments: [Segment]) -> Map<Reason, Int> {
  claim result.values().sum()
    == segments.sum(seconds_in) - segments.sum(usable_in) - segments.sum(left_out_in)
  claim is_by_reason(result, segments)

  var totals = Map<Reason, Int>()
  for index, segment in segments {
    // The prover finds this by itself, but only after a long search.
    invariant totals.values().sum()
      == segments[..index].sum(seconds_in)
        - segments[..index].sum(usable_in)
        - segments[..index].sum(left_out_in)

    if segment.verdict is :excluded(reason) {
      totals.get_or_insert(reason, 0) += segment.span.seconds()
    }
  }

  totals
}

fn seconds_by_why(segments: [Segment]) -> Map<Text, Int> {
  claim result.values().sum() == segments.sum(left_out_in)
  claim is_by_why(result, segments)

  var totals = Map<Text, Int>()
  for segment in segments {
    if segment.verdict is :left_out(why) { totals.get_or_insert(why, 0) += segment.span.seconds() }
  }

  totals
}
