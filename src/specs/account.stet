// The rules for adding up, as account.stet's claims state them. None of this runs.
part of account

spec fn seconds_counted(account: Account) -> Int {
  account.used.values().sum(evidence => evidence.seconds)
    + account.left_out_seconds.values().sum()
    + account.excluded_seconds.values().sum()
    + account.flawed_seconds.values().sum()
}

spec fn seconds_in(segment: Segment) -> Int { segment.span.end - segment.span.start }

spec fn usable_in(segment: Segment) -> Int {
  if segment.verdict is :usable(_, _) { seconds_in(segment) } else { 0 }
}

spec fn left_out_in(segment: Segment) -> Int {
  if segment.verdict is :left_out(_) { seconds_in(segment) } else { 0 }
}

// The four things that evidence adds up.
spec type Measure = time | cooling | electricity | warmth

spec fn amount_in(segment: Segment, measure: Measure) -> Int {
  :usable(snapshot, _) = segment.verdict else return 0
  match measure {
    :time => seconds_in(segment)
    :cooling => align.cooling_of(snapshot) * seconds_in(segment)
    :electricity => snapshot.watts * seconds_in(segment)
    :warmth => (snapshot.condenser else 0) * seconds_in(segment)
  }
}

spec fn amount_of(found: Evidence?, measure: Measure) -> Int {
  evidence = found else return 0
  match measure {
    :time => evidence.seconds
    :cooling => evidence.cooling_joules
    :electricity => evidence.electric_joules
    :warmth => evidence.condenser_total
  }
}

spec fn is_in_interval(segment: Segment, end: Int) -> Bool {
  segment.verdict is :usable(_, own_end) and own_end == end
}

spec fn interval_total(segments: [Segment], end: Int, measure: Measure) -> Int {
  segments.sum(segment => if is_in_interval(segment, end) {
    amount_in(segment, measure)
  } else {
    0
  })
}

spec fn Timeline.is_partly_left_out(self, end: Int) -> Bool {
  any second in end - @interval_seconds..end { stretches.has(@left_out, second) }
}

spec fn has_cop_too_high(segments: [Segment], second: Int) -> Bool {
  any segment in segments {
    segment.verdict is :excluded(:cop_too_high) and segment.span.start <= second < segment.span.end
  }
}

spec fn Timeline.is_partly_cop_too_high(self, end: Int) -> Bool {
  any second in end - @interval_seconds..end { has_cop_too_high(@segments, second) }
}

spec fn are_spans_of_cop_too_high(spans: [Span], segments: [Segment]) -> Bool {
  history.are_in_order(spans) and every second: Int {
    history.covers(spans, second) == has_cop_too_high(segments, second)
  }
}

// An interval's usable seconds have no flaw if they're at least 75% of it, none of it is left out
// or too efficient, and their COP is at least 0.5.
spec fn Timeline.flaw_for(self, end: Int, seconds: Int, cooling: Int, electricity: Int) -> Flaw? {
  if 100 * seconds < 75 * @interval_seconds { return :too_little_usable }
  if @is_partly_left_out(end) { return :partly_left_out }
  if @is_partly_cop_too_high(end) { return :partly_cop_too_high }
  if 10 * cooling < 5 * electricity { return :cop_too_low }
  none
}

// Where an interval's usable seconds are counted.
spec type Heading = used(load: Int, condenser: Int?) | flawed(Flaw)

// With no flaw, they're in the bands of their average load and condenser temperature.
spec fn heading_for(flaw: Flaw?, seconds: Int, cooling: Int, warmth: Int, scale: Scale) -> Heading {
  if flaw is some(found) { return :flawed(found) }
  load = if seconds == 0 { 0 } else { cooling / seconds }
  :used(load / scale.band_watts, scale.condenser?.band_for(warmth, seconds))
}

spec fn Timeline.heading_of(self, end: Int, scale: Scale) -> Heading {
  seconds = interval_total(@segments, end, :time)
  cooling = interval_total(@segments, end, :cooling)
  flaw = @flaw_for(end, seconds, cooling, interval_total(@segments, end, :electricity))
  heading_for(flaw, seconds, cooling, interval_total(@segments, end, :warmth), scale)
}

// What one of the segments adds under `heading`.
spec fn Timeline.part_of(
  self,
  segment: Segment,
  scale: Scale,
  heading: Heading,
  measure: Measure,
) -> Int {
  :usable(_, end) = segment.verdict else return 0
  if @heading_of(end, scale) == heading { amount_in(segment, measure) } else { 0 }
}

spec fn Timeline.total_under(self, scale: Scale, heading: Heading, measure: Measure) -> Int {
  @segments.sum(segment => @part_of(segment, scale, heading, measure))
}

// Whether each condition has the time, energy and condenser readings of just the usable segments
// in that condition.
spec fn Timeline.is_by_condition(self, used: Map<Condition, Evidence>, scale: Scale) -> Bool {
  every condition: Condition, measure: Measure {
    amount_of(used.get(condition), measure)
      == @total_under(scale, :used(condition.load, condition.condenser), measure)
  }
}

// Whether all of the evidence is from segments that have no time that's left out, and whose power
// values have none either, nor any that was dropped for too high an efficiency.
spec fn Timeline.is_all_from_clear_time(
  self,
  used: Map<Condition, Evidence>,
  scale: Scale,
) -> Bool {
  every condition: Condition, measure: Measure {
    heading: Heading = :used(condition.load, condition.condenser)
    amount_of(used.get(condition), measure) == @segments
      .filter(segment => @is_clear(segment))
      .sum(segment => @part_of(segment, scale, heading, measure))
  }
}

spec fn Timeline.is_clear(self, segment: Segment) -> Bool {
  :usable(_, end) = segment.verdict else return false
  (every stretch in @left_out {
    is_apart(stretch.span, segment.span.start, segment.span.end)
      and is_apart(stretch.span, end - @interval_seconds, end)
  })
    and every other in @segments {
      if other.verdict is :excluded(:cop_too_high) {
        is_apart(other.span, end - @interval_seconds, end)
      }
    }
}

spec fn is_apart(span: Span, start: Int, end: Int) -> Bool {
  span.end <= start or end <= span.start
}

spec fn is_sound(evidence: Evidence) -> Bool {
  evidence.seconds > 0 and 0 < evidence.cooling_joules <= 20 * evidence.electric_joules
}

spec fn is_believable(evidence: Evidence, interval_seconds: Int) -> Bool {
  4 * evidence.seconds >= 3 * interval_seconds
    and evidence.electric_joules <= 2 * evidence.cooling_joules
}

spec fn is_within(evidence: Evidence, condition: Condition, scale: Scale) -> Bool {
  has_load(evidence, condition.load, scale.band_watts)
    and if scale.condenser is some(bands) {
      condition.condenser is some(band)
        and bands.has_mean(band, evidence.condenser_total, evidence.seconds)
    } else {
      condition.condenser is none
    }
}

spec fn are_sound_and_within(used: Map<Condition, Evidence>, scale: Scale) -> Bool {
  every condition, evidence in used { is_sound(evidence) and is_within(evidence, condition, scale) }
}

spec fn has_load(evidence: Evidence, band: Int, band_watts: Int) -> Bool {
  band * band_watts * evidence.seconds
    <= evidence.cooling_joules
    < (band + 1) * band_watts * evidence.seconds
}

spec fn are_plausible(segments: [Segment]) -> Bool {
  every segment in segments {
    if segment.verdict is :usable(snapshot, _) { align.is_plausible(snapshot) }
  }
}

spec fn excluded_for(reason: Reason, segments: [Segment]) -> Int {
  segments.sum(segment => if segment.verdict == :excluded(reason) {
    seconds_in(segment)
  } else {
    0
  })
}

// Whether each reason has just the segments that it excludes.
spec fn is_by_reason(totals: Map<Reason, Int>, segments: [Segment]) -> Bool {
  every reason: Reason {
    (totals.get(reason) else 0) == excluded_for(reason, segments)
  }
}

// Whether each flaw has the usable seconds of just the intervals that it excludes.
spec fn Timeline.is_by_flaw(self, totals: Map<Flaw, Int>, scale: Scale) -> Bool {
  every flaw: Flaw {
    (totals.get(flaw) else 0) == @total_under(scale, :flawed(flaw), :time)
  }
}

// Whether each `why` has just the segments that are left out for it.
spec fn is_by_why(totals: Map<Text, Int>, segments: [Segment]) -> Bool {
  every why: Text {
    (totals.get(why) else 0) == segments.sum(segment => if segment.verdict == :left_out(why) {
      seconds_in(segment)
    } else {
      0
    })
  }
}

// ## The same totals by intervals, which is how the code finds them

// What an interval adds under `heading`.
spec fn share(interval: Interval, scale: Scale, heading: Heading, measure: Measure) -> Int {
  Evidence { seconds, cooling_joules, condenser_total, .. } = interval.usable
  own = heading_for(interval.flaw, seconds, cooling_joules, condenser_total, scale)
  if own == heading { amount_of(interval.usable, measure) } else { 0 }
}

spec fn total_share(
  intervals: [Interval],
  scale: Scale,
  heading: Heading,
  measure: Measure,
) -> Int {
  intervals.sum(interval => share(interval, scale, heading, measure))
}

spec fn has_shares_of(used: Map<Condition, Evidence>, intervals: [Interval], scale: Scale) -> Bool {
  every condition: Condition, measure: Measure {
    amount_of(used.get(condition), measure)
      == total_share(intervals, scale, :used(condition.load, condition.condenser), measure)
  }
}

spec fn unflawed_in(interval: Interval) -> Int {
  if interval.flaw is none { interval.usable.seconds } else { 0 }
}

spec fn are_sound(intervals: [Interval]) -> Bool {
  every interval in intervals { is_sound(interval.usable) }
}

spec fn are_believable(intervals: [Interval], interval_seconds: Int) -> Bool {
  every interval in intervals {
    if interval.flaw is none { is_believable(interval.usable, interval_seconds) }
  }
}

spec fn are_as_believable(used: Map<Condition, Evidence>, intervals: [Interval]) -> Bool {
  every interval_seconds: Limit {
    if are_believable(intervals, interval_seconds) {
      every _, evidence in used { is_believable(evidence, interval_seconds) }
    }
  }
}

spec fn is_by_interval(intervals: Map<Second, Evidence>, segments: [Segment]) -> Bool {
  segments.all(segment => if segment.verdict is :usable(_, end) {
    intervals.has(end)
  } else {
    true
  })
    and every end: Second, measure: Measure {
      amount_of(intervals.get(end), measure) == interval_total(segments, end, measure)
    }
}
