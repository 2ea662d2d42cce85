// The rules for adding up, as account.stet's claims state them. None of this runs.
part of account

spec fn seconds_in(segment: Segment) -> Int { segment.span.end - segment.span.start }

spec fn usable_in(segment: Segment) -> Int {
  if segment.verdict is :usable(_) { seconds_in(segment) } else { 0 }
}

spec fn left_out_in(segment: Segment) -> Int {
  if segment.verdict is :left_out(_) { seconds_in(segment) } else { 0 }
}

// The four things that evidence adds up.
spec type Measure = time | cooling | electricity | warmth

spec fn amount_in(segment: Segment, measure: Measure) -> Int {
  :usable(snapshot) = segment.verdict else return 0
  match measure {
    :time => seconds_in(segment)
    :cooling => align.cooling_of(snapshot) * seconds_in(segment)
    :electricity => snapshot.watts * seconds_in(segment)
    :warmth => (snapshot.condenser else 0) * seconds_in(segment)
  }
}

spec fn amount_of(found: Evidence?, measure: Measure) -> Int {
  evidence = found else return 0
  match measure {
    :time => evidence.seconds
    :cooling => evidence.cooling_joules
    :electricity => evidence.electric_joules
    :warmth => evidence.condenser_total
  }
}

spec fn interval_total(segments: [Segment], end: Int, measure: Measure) -> Int {
  segments.sum(segment => if segment.interval_end == end { amount_in(segment, measure) } else { 0 })
}

spec fn is_partly_left_out(end: Int, scale: Scale) -> Bool {
  any second in end - scale.interval_seconds..end { stretches.has(scale.left_out, second) }
}

// Whether some of the meter's interval up to `end` has too high an efficiency.
spec fn has_implausible(segments: [Segment], end: Int) -> Bool {
  any segment in segments {
    segment.interval_end == end and segment.verdict is :excluded(:cop_too_high)
  }
}

// Where an interval's usable seconds are counted.
spec type Heading = used(load: Int, condenser: Int?) | flawed(Flaw)

// They're in the bands of their average load and condenser temperature, if they're at least 75% of
// the interval, none of it is left out or too efficient, and their COP is at least 0.5.
spec fn heading_for(
  end: Int,
  is_partly_implausible: Bool,
  seconds: Int,
  cooling: Int,
  electricity: Int,
  warmth: Int,
  scale: Scale,
) -> Heading {
  if 100 * seconds < 75 * scale.interval_seconds { return :flawed(:too_little_usable) }
  if is_partly_left_out(end, scale) { return :flawed(:partly_left_out) }
  if is_partly_implausible { return :flawed(:partly_cop_too_high) }
  if 10 * cooling < 5 * electricity { return :flawed(:cop_too_low) }
  :used(cooling / seconds / scale.band_watts, scale.condenser?.band_for(warmth, seconds))
}

spec fn heading_of(segments: [Segment], end: Int, scale: Scale) -> Heading {
  heading_for(
    end,
    has_implausible(segments, end),
    interval_total(segments, end, :time),
    interval_total(segments, end, :cooling),
    interval_total(segments, end, :electricity),
    interval_total(segments, end, :warmth),
    scale,
  )
}

// What one of `segments` adds under `heading`.
spec fn part_of(
  segment: Segment,
  segments: [Segment],
  scale: Scale,
  heading: Heading,
  measure: Measure,
) -> Int {
  is_under = heading_of(segments, segment.interval_end, scale) == heading
  if is_under { amount_in(segment, measure) } else { 0 }
}

spec fn total_under(segments: [Segment], scale: Scale, heading: Heading, measure: Measure) -> Int {
  segments.sum(segment => part_of(segment, segments, scale, heading, measure))
}

// Whether each condition has the time, energy and condenser readings of just the usable segments
// in that condition.
spec fn is_by_condition(used: Map<Condition, Evidence>, segments: [Segment], scale: Scale) -> Bool {
  every condition: Condition, measure: Measure {
    amount_of(used.get(condition), measure)
      == total_under(segments, scale, :used(condition.load, condition.condenser), measure)
  }
}

// Whether all of the evidence is from segments that have no time that's left out, and whose power
// values have none either, nor any that was dropped for too high an efficiency.
spec fn is_clear_of(
  left_out: [Stretch],
  used: Map<Condition, Evidence>,
  segments: [Segment],
  scale: Scale,
) -> Bool {
  every condition: Condition, measure: Measure {
    amount_of(used.get(condition), measure)
      == segments
        .filter(segment => is_clear(segment, segments, left_out, scale.interval_seconds))
        .sum(
          segment => part_of(
            segment,
            segments,
            scale,
            :used(condition.load, condition.condenser),
            measure,
          )
        )
  }
}

spec fn is_clear(
  segment: Segment,
  segments: [Segment],
  left_out: [Stretch],
  interval_seconds: Int,
) -> Bool {
  not has_implausible(segments, segment.interval_end) and every stretch in left_out {
    is_apart(stretch.span, segment.span.start, segment.span.end)
      and is_apart(stretch.span, segment.interval_end - interval_seconds, segment.interval_end)
  }
}

spec fn is_apart(span: Span, start: Int, end: Int) -> Bool {
  span.end <= start or end <= span.start
}

spec fn is_sound(evidence: Evidence) -> Bool {
  evidence.seconds > 0 and 0 < evidence.cooling_joules <= 20 * evidence.electric_joules
}

spec fn is_believable(evidence: Evidence, interval_seconds: Int) -> Bool {
  4 * evidence.seconds >= 3 * interval_seconds
    and evidence.electric_joules <= 2 * evidence.cooling_joules
}

spec fn is_within(evidence: Evidence, condition: Condition, scale: Scale) -> Bool {
  has_load(evidence, condition.load, scale.band_watts)
    and if scale.condenser is some(bands) {
      condition.condenser is some(band)
        and bands.has_mean(band, evidence.condenser_total, evidence.seconds)
    } else {
      condition.condenser is none
    }
}

spec fn has_load(evidence: Evidence, band: Int, band_watts: Int) -> Bool {
  band * band_watts * evidence.seconds
    <= evidence.cooling_joules
    < (band + 1) * band_watts * evidence.seconds
}

spec fn are_plausible(segments: [Segment]) -> Bool {
  every segment in segments {
    if segment.verdict is :usable(snapshot) { align.is_plausible(snapshot) }
  }
}

spec fn excluded_for(reason: Reason, segments: [Segment]) -> Int {
  segments.sum(segment => if segment.verdict == :excluded(reason) {
    seconds_in(segment)
  } else {
    0
  })
}

// Whether each reason has just the segments that it excludes.
spec fn is_by_reason(totals: Map<Reason, Int>, segments: [Segment]) -> Bool {
  every reason: Reason {
    (totals.get(reason) else 0) == excluded_for(reason, segments)
  }
}

// Whether each flaw has the usable seconds of just the intervals that it excludes.
spec fn is_by_flaw(totals: Map<Flaw, Int>, segments: [Segment], scale: Scale) -> Bool {
  every flaw: Flaw {
    (totals.get(flaw) else 0) == total_under(segments, scale, :flawed(flaw), :time)
  }
}

// Whether each `why` has just the segments that are left out for it.
spec fn is_by_why(totals: Map<Text, Int>, segments: [Segment]) -> Bool {
  every why: Text {
    (totals.get(why) else 0) == segments.sum(segment => if segment.verdict == :left_out(why) {
      seconds_in(segment)
    } else {
      0
    })
  }
}

// What an interval adds under `heading`.
spec fn share(
  interval: Interval,
  implausible_ends: Set<Second>,
  scale: Scale,
  heading: Heading,
  measure: Measure,
) -> Int {
  Evidence { seconds, cooling_joules, electric_joules, condenser_total } = interval.value
  own = heading_for(
    interval.key,
    implausible_ends.has(interval.key),
    seconds,
    cooling_joules,
    electric_joules,
    condenser_total,
    scale,
  )
  if own == heading { amount_of(interval.value, measure) } else { 0 }
}

spec fn are_sound(intervals: [Interval]) -> Bool {
  every interval in intervals { is_sound(interval.value) }
}

spec fn is_by_interval(intervals: Map<Second, Evidence>, segments: [Segment]) -> Bool {
  segments.all(segment => segment.verdict is not :usable(_) or intervals.has(segment.interval_end))
    and every end: Second, measure: Measure {
      amount_of(intervals.get(end), measure) == interval_total(segments, end, measure)
    }
}
