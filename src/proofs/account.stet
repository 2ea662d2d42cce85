part of account

// Adding up a heading by intervals gives the same as adding it up by segments. They're the sums by
// rows and by columns of a table that has each segment's part in its own interval's row.
proof fn regroup(
  segments: [Segment],
  intervals: Map<Second, Evidence>,
  implausible_ends: Set<Second>,
  scale: Scale,
  heading: Heading,
  measure: Measure,
) {
  require is_by_interval(intervals, segments)
  require every end: Second { implausible_ends.has(end) == has_implausible(segments, end) }
  claim total_under(segments, scale, heading, measure) == intervals.entry_list()
    .sum(interval => share(interval, implausible_ends, scale, heading, measure))

  rows = intervals.entry_list()
  prove every row in rows {
    share(row, implausible_ends, scale, heading, measure)
      == segments.sum(segment => cell(row.key, segment, segments, scale, heading, measure))
  } by {
    prove amount_of(row.value, :time) == interval_total(segments, row.key, :time)
    prove amount_of(row.value, :cooling) == interval_total(segments, row.key, :cooling)
    prove amount_of(row.value, :electricity) == interval_total(segments, row.key, :electricity)
    prove amount_of(row.value, :warmth) == interval_total(segments, row.key, :warmth)
    cases heading_of(segments, row.key, scale) == heading
  }

  prove every segment in segments {
    part_of(segment, segments, scale, heading, measure)
      == rows.sum(row => cell(row.key, segment, segments, scale, heading, measure))
  } by {
    if rows.find_where(row => row.key == segment.interval_end) is some(at) {
      sum_differs_at(
        rows,
        at,
        row => cell(row.key, segment, segments, scale, heading, measure),
        _ => 0,
      )
    }
  }

  sum_by_rows_or_columns(
    rows,
    segments,
    (row, segment) => cell(row.key, segment, segments, scale, heading, measure),
    row => share(row, implausible_ends, scale, heading, measure),
    segment => part_of(segment, segments, scale, heading, measure),
  )
}

spec fn cell(
  end: Int,
  segment: Segment,
  segments: [Segment],
  scale: Scale,
  heading: Heading,
  measure: Measure,
) -> Int {
  if segment.interval_end == end { part_of(segment, segments, scale, heading, measure) } else { 0 }
}

proof fn dropped_time_adds_nothing(
  left_out: [Stretch],
  used: Map<Condition, Evidence>,
  segments: [Segment],
  scale: Scale,
) {
  require scale.left_out == left_out, is_by_condition(used, segments, scale)
  require every segment in segments, stretch in left_out {
    if segment.verdict is :usable(_) {
      is_apart(stretch.span, segment.span.start, segment.span.end)
    }
  }

  claim is_clear_of(left_out, used, segments, scale)

  // A stretch and an interval that overlap share the first second of one or the other.
  prove every stretch in left_out, end: Int {
    if not is_partly_left_out(end, scale) {
      is_apart(stretch.span, end - scale.interval_seconds, end)
    }
  } by {
    prove stretches.has(scale.left_out, stretch.span.start)
  }

  prove every heading: Heading, measure: Measure {
    if heading is :used(_, _) {
      total_under(segments, scale, heading, measure)
        == segments
          .filter(segment => is_clear(segment, segments, left_out, scale.interval_seconds))
          .sum(segment => part_of(segment, segments, scale, heading, measure))
    }
  }
}
