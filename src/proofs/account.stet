part of account

// Adding up a heading by intervals gives the same as adding it up by segments. They're the sums by
// rows and by columns of a table that has each segment's part in its own interval's row.
proof fn Timeline.regroup(
  self,
  by_end: Map<Second, Evidence>,
  intervals: [Interval],
  scale: Scale,
  heading: Heading,
  measure: Measure,
) {
  require is_by_interval(by_end, @segments)
  require intervals == by_end.entry_list().map(row => @interval_for(row))
  claim @total_under(scale, heading, measure) == total_share(intervals, scale, heading, measure)

  rows = by_end.entry_list()
  prove every row in rows {
    share(@interval_for(row), scale, heading, measure)
      == @segments.sum(segment => @cell(row.key, segment, scale, heading, measure))
  } by {
    prove amount_of(row.value, :time) == interval_total(@segments, row.key, :time)
    prove amount_of(row.value, :cooling) == interval_total(@segments, row.key, :cooling)
    prove amount_of(row.value, :electricity) == interval_total(@segments, row.key, :electricity)
    prove amount_of(row.value, :warmth) == interval_total(@segments, row.key, :warmth)
    cases @heading_of(row.key, scale) == heading
  }

  prove every segment in @segments {
    @part_of(segment, scale, heading, measure)
      == rows.sum(row => @cell(row.key, segment, scale, heading, measure))
  } by {
    if rows.find_where(row => is_in_interval(segment, row.key)) is some(at) {
      sum_differs_at(rows, at, row => @cell(row.key, segment, scale, heading, measure), _ => 0)
    }
  }

  sum_by_rows_or_columns(
    rows,
    @segments,
    (row, segment) => @cell(row.key, segment, scale, heading, measure),
    row => share(@interval_for(row), scale, heading, measure),
    segment => @part_of(segment, scale, heading, measure),
  )
}

spec fn Timeline.interval_for(self, row: MapEntry<Second, Evidence>) -> Interval {
  Evidence { seconds, cooling_joules, electric_joules, .. } = row.value
  Interval { usable: row.value, flaw: @flaw_for(row.key, seconds, cooling_joules, electric_joules) }
}

spec fn Timeline.cell(
  self,
  end: Int,
  segment: Segment,
  scale: Scale,
  heading: Heading,
  measure: Measure,
) -> Int {
  if is_in_interval(segment, end) { @part_of(segment, scale, heading, measure) } else { 0 }
}

proof fn Timeline.dropped_time_adds_nothing(self, used: Map<Condition, Evidence>, scale: Scale) {
  require @is_by_condition(used, scale)
  require every segment in @segments, stretch in @left_out {
    if segment.verdict is :usable(_, _) {
      is_apart(stretch.span, segment.span.start, segment.span.end)
    }
  }

  claim @is_all_from_clear_time(used, scale)

  // A span and an interval that overlap share the first second of one or the other.
  prove every stretch in @left_out, end: Int {
    if not @is_partly_left_out(end) { is_apart(stretch.span, end - @interval_seconds, end) }
  } by {
    prove stretches.has(@left_out, stretch.span.start)
  }

  prove every segment in @segments, end: Int {
    if segment.verdict is :excluded(:cop_too_high) and not @is_partly_cop_too_high(end) {
      is_apart(segment.span, end - @interval_seconds, end)
    }
  } by {
    prove if segment.verdict is :excluded(:cop_too_high) {
      has_cop_too_high(@segments, segment.span.start)
    }
  }
}
