part of account

// Adding up a heading by intervals gives the same as adding it up by stretches. They're the sums by
// rows and by columns of a table that has each stretch's part in its own interval's row.
proof fn regroup(
  stretches: [Stretch],
  intervals: Map<Second, Evidence>,
  implausible_ends: Set<Second>,
  scale: Scale,
  heading: Heading,
  measure: Measure,
) {
  require is_by_interval(intervals, stretches)
  require every end: Second { implausible_ends.has(end) == has_implausible(stretches, end) }
  claim total_under(stretches, scale, heading, measure) == intervals.entry_list()
    .sum(interval => share(interval, implausible_ends, scale, heading, measure))

  rows = intervals.entry_list()
  prove every row in rows {
    share(row, implausible_ends, scale, heading, measure)
      == stretches.sum(stretch => cell(row.key, stretch, stretches, scale, heading, measure))
  } by {
    prove amount_of(row.value, :time) == interval_total(stretches, row.key, :time)
    prove amount_of(row.value, :cooling) == interval_total(stretches, row.key, :cooling)
    prove amount_of(row.value, :electricity) == interval_total(stretches, row.key, :electricity)
    prove amount_of(row.value, :warmth) == interval_total(stretches, row.key, :warmth)
    cases heading_of(stretches, row.key, scale) == heading
  }

  prove every stretch in stretches {
    part_of(stretch, stretches, scale, heading, measure)
      == rows.sum(row => cell(row.key, stretch, stretches, scale, heading, measure))
  } by {
    if rows.find_where(row => row.key == stretch.interval_end) is some(at) {
      sum_differs_at(
        rows,
        at,
        row => cell(row.key, stretch, stretches, scale, heading, measure),
        _ => 0,
      )
    }
  }

  sum_by_rows_or_columns(
    rows,
    stretches,
    (row, stretch) => cell(row.key, stretch, stretches, scale, heading, measure),
    row => share(row, implausible_ends, scale, heading, measure),
    stretch => part_of(stretch, stretches, scale, heading, measure),
  )
}

spec fn cell(
  end: Int,
  stretch: Stretch,
  stretches: [Stretch],
  scale: Scale,
  heading: Heading,
  measure: Measure,
) -> Int {
  if stretch.interval_end == end { part_of(stretch, stretches, scale, heading, measure) } else { 0 }
}

proof fn dropped_time_adds_nothing(
  left_out: [Omission],
  used: Map<Condition, Evidence>,
  stretches: [Stretch],
  scale: Scale,
) {
  require scale.left_out == left_out, is_by_condition(used, stretches, scale)
  require every stretch in stretches, omission in left_out {
    if stretch.verdict is :usable(_) {
      is_apart(omission.span, stretch.span.start, stretch.span.end)
    }
  }

  claim is_clear_of(left_out, used, stretches, scale)

  // An omission and an interval that overlap share the first second of one or the other.
  prove every omission in left_out, end: Int {
    if not is_partly_left_out(end, scale) {
      is_apart(omission.span, end - scale.interval_seconds, end)
    }
  } by {
    prove omissions.has(scale.left_out, omission.span.start)
  }

  prove every heading: Heading, measure: Measure {
    if heading is :used(_, _) {
      total_under(stretches, scale, heading, measure)
        == stretches
          .filter(stretch => is_clear(stretch, stretches, left_out, scale.interval_seconds))
          .sum(stretch => part_of(stretch, stretches, scale, heading, measure))
    }
  }
}
