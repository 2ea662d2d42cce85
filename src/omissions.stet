// The time that the engineer leaves out of one chiller's evidence. A list of omissions is in the
// plant file's order, which needn't be that of time, and they may overlap.
import ./history { History, Second, Span }

pub data Omission { span: Span, why: Text }

// Why a second is left out, if it is, and the first second at which that may be different.
pub data HeldWhy { why: Text?, until: Second }

pub spec fn has(left_out: [Omission], second: Int) -> Bool {
  any omission in left_out { omission.span.start <= second < omission.span.end }
}

// Whether `why` is that of the first omission that has `second`.
pub spec fn gives(left_out: [Omission], second: Int, why: Str) -> Bool {
  any index, omission in left_out {
    omission.span.start <= second < omission.span.end
      and omission.why == why
      and not has(left_out[..index], second)
  }
}

// Whether the reading of `sensor` that holds at `second` was taken in time that's left out.
pub spec fn has_reading(left_out: [Omission], sensor: History, second: Int) -> Bool {
  any index, reading in sensor.readings {
    sensor.holds(index, second) and has(left_out, reading.at)
  }
}

pub spec fn HeldWhy.is_true_of(self, left_out: [Omission], second: Int) -> Bool {
  if @why is some(why) { gives(left_out, second, why) } else { not has(left_out, second) }
}

pub fn at(left_out: [Omission], second: Second) -> HeldWhy {
  require second < Int.max_value()
  claim result.until > second
  claim every held in second..result.until { result.is_true_of(left_out, held) }

  var until = Int.max_value()
  for omission in left_out {
    if second < omission.span.start {
      until = min(until, omission.span.start)
    } else if second < omission.span.end {
      return HeldWhy { why: omission.why, until: min(until, omission.span.end) }
    }
  }

  HeldWhy { why: none, until }
}

// Whether any second of `span` is left out.
pub fn overlap(left_out: [Omission], span: Span) -> Bool {
  claim result == any second in span.start..span.end { has(left_out, second) }

  prove every omission in left_out { has(left_out, omission.span.start) }

  left_out.any(omission => omission.span.start < span.end and span.start < omission.span.end)
}

// Whether `times` are all left out, and have each left-out reading of `sensor` that holds later, in
// time that isn't.
pub spec fn are_held_over(times: Set<Second>, left_out: [Omission], sensor: History) -> Bool {
  (every at: Second {
    if times.has(at) { has(left_out, at) }
  })
    and every index, reading in sensor.readings, second: Int {
      if sensor.holds(index, second) and has(left_out, reading.at) and not has(left_out, second) {
        times.has(reading.at)
      }
    }
}

// The time of the last reading in each omission, which is the only one that can hold after it.
pub fn held_over(left_out: [Omission], sensor: History) -> Set<Second> {
  claim are_held_over(result, left_out, sensor)

  var times = Set<Second>()
  for omission in left_out {
    at = sensor.at(omission.span.end - 1).read_at else continue
    if at >= omission.span.start { times.add(at) }
  }

  times
}
